// Reads the files that the command line names, and says where a mistake in one lies.
import cli
import io
import ./failure { Failure }
import ./fields_file
import ./firmware { Input }
import ./layout { Layout }
import ./notes
import ./units { Batch }

fn read_whole(file: cli.File) -> List<u8> {
  io.reader(file.path()).read_all() catch e { fail Failure.cannot_start(e.unquoted()) }
}

fn refusal(file: cli.File, line: Int, message: Str) -> Failure {
  :refused("{file.text()}:{line}: {message}")
}

pub fn read_inputs(files: [cli.File]) -> List<Input> {
  claim if succeeds { result.size == files.size }

  files.map(file => {
    text = read_whole(file)
    input = Input.read(file.text(), text) catch damage {
      fail refusal(file, damage.line, damage.problem.message)
    }

    notes.mixed_widths(input)
    input
  })
}

fn read_text(file: cli.File) -> Text {
  read_whole(file).into_text()
    else fail Failure.refused("{file.text()} isn't UTF-8, so save it as that")
}

pub fn read_layout(file: cli.File) -> Layout {
  text = read_text(file)
  fields_file.read(text) catch mistake { fail refusal(file, mistake.line, mistake.message) }
}

pub fn read_batch(file: cli.File, layout: Layout, serial_column: Str) -> Batch {
  proved require every field in layout.fields {
    if field.name == serial_column { not field.encoding.may_round() }
  }

  text = read_text(file)
  units.read(text, layout.value_fields(), serial_column) catch mistake {
    fail refusal(file, mistake.line, mistake.message)
  }
}
