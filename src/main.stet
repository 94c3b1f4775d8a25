// The hexstamp command. This module reads and writes the files, and the others only compute.
import cli
import io
import system
import ./fields { Layout }
import ./firmware { Firmware, Format, Input }
import ./memory { address_text }
import ./memory_map

// Combines Intel HEX and S-record files.
type Command =
  | merge(files: Files, MergeOptions)  // combine hex files into one, in either format
  | map(files: Files, MapOptions)      // print which addresses are used and which are empty

type Files = List<cli.File> where it.size > 0

data MergeOptions {
  out: cli.File?,   // the file to write, in place of standard output
  format: Format?,  // by default, that of --out's extension, or else of the first file
}

data MapOptions {
  fields: cli.File?,  // the file that declares the fields, to show them too
}

Command is cli.Cli
MapOptions is cli.Cli
MergeOptions is cli.Cli { out as "-o --out", format as "--format" }

// The ways that a run can fail. Each one holds the message for the user.
type Failure = refused(Text) | cannot_start(Text) | write_failed(Text)

fn read_whole(file: cli.File) -> List<u8> {
  io.reader(file.path()).read_all() catch e { fail Failure.cannot_start(e.unquoted()) }
}

fn refusal(file: cli.File, line: Int, message: Str) -> Failure {
  :refused("{file.text()}:{line}: {message}")
}

fn read_inputs(files: [cli.File]) -> List<Input> {
  files.map(file => {
    text = read_whole(file)
    Input.read(file.text(), text) catch damage {
      fail refusal(file, damage.line, damage.problem.message)
    }
  })
}

fn read_text(file: cli.File) -> Text {
  read_whole(file).into_text()
    else fail Failure.refused("{file.text()} isn't UTF-8, so save it as that")
}

fn read_layout(file: cli.File) -> Layout {
  text = read_text(file)
  fields.read(text) catch mistake { fail refusal(file, mistake.line, mistake.message) }
}

fn combine(inputs: [Input]) -> Firmware {
  combined = firmware.combine(inputs) catch clash { fail Failure.refused(clash.message()) }
  if combined.starts is [kept, ..] {
    for other in combined.starts[1..] {
      note(
        "kept the start address {address_text(kept.address)} of {kept.input}, and not {address_text(other.address)} of {other.input}"
      )
    }
  }

  combined
}

fn merge(files: Files, options: MergeOptions) {
  inputs = read_inputs(files)
  if options.out is some(out) { refuse_to_replace(files, out) }
  combined = combine(inputs)
  format = options.format else format_of_name(options.out) else inputs[0].format
  text = format.write(combined.image, combined.start())
  io.save_or_print(options.out?.path(), add => add(text)) catch e {
    fail Failure.write_failed(e.unquoted())
  }
}

fn refuse_to_replace(files: [cli.File], out: cli.File) {
  is_input = files.any(file => io.is_same_file(file.path(), out.path())) catch e {
    fail Failure.write_failed(e.unquoted())
  }

  if is_input {
    fail Failure.cannot_start("{out.text()} is one of the inputs")
  }
}

fn format_of_name(file: cli.File?) -> Format? {
  (_, extension) = (try file).text().cut_last('.')
  firmware.format_for_extension((try extension).lower_ascii())
}

fn print_map(files: Files, options: MapOptions) {
  inputs = read_inputs(files)
  layout = if options.fields is some(file) { read_layout(file) } else { Layout.empty() }
  text = memory_map.text(inputs, combine(inputs), layout.fields)
  io.with_stdout(add => add(text)) catch e { fail Failure.write_failed(e.unquoted()) }
}

fn run(command: Command) {
  match command {
    :merge(files, options) => merge(files, options)
    :map(files, options) => print_map(files, options)
  }
}

fn note(message: Str) { io.print_error("hexstamp: note: {message}") }

// Prints the message on standard error, with any control characters escaped, and returns the code.
fn report(exit_code: u8, message: Str) -> u8 {
  io.report(exit_code, "hexstamp: {system.unquoted_line(message)}")
}

fn main() -> u8 {
  command = cli.read<Command>("hexstamp", reject_repeats: true) catch e { return cli.report(e) }
  run(command) catch failure {
    return match failure {
      :refused(message) => report(1, message)
      :cannot_start(message) => report(2, message)
      :write_failed(message) => report(3, message)
    }
  }

  0
}
