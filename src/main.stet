// The hexstamp command: its command line, and the steps of each subcommand. Input and output go
// through reading.stet, saving.stet and notes.stet, and the other modules only compute.
import cli
import file_trees
import io
import system
import ./batch_checks
import ./dump
import ./failure { Failure }
import ./fields { Field }
import ./firmware { Firmware, Format, Input }
import ./layout { Layout }
import ./memory
import ./memory_map
import ./notes
import ./omission { Affected, Omission }
import ./output_name
import ./reading { read_batch, read_inputs, read_layout }
import ./saving { map_name, print }
import ./template { Template }
import ./units

// Combines Intel HEX and S-record files, and stamps each unit's values into its own copy.
type Command =
  | stamp(files: Files, StampOptions)  // write a file for each unit, and a map
  | merge(files: Files, MergeOptions)  // combine hex files into one, in either format
  | map(files: Files, MapOptions)      // print which addresses are used and which are empty
  | check(files: Files, CheckOptions)  // say whether each checksum in a dump is right

type Files = List<cli.File> where it.size > 0

data StampOptions {
  fields: cli.File,         // the file that declares the fields
  units: cli.File,          // the CSV table of units
  out: cli.File,            // the folder to write, which has to be new or empty
  serial: Text = "serial",  // the column that holds the serial numbers
  format: Format?,          // by default, that of the first file
  omit: Text?,              // addresses to leave out, such as 0x100-0x1FF,0x800-0x80F
}

data MergeOptions {
  out: cli.File?,   // the file to write, in place of standard output
  format: Format?,  // by default, that of --out's extension, or else of the first file
  omit: Text?,      // addresses to leave out, such as 0x100-0x1FF,0x800-0x80F
}

data MapOptions {
  fields: cli.File?,  // the file that declares the fields, to show them too
  omit: Text?,        // addresses to show as empty, such as 0x100-0x1FF,0x800-0x80F
}

data CheckOptions {
  fields: cli.File,  // the file that declares the checksums
}

Command is cli.Cli

StampOptions is cli.Cli {
  out as "-o --out FOLDER",
  serial as "--serial COLUMN",
  format as "--format",
  omit as "--omit RANGES"
}

CheckOptions is cli.Cli
MapOptions is cli.Cli { omit as "--omit RANGES" }

MergeOptions is cli.Cli {
  out as "-o --out", format as "--format", omit as "--omit RANGES"
}

// Files are only written by these calls, so the claims about them leave out no other way.
claim never uses files except [
  files.read,
  file_trees.save_tree_with,
  file_trees.TreeWriter.add_file,
  io.save_or_print,
]

// A batch never replaces what's in its folder, such as an input or an earlier batch.
claim before file_trees.save_tree_with(_, options, _) { not options.replace_target }

// No hex file has a byte at an omitted address.
claim before Format.write(_, image, _) {
  any read_omission returned omission { omission.is_absent_from(image) }
}

// The option is text and not a type that cli reads, since cli's messages never quote a value.
fn read_omission(option: Text?) -> Omission {
  text = option else return Omission.new([])
  Omission.read(text) catch wrong { fail Failure.cannot_start("--omit: {wrong.message}") }
}

fn combine(inputs: [Input]) -> Firmware {
  combined = firmware.combine(inputs) catch clash { fail Failure.refused(clash.message()) }
  notes.dropped_starts(combined.starts)
  combined
}

// The firmware that's left after --omit, and what the notes say about the bytes that it lost.
data Trimmed { firmware: Firmware, omitted_bytes: Int, affected: List<Affected> }

fn combine_and_omit(inputs: [Input], omission: Omission, declared: [Field] = []) -> Trimmed {
  claim if succeeds { omission.is_absent_from(result.firmware.image) }

  var combined = combine(inputs)
  omitted_bytes = omission.count_in(combined.image)
  affected = omission.affected(declared, combined.image)
  omission.remove_from(edit combined.image)
  Trimmed { firmware: combined, omitted_bytes, affected }
}

fn stamp(files: Files, options: StampOptions) {
  // Nothing is written until every input and every row has been accepted.
  claim before file_trees.save_tree_with(_, _, _) {
    firmware.combine returned _
      and batch_checks.refuse_unfit_serial_fields returned _
      and read_batch returned _
      and units.read returned _
      and batch_checks.refuse_checksum_columns returned _
      and Template.new returned _
  }

  // The serial column has a field, so the claim that units differ in it isn't empty.
  claim before units.read(_, declared, serial_column) {
    any field in declared { field.name == serial_column }
  }

  omission = read_omission(options.omit)
  inputs = read_inputs(files)
  layout = read_layout(options.fields)
  batch_checks.refuse_omitted_fields(options.fields.text(), layout, omission)
  batch_checks.refuse_unfit_serial_fields(options.fields.text(), layout, options.serial)
  batch = read_batch(options.units, layout, options.serial)
  batch_checks.refuse_checksum_columns(options.units.text(), layout, batch)
  notes.about_table(options.units.text(), batch)

  // This comes before stamping, so that each checksum is right for the bytes that are written.
  trimmed = combine_and_omit(inputs, omission, layout.fields)
  format = options.format else inputs[0].format
  blank = Template.new(trimmed.firmware.image, layout) catch unfilled {
    fail Failure.refused(unfilled.message())
  }

  saving.save_batch(options.out, batch.units.size + 1, trimmed.affected, add_file => {
    add_file(map_name, memory_map.text(inputs, trimmed.firmware, layout, omission))
    for unit in batch.units {
      text = format.write(blank.stamp(unit.values), trimmed.firmware.start())
      add_file("{unit.serial}.{format.extension}", text)
    }
  })

  print("Wrote {batch.units.size.with_noun("unit", "units")} and {map_name}\n")
  notes.omitted_bytes(omission, trimmed.omitted_bytes)
}

fn merge(files: Files, options: MergeOptions) {
  // A file is only saved after it has been compared with the inputs.
  claim before io.save_or_print(_, _) { options.out is none or saving.refuse_to_replace returned _ }

  // Every byte that isn't omitted is kept at its address, as is the start address.
  claim before Format.write(_, image, start) {
    any read_omission returned omitted {
      any read_inputs returned read {
        start == firmware.first_start(read) and every address: Int {
          every byte: u8 {
            memory.puts(image.runs, address, byte)
              == (firmware.any_puts(read, address, byte) and not omitted.has(address))
          }
        }
      }
    }
  }

  omission = read_omission(options.omit)
  asked_format = options.format else format_of_name(options.out)
  inputs = read_inputs(files)
  if options.out is some(out) { saving.refuse_to_replace(files, out) }
  trimmed = combine_and_omit(inputs, omission)
  format = asked_format else inputs[0].format
  saving.save_or_print(options.out, format.write(trimmed.firmware.image, trimmed.firmware.start()))
  notes.omitted_bytes(omission, trimmed.omitted_bytes)
}

fn format_of_name(file: cli.File?) -> Format? {
  output_name.format_of((try file).text()) catch binary {
    fail Failure.cannot_start(binary.message())
  }
}

fn print_map(files: Files, options: MapOptions) {
  omission = read_omission(options.omit)
  inputs = read_inputs(files)
  layout = if options.fields is some(file) { read_layout(file) } else { Layout.empty() }
  combined = combine(inputs)
  print(memory_map.text(inputs, combined, layout, omission))
  notes.omitted_bytes(omission, omission.count_in(combined.image))
}

fn check_dump(files: Files, options: CheckOptions) {
  inputs = read_inputs(files)
  layout = read_layout(options.fields)
  if layout.checksums.is_empty() {
    fail Failure.refused("{options.fields.text()} declares no checksum")
  }

  combined = combine(inputs)
  verdicts = dump.verdicts(combined.image, layout.fields) catch e {
    fail Failure.refused(match e {
      dump.Unstored(unstored) => unstored.message()
      template.Unfilled(unfilled) => unfilled.message()
    })
  }

  print(verdicts.map(verdict => verdict.line()).join(""))
  if not verdicts.all(verdict => verdict.is_ok()) { fail Failure.wrong_checksum }
}

fn run(command: Command) {
  match command {
    :stamp(files, options) => stamp(files, options)
    :merge(files, options) => merge(files, options)
    :map(files, options) => print_map(files, options)
    :check(files, options) => check_dump(files, options)
  }
}

// Prints the message on standard error, with any control characters escaped, and returns the code.
fn report(exit_code: u8, message: Str) -> u8 {
  io.report(exit_code, "hexstamp: {system.unquoted_line(message)}")
}

fn main() -> u8 {
  command = cli.read<Command>("hexstamp", reject_repeats: true) catch e { return cli.report(e) }
  run(command) catch failure {
    return match failure {
      :refused(message) => report(1, message)
      :cannot_start(message) => report(2, message)
      :write_failed(message) => report(3, message)
      :wrong_checksum => 1
    }
  }

  0
}
