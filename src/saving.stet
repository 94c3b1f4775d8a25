// Writes the output: a batch's folder, a merged file, or text on standard output.
import cli
import error
import file_trees
import io
import system
import ./failure { Failure }
import ./notes
import ./omission { Affected }

pub const map_name = "map.txt"

// Saves the files that `fill` adds, which include the map. The folder appears whole or not at all,
// so a production line never sees part of a batch, or this batch mixed with another.
//
// No batch may lack the notes about its `affected` checksums, and whatever comes next can fail or
// end the program. So they're printed here, even if saving fails once the batch is in place.
pub fn save_batch(
  out: cli.File,
  file_count: Size,
  affected: [Affected],
  fill: fn(fn(Str, [u8]) fails error.Error) fails error.Error,
) {
  options = system.TreeOptions {
    max_total_bytes: Size.largest(),
    max_entries: file_count,
    mode: 0o666,
    allow_empty_target: true,
  }

  file_trees.save_tree_with(out.path(), options, tree => {
    fill((name, bytes) => tree.add_file(name, add => add(bytes)))
  }) catch e {
    if may_have_saved(out, e) { notes.affected_checksums(affected) }
    fail batch_failure(out, e)
  }

  notes.affected_checksums(affected)
}

// The last sync can fail after the batch has been renamed into place.
fn may_have_saved(out: cli.File, e: error.Error) -> Bool {
  e.code == "other" and (io.exists("{out.path()}/{map_name}") catch _ { true })
}

fn batch_failure(out: cli.File, e: error.Error) -> Failure {
  if e.code == "exists" {
    return :cannot_start("{out.text()} already exists, and isn't an empty folder")
  }

  :write_failed("can't write the batch: {e.operator_message()}")
}

pub fn refuse_to_replace(files: [cli.File], out: cli.File) {
  claim if succeeds {
    io.is_same_file.calls.size == files.size and io.is_same_file never returned true
  }

  is_input = files.any(file => io.is_same_file(file.path(), out.path())) catch e {
    fail Failure.write_failed(e.unquoted())
  }

  if is_input {
    fail Failure.cannot_start("{out.text()} is one of the inputs")
  }
}

pub fn save_or_print(out: cli.File?, text: [u8]) {
  io.save_or_print(out?.path(), add => add(text)) catch e {
    fail Failure.write_failed(e.unquoted())
  }
}

pub fn print(text: Str) {
  io.with_stdout(add => add(text)) catch e { fail Failure.write_failed(e.unquoted()) }
}
