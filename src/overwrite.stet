// Refuses a track that would overwrite a file that the composer needs.
import cli
import io
import system
import ./ensemble { Ensemble }
import ./failure { Failure, unreadable, unwritable }
import ./output { Output }

// This needs only the command line, so it comes before the files are read. It goes by the path as
// it was typed, so that an input is safe even from /dev/stdout, if that's redirected to it.
pub fn protect_input(input: cli.File, out: cli.FileOrDash) {
  path = out.path() else return
  file = io.stat(input.path()) catch e { fail unreadable(e) }
  if output_at(path) is some(replaced) { protect(input.text(), file, replaced) }
}

// This comes after every other refusal. A command may name a stream, and only opening the output
// tells that from a file. Opening it can wait for a pipe's reader, so mistakes are reported first.
pub fn protect_instruments(orchestra: Ensemble, out: Output) {
  :file(paths) = out else return
  replaced = output_at(paths.resolved) else return
  for word in orchestra.instruments.flat_map(instrument => instrument.command) {
    protect(word, file_named_by(word), replaced)
  }
}

fn protect(name: Str, file: io.Stat?, replaced: io.Stat) {
  if file is some(needed) and needed.is_same_file(replaced) {
    fail Failure.bad_input("the track would overwrite {name}")
  }
}

fn output_at(path: Path) -> io.Stat? {
  io.stat(path) catch e { fail unwritable(e) }
}

// The regular file that a word of a command names, if it names one. Most words aren't paths.
fn file_named_by(word: Str) -> io.Stat? {
  path = system.any_path(word)
  if output.is_stream_name(path) { return none }
  found = io.stat(path) catch e {
    if e.reason is :invalid | :denied { return none }
    fail unreadable(e)
  }

  if found?.kind == :file { found } else { none }
}
