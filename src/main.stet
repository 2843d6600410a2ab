// The command line: reads the files, and turns what happens into messages and an exit code.
// The last section of README.md shows the way from here through the other modules.
import cli
import file_changes
import io
import sockets
import ./conductor
import ./ensemble { Ensemble }
import ./excerpt { Choice }
import ./failure { Failure, unreadable, unwritable }
import ./output
import ./overwrite
import ./plan { Plan }
import ./schedule { Schedule }
import ./score
import ./source { LineMistake }
import ./synth { Timbre }
import ./wav

// Plays a text score on one-note-at-a-time instrument commands, and mixes them into one track.
type Request =
  // list which copy plays each note
  | plan(ensemble: cli.File, score: cli.File, Choice)
  // run the instruments and mix them
  | render(ensemble: cli.File, score: cli.File, Render, Choice)
  // act as a simple erhu, dizi, pipa or ruan
  | synth(timbre: Timbre)

data Render {
  out: cli.FileOrDash,     // where to write the track
  raw: Bool,               // write only the samples, with no WAV header
  timeout: Timeout?,       // give up on a copy that writes nothing for this long
  restarts: Restarts = 0,  // start each copy that fails again, up to N times
}

type Timeout = Duration where it > 0s
type Restarts = Int where 0 <= it <= 100

Request is cli.Cli

Render is cli.Cli {
  out as "-o --out FILE", timeout as "--timeout DURATION", restarts as "--restarts N"
}

fn main() -> u8 {
  request = cli.read<Request>("orchestra") catch e { return cli.report(e) }

  // A signal cancels the work, which kills the instruments and removes the unfinished track.
  (exit_code, received) = sockets.until_signal([:int, :term, :hup], 5s, () => {
    run(request) catch e {
      match e {
        :track_kept(message) => stop(1, message)
        :bad_input(message) => stop(2, message)
        :output_lost(message) => stop(3, message)
      }
    }
  })

  if received is some(signal) { Signals.exit_with_signal(signal) }
  exit_code
}

fn stop(exit_code: u8, message: Str) -> u8 {
  io.print_error("error: {message}")
  exit_code
}

fn run(request: Request) -> u8 {
  match request {
    :plan(ensemble_file, score_file, choice) =>
      list(load(read_ensemble(ensemble_file), score_file, choice))
    :render(ensemble_file, score_file, options, choice) => {
      overwrite.protect_input(ensemble_file, options.out)
      overwrite.protect_input(score_file, options.out)
      orchestra = read_ensemble(ensemble_file)
      render(load(orchestra, score_file, choice), orchestra, options)
    }
    :synth(timbre) => synth.run(timbre)
  }
}

// Every command gets its plan from `load`, so none can cut off a ring without the warning.
claim never uses plan.make except [load]

fn load(orchestra: Ensemble, score_file: cli.File, choice: Choice) -> Plan {
  claim if succeeds {
    every warning in result.warnings() {
      any warn(printed) returned _ { printed == warning }
    }
  }

  // No score or passage gives an empty track.
  claim if succeeds { result.passage.length() > 0 }

  whole = read_schedule(orchestra, score_file)
  chosen = excerpt.choose(whole, choice) catch e { fail Failure.bad_input(e.message) }
  planned = plan.make(whole, chosen)
  for warning in planned.warnings() { warn(warning) }
  planned
}

fn read_ensemble(file: cli.File) -> Ensemble { parse_file(file, text => ensemble.parse(text)) }

fn read_schedule(orchestra: Ensemble, score_file: cli.File) -> Schedule {
  piece = parse_file(score_file, text => score.parse(text, orchestra))
  if piece.length == 0 {
    fail Failure.bad_input("{score_file.text()}: the score has no measures")
  }

  schedule.make(piece, orchestra) catch e { fail Failure.bad_input(e.message) }
}

fn warn(warning: Str) {
  claim io.print_error("warning: {warning}") called

  io.print_error("warning: {warning}")
}

fn parse_file<T: Owned>(file: cli.File, parse: fn(Str) -> T fails LineMistake) -> T {
  text = io.read_text(file.path()) catch e { fail unreadable(e) }
  parse(text) catch e {
    fail Failure.bad_input("{file.text()}:{e.line}: {e.message}")
  }
}

fn list(planned: Plan) -> u8 {
  io.write_stdout(planned.listing()) catch e { fail unwritable(e) }
  0
}

// With the claim on `render`, this keeps a mute render from replacing a saved track. That takes a
// rename, and only these calls in output.stet may make one. A claim about the whole program has to
// be in this file.
claim never uses Fs.rename except [
  file_changes.PendingFile.commit,  // In `Draft.finish`. It replaces what's there.
  io.Folder.rename_new,             // In `Draft.rename_if_free`. It needs a free name.
  io.save_or_print,                 // In `Stream.write`, which gives it only a stream's name.
]

fn render(planned: Plan, orchestra: Ensemble, options: Render) -> u8 {
  // A file is replaced only after a performance in which no instrument was mute.
  claim before file_changes.PendingFile.commit(_) {
    last conductor.perform returned outcome and outcome is :complete | :notes_lost(none)
  }

  header = if options.raw { List<u8>() } else { wav_header(planned) }
  out = output.open(options.out.path()) catch e { fail unwritable(e) }
  overwrite.protect_instruments(orchestra, out)
  outcome = out.write(write => {
    write(header)
    conductor.perform(planned, options.timeout, options.restarts, write)
  }) catch e {
    fail match e {
      output.TrackKept(kept) => Failure.track_kept(
        "{kept.mute} played no notes, so {options.out.text()} was left as it was"
      )
      io.Error(cause) => unwritable(cause)
      conductor.Interrupted(_) => Failure.output_lost("interrupted")
    }
  }

  if outcome is :complete { 0 } else { 1 }
}

fn wav_header(planned: Plan) -> List<u8> {
  wav.header(planned.rate, planned.passage.length())
    else fail Failure.bad_input("the track is too long for a WAV file, so use --raw")
}
