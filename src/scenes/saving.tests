// Saving the track: what it may not overwrite, and what's left if saving fails. What a mute render
// saves is in mute.tests.
import exec { Script }
import file_details
import io
import server/scenarios { CommandResult, read_file, read_file_bytes, run_command, write_file }
import ./fakes { cast_duo, note, whole_duo }
import ./stage { Inputs, duo, on_stage, refusal, wav_file }

with scenarios

test "the track is saved, but never over an input" {
  on_stage(duo, () => {
    cast_duo()
    expect run_command("render band tune -o out") == CommandResult {}
    expect read_file_bytes("out") == wav_file(whole_duo)
    expect run_command("render band tune -o ./tune") == refusal("the track would overwrite tune")
    expect run_command("render band tune -o band") == refusal("the track would overwrite band")
    expect read_file("tune") == duo.tune and read_file("band") == duo.band
    expect run_command("render band tune -o lost/out")
      == CommandResult { exit_code: 3, stderr: "error: lost/out: no such file or folder\n" }
  })
}

test "the track never overwrites a file that a word of a command names, by whatever name" {
  names = [
    "bank/pluck", "./bank/pluck", "bank/../bank//pluck", "link", "shelf/pluck", "twin", "a b",
  ]
  (word, out) = (each(names), each(names[..6]))
  command = each("'{word}'", "sampler -v '{word}' twin")
  options = each("", "--only erhu")
  instrument = each("pipa", "pipa\ncommand pipa\ninstrument unplayed")
  on_stage(duo, () => {
    write_file("band", "instrument erhu\ncommand erhu\ninstrument {instrument}\ncommand {command}")
    write_file("bank/pluck", "a recorded pluck")
    file_details.make_symlink("bank/pluck", "link")
    file_details.make_symlink("link", "a b")
    file_details.make_symlink("bank", "shelf")
    file_details.make_hard_link("bank/pluck", "twin")
    expect run_command("render band tune -o {out} {options}")
      == refusal("the track would overwrite {word}")
    expect Exec.calls.is_empty() and io.read_text("bank/pluck") == "a recorded pluck"
  })
}

test "an input is protected before any mistake is found, and an instrument's file after" {
  band = "rate 1\ninstrument erhu\ncommand sh play.sh"
  (tune, options, mistake) = each(
    ("erhu: A4:3 |", "", "tune:1: measure 1 has 3 of its 4 beats"),
    ("erhu: A4:4 |", "--measures 2", "the score ends at measure 1"),
    ("tempo 1/9999999\nerhu: A4:4", "", "the track is too long for a WAV file, so use --raw"),
  )
  on_stage(Inputs { band, tune }, () => {
    write_file("play.sh", "a script")
    expect run_command("render band tune {options} -o ./tune")
      == refusal("the track would overwrite tune")
    expect run_command("render band tune {options} -o play.sh") == refusal(mistake)
    expect read_file("tune") == tune and read_file("play.sh") == "a script"
  })
}

test "a word protects nothing unless the whole of it names a file that exists" {
  on_stage(duo, () => {
    cast_duo()
    write_file("out", "the old track")
    file_details.make_symlink("circle", "circle")
    scenarios.main_host().edit_disk(disk => disk.denied.push("private"))
    words = "new --bank=out 'cat out' out/x '' . tune circle private/x {"x".repeat(5000)}"
    write_file("band", "{duo.band}\ninstrument ruan\ncommand ruan {words}")
    out = each("new", "out")
    expect run_command("render band tune -o {out}") == CommandResult {}
    expect read_file_bytes(out) == wav_file(whole_duo)
  })
}

test "whichever file call fails, an instrument's file isn't overwritten" {
  on_stage(duo, () => {
    write_file("erhu", "a script")
    calls_before = each(0..60)
    scenarios.main_host().edit_disk(disk => { disk.failing_calls = [calls_before] })
    ended = run_command("render band tune -o ./erhu")
    expect ended.exit_code == if ended.stderr.starts_with("error: ./erhu") { 3 } else { 2 }
    expect Exec.calls.is_empty() and read_file("erhu") == "a script"
  })
}

test "a track that can't be saved in a forbidden folder exits with 3" {
  on_stage(duo, () => {
    write_file("private/out", "the old track")
    scenarios.main_host().edit_disk(disk => disk.denied.push("private/out"))
    expect run_command("render band tune -o private/out")
      == CommandResult { exit_code: 3, stderr: "error: private/out: access is denied\n" }
  })
}

test "whichever file call fails, the exit code says whether it was an input or the track" {
  on_stage(duo, () => {
    cast_duo()
    calls_before = each(0..60)
    scenarios.main_host().edit_disk(disk => { disk.failing_calls = [calls_before] })
    ended = run_command("render band tune -o out")
    expect ended.exit_code == match ended.stderr.words().get(1) {
      some("band:" | "tune:") => 2
      some(_) => 3
      none => 0
    }
  })
}

test "whatever fails, the file is the old track, or a new one that lacks just what was reported" {
  on_stage(duo, () => {
    write_file("tune", "meter 2/4\nerhu: A4:2 | r | B4 | D5")
    write_file("out", "the old track")
    Exec.register("erhu", Script { steps: [note(1, "ABCD"), note(2, "EFGH"), note(3, "IJKL")] })
    var ended = CommandResult {}
    simulate(() => { ended = run_command("render band tune -o out") })

    saved = read_file_bytes("out") else []
    losses = [
      ("ABCD....EFGH....", "1 note lost in measure 4\n"),
      ("ABCD............", "2 notes lost in measures 3-4\n"),
    ]

    // If standard error fails as well, only the exit code can tell of the loss.
    is_untold = Stderr.write.calls.any(call => call.result is :failed(_))
    if losses.first_where(loss => saved == wav_file(loss.0)) is some((_, report)) {
      expect ended.exit_code != 0 and (is_untold or ended.stderr.contains(report))
    } else if saved == "the old track" and ended.exit_code == 1 {
      expect is_untold
        or ended.stderr.ends_with(
          "3 notes lost in measures 1, 3-4\nerror: erhu played no notes, so out was left as it was\n"
        )
    } else if saved == "the old track" {
      expect ended.exit_code > 1
    } else {
      expect saved == wav_file("ABCD....EFGHIJKL") and ended.exit_code != 1
    }
  })
}
