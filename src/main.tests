// The basic job of each command, on a simulated machine. The files in scenes/ have the rest.
import exec { Script }
import server/scenarios { CommandResult, run_command, write_file }
import ./scenes/stage { Inputs, duo, on_stage, refusal, trio }

with scenarios

test "plan lists the notes, and warns of a cut" {
  on_stage(duo, () => {
    write_file("tune", "meter 2/4\npipa: D3+A3 E3")
    expect run_command("plan band tune") == CommandResult {
      stdout: """
        pipa 1: 2 notes
          measure 1: D3 0..2, cut off at 2
          measure 1: E3 2..4, rings until 6
        pipa 2: 1 note
          measure 1: A3 0..2, rings until 4

        """,
      stderr: "warning: measure 1: pipa 1 cuts off the ringing D3 from measure 1, 1000 ms early\n",
    }
  })
}

test "plan lists each note on its nearest sample, across a change of tempo and meter" {
  band = "rate 10\ninstrument pipa\ncommand pipa\nring 0.01s"
  tune = "meter 1/4\npipa: D4:1/3*3 |\ntempo 80\nmeter 3/8\npipa: Gb4:1/2 ~ A4 r |"
  on_stage(Inputs { band, tune }, () => {
    expect run_command("plan band tune") == CommandResult {
      stdout: """
        pipa 1: 2 notes
          measure 1: D4 0..3, rings until 4
          measure 1: D4 7..10, rings until 11
        pipa 2: 3 notes
          measure 1: D4 3..7, rings until 8
          measure 2: F#4 10..14
          measure 2: ~ A4 14..18, rings until 19

        """,
    }
  })
}

test "render sends a copy its notes, and mixes its samples in with its gain" {
  band = "rate 1\ninstrument erhu\ncommand erhu\nring 1s\ngain 200"
  on_stage(Inputs { band, tune: "erhu: r:1 pp A4 ~ ff A5:2 |" }, () => {
    Exec.register("erhu", Script { steps: [:read_to_end, :stdout("11done 1\n222222done 2\n")] })
    expect run_command("render band tune --raw -o -") == CommandResult { stdout: "\0\0bbdddddd" }
    expect Exec.stdin_of(0) == "1 attack 440.000 20 1 0 880.000\n2 slide 880.000 100 2 1 -\n"
  })
}

test "clipping is warned of by measure" {
  on_stage(duo, () => {
    write_file("tune", "meter 1/4\nerhu: r | A4+A5 | r")
    Exec.register("erhu", Script { steps: [:stdout("zzzzdone 1\n")] })
    expect run_command("render band tune -o out")
      == CommandResult { stderr: "warning: the mix is too loud, and was clipped in measure 2\n" }
  })
}

test "only the measures whose chords add up to too much are clipped" {
  tune = "meter 1/4\nerhu: D4+A4+D5 | D4+A4 | D4+A4+D5 | D4+A4+D5 |"
  on_stage(Inputs { ..trio, tune }, () => {
    Exec.register("erhu", Script { steps: [:stdout("11done 1\n22done 2\n33done 3\n44done 4\n")] })
    ended = run_command("render band tune -o take.wav")
    expect ended.exit_code == 0 and ended.stdout == ""
    expect ended.stderr.ends_with(
      "warning: the mix is too loud, and was clipped in measures 1, 3-4\n"
    )
  })
}

test "synth answers each note, and stops at a line that isn't one" {
  on_stage(duo, () => {
    // At this rate, the note is too high to sound.
    line = "1 attack 440.000 65 2 1 -\n"
    answer = "\0\0\0\0\0\0done 1\n"
    expect run_command("ORCHESTRA_RATE=1 synth erhu", input: line)
      == CommandResult { stdout: answer }
    expect run_command("ORCHESTRA_RATE=1 synth erhu", input: "{line}louder\n{line}")
      == CommandResult { ..refusal("not an instruction: louder"), stdout: answer }
  })
}
