// Playing a passage or some of the parts, with --measures and --only.
import exec { Script }
import server/scenarios { CommandResult, read_file_bytes, run_command, write_file }
import /src/wav
import ./fakes { cast, long_slide, note }
import ./stage { on_stage, track, trio }

with scenarios

test "one part alone is as long as the full track, and plays once however often it's chosen" {
  on_stage(trio, () => {
    Exec.register("erhu", Script { steps: [:read_to_end, note(1, "C")] })
    options = each("--only erhu.2", "--only erhu.2:", "--only erhu.2 --only erhu.2:")
    expect run_command("render band tune {options} --raw -o -")
      == CommandResult { stdout: track(".....C...........") }
    expect Exec.calls.size == 1 and Exec.stdin_of(0) == "1 attack 261.626 65 1 0 -\n"
  })
}

test "a ring is cut by a note that isn't played, and only a cut that's sent is warned of" {
  on_stage(trio, () => {
    write_file("band", "rate 1\ninstrument pipa\ncommand pipa\nring 3s\ncopies 1")
    write_file("tune", "pipa: D4:1 r:3 |\npipa.2: r:2 E4:1 r |")
    expect run_command("plan band tune --only pipa:") == CommandResult {
      stdout: "pipa 1: 1 note\n  measure 1: D4 0..1, cut off at 2\n",
      stderr: "warning: measure 1: pipa 1 cuts off the ringing D4 from measure 1, 2000 ms early\n",
    }

    expect run_command("plan band tune --only pipa.2")
      == CommandResult { stdout: "pipa 1: 1 note\n  measure 1: E4 2..3, rings until 6\n" }
  })
}

test "an instrument that plays all of its phrases keeps its seating, where a chord cuts a ring" {
  on_stage(trio, () => {
    write_file("band", "{trio.band}\ncopies 2")
    write_file("tune", "meter 2/4\npipa: D3 E3+G3")
    expect run_command("plan band tune {each("", "--only pipa")}").stdout == """
      pipa 1: 2 notes
        measure 1: D3 0..1, cut off at 1
        measure 1: G3 1..2, rings until 3
      pipa 2: 1 note
        measure 1: E3 1..2, rings until 3

      """
  })
}

test "a part with no notes gives silence, and runs nothing" {
  on_stage(trio, () => {
    write_file("tune", "{each("erhu:\n", "erhu: r:4")}\npipa: D3:4")
    expect run_command("plan band tune --only erhu") == CommandResult {}
    expect run_command("render band tune --only erhu --raw -o -")
      == CommandResult { stdout: track(".....") }
    expect Exec.calls.is_empty()
  })
}

test "plan lists the whole of each phrase that sounds in a passage, on the copies that those need" {
  on_stage(trio, () => {
    expect run_command("plan band tune --measures 2") == CommandResult {
      stdout: """
        erhu 1: 5 notes
          measure 1: A4 0..2
          measure 1: ~ B4 2..4
          measure 2: ~ D5 4..6
          measure 2: ~ E5 6..8
          measure 3: ~ G5 8..12
        erhu 2: 1 note
          measure 2: C4 5..6
        pipa 1: 2 notes
          measure 1: E4 3..4, rings until 5
          measure 2: G4 7..8, rings until 9

        """,
    }
  })
}

test "a passage has the slides and rings that carry into it, and stops at its bar line" {
  on_stage(trio, () => {
    Exec.register_once("erhu", Script { steps: long_slide() })
    Exec.register_once("erhu", Script { steps: [note(1, "1")] })
    Exec.register("pipa", Script { steps: [note(1, "11"), note(2, "11")] })
    expect run_command("render band tune --measures 2 -o out") == CommandResult {}
    expect read_file_bytes("out") == concat([wav.header(1, 4) else [], track("dd4e")])
  })
}

test "a passage with the last measure runs until the last ring has faded" {
  on_stage(trio, () => {
    cast(
      Script { steps: long_slide() + [note(6, "1111")] },
      Script { steps: [note(1, "11"), note(2, "11"), note(3, "11")] },
    )
    options = "--only erhu: --only pipa --measures {each("2-", "2-4")}"
    expect run_command("render band tune {options} --raw -o -")
      == CommandResult { stdout: track("d34ef555111b1") }
  })
}

test "of two passages, the later one counts" {
  on_stage(trio, () => {
    expect run_command("plan band tune --measures 1 --measures 4")
      == run_command("plan band tune --measures 4")
  })
}

test "only the passage can be too loud" {
  on_stage(trio, () => {
    write_file("tune", "meter 1/4\npipa: r | A4+A5 | r")
    Exec.register("pipa", Script { steps: [:stdout("zz!\0done 1\n")] })
    expect run_command("render band tune --measures 3 -o out") == CommandResult {}
    expect run_command("render band tune --measures 2- -o out")
      == CommandResult { stderr: "warning: the mix is too loud, and was clipped in measure 2\n" }
  })
}
