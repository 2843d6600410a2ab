// These tests run the real main on a simulated machine.
import exec { Script }
import server/scenarios { CommandResult, read_file, read_file_bytes, run_command, write_file }
import ./scenes/fakes {
  cast, cast_in_turn, long_slide, note, pipa_notes, plays, render_with_pipa, whole_duo,
}
import ./scenes/stage { damaged, duo, on_stage, solo, track, trio }

with scenarios

test "plan lists the notes, and warns of a cut" {
  on_stage(duo, () => {
    write_file("tune", "meter 2/4\npipa: D3+A3 E3")
    expect run_command("plan band tune") == CommandResult {
      stdout: """
        pipa 1: 2 notes
          measure 1: D3 0..2, cut off at 2
          measure 1: E3 2..4, rings until 6
        pipa 2: 1 note
          measure 1: A3 0..2, rings until 4

        """,
      stderr: "warning: measure 1: pipa 1 cuts off the ringing D3 from measure 1, 1000 ms early\n",
    }
  })
}

test "a failure names the measures of the lost notes and their rings" {
  on_stage(duo, () => {
    first = pipa_notes()[0]
    expect render_with_pipa(Script { code: 7, steps: [first, :stdout("half")] })
      == damaged("aBcD........EFGH", [
        "error: pipa 1 exited with code 7; 2 notes lost in measures 2-4",
      ])
    expect render_with_pipa(Script { steps: copy pipa_notes()[..2] })
      == damaged("aBcD..wxyz..EFGH", [
        "error: pipa 1 exited before finishing its notes; 1 note lost in measure 4",
      ])
    expect render_with_pipa(Script { steps: [first, note(2, "vwxyz"), :sleep(24h)] })
      == damaged("aBcD........EFGH", [
        "error: pipa 1 didn't write the samples that it was asked for, followed by `done`; "
          + "2 notes lost in measures 2-4",
      ])
  })
}

test "a command that can't start isn't blamed for the measures where it rests" {
  on_stage(duo, () => {
    cast(Script { runnable: false }, Script { steps: pipa_notes() })
    expect run_command("render band tune --raw -o -") == damaged(" . ...wxyz....  ", [
      "error: erhu 1 couldn't start (erhu: not a program); 3 notes lost in measures 1, 4",
    ])
  })
}

test "a failure after the last note is only a warning" {
  on_stage(duo, () => {
    expect render_with_pipa(Script { code: 1, steps: pipa_notes() }) == CommandResult {
      stdout: track(whole_duo),
      stderr: "warning: pipa 1 exited with code 1; no measures are affected\n",
    }
  })
}

test "clipping is warned of by measure" {
  on_stage(duo, () => {
    write_file("tune", "meter 1/4\nerhu: r | A4+A5 | r")
    Exec.register("erhu", Script { steps: [:stdout("zzzzdone 1\n")] })
    expect run_command("render band tune -o out")
      == CommandResult { stderr: "warning: the mix is too loud, and was clipped in measure 2\n" }
  })
}

test "an error names the copy that failed, and the other copy plays on" {
  on_stage(duo, () => {
    write_file("tune", "meter 2/4\nerhu.1: A4:2 | r | r\nerhu.2: D4:1 r | r:2 | E4")
    Exec.register_once("erhu", Script { steps: [note(1, "ABCD")] })
    Exec.register_once("erhu", Script { code: 3, steps: [note(1, "  ")] })
    expect run_command("render band tune --raw -o -")
      == damaged("abCD........", ["error: erhu 2 exited with code 3; 1 note lost in measure 3"])
  })
}

test "one part alone is as long as the full track, and plays once however often it's chosen" {
  on_stage(trio, () => {
    Exec.register("erhu", Script { steps: [:read_to_end, note(1, "C")] })
    options = each("--only erhu.2", "--only erhu.2:", "--only erhu.2 --only erhu.2:")
    expect run_command("render band tune {options} --raw -o -")
      == CommandResult { stdout: track(".....C...........") }
    expect Exec.calls.size == 1 and Exec.stdin_of(0) == "1 attack 261.626 65 1 0 -\n"
  })
}

test "a ring is cut by a note that isn't played, and only a cut that's sent is warned of" {
  on_stage(trio, () => {
    write_file("band", "rate 1\ninstrument pipa\ncommand pipa\nring 3s\ncopies 1")
    write_file("tune", "pipa: D4:1 r:3 |\npipa.2: r:2 E4:1 r |")
    expect run_command("plan band tune --only pipa:") == CommandResult {
      stdout: "pipa 1: 1 note\n  measure 1: D4 0..1, cut off at 2\n",
      stderr: "warning: measure 1: pipa 1 cuts off the ringing D4 from measure 1, 2000 ms early\n",
    }

    expect run_command("plan band tune --only pipa.2")
      == CommandResult { stdout: "pipa 1: 1 note\n  measure 1: E4 2..3, rings until 6\n" }
  })
}

test "an instrument that plays all of its phrases keeps its seating, where a chord cuts a ring" {
  on_stage(trio, () => {
    write_file("band", "{trio.band}\ncopies 2")
    write_file("tune", "meter 2/4\npipa: D3 E3+G3")
    expect run_command("plan band tune {each("", "--only pipa")}").stdout == """
      pipa 1: 2 notes
        measure 1: D3 0..1, cut off at 1
        measure 1: G3 1..2, rings until 3
      pipa 2: 1 note
        measure 1: E3 1..2, rings until 3

      """
  })
}

test "a part with no notes gives silence, and runs nothing" {
  on_stage(trio, () => {
    write_file("tune", "{each("erhu:\n", "erhu: r:4")}\npipa: D3:4")
    expect run_command("plan band tune --only erhu") == CommandResult {}
    expect run_command("render band tune --only erhu --raw -o -")
      == CommandResult { stdout: track(".....") }
    expect Exec.calls.is_empty()
  })
}

test "plan lists the whole of each phrase that sounds in a passage, on the copies that those need" {
  on_stage(trio, () => {
    expect run_command("plan band tune --measures 2") == CommandResult {
      stdout: """
        erhu 1: 5 notes
          measure 1: A4 0..2
          measure 1: ~ B4 2..4
          measure 2: ~ D5 4..6
          measure 2: ~ E5 6..8
          measure 3: ~ G5 8..12
        erhu 2: 1 note
          measure 2: C4 5..6
        pipa 1: 2 notes
          measure 1: E4 3..4, rings until 5
          measure 2: G4 7..8, rings until 9

        """,
    }
  })
}

test "a passage has the slides and rings that carry into it, and stops at its bar line" {
  on_stage(trio, () => {
    Exec.register_once("erhu", Script { steps: long_slide() })
    Exec.register_once("erhu", Script { steps: [note(1, "1")] })
    Exec.register("pipa", Script { steps: [note(1, "11"), note(2, "11")] })
    expect run_command("render band tune --measures 2 -o out") == CommandResult {}
    expect read_file_bytes("out") == concat([wav.header(1, 4) else [], track("dd4e")])
  })
}

test "a passage with the last measure runs until the last ring has faded" {
  on_stage(trio, () => {
    cast(
      Script { steps: long_slide() + [note(6, "1111")] },
      Script { steps: [note(1, "11"), note(2, "11"), note(3, "11")] },
    )
    options = "--only erhu: --only pipa --measures {each("2-", "2-4")}"
    expect run_command("render band tune {options} --raw -o -")
      == CommandResult { stdout: track("d34ef555111b1") }
  })
}

test "of two passages, the later one counts" {
  on_stage(trio, () => {
    expect run_command("plan band tune --measures 1 --measures 4")
      == run_command("plan band tune --measures 4")
  })
}

test "only the passage can be too loud" {
  on_stage(trio, () => {
    write_file("tune", "meter 1/4\npipa: r | A4+A5 | r")
    Exec.register("pipa", Script { steps: [:stdout("zz!\0done 1\n")] })
    expect run_command("render band tune --measures 3 -o out") == CommandResult {}
    expect run_command("render band tune --measures 2- -o out")
      == CommandResult { stderr: "warning: the mix is too loud, and was clipped in measure 2\n" }
  })
}

test "only heard notes are lost, and only in the passage's measures" {
  on_stage(trio, () => {
    cast(Script { code: 7, steps: copy long_slide()[..3] }, Script { code: 7 })
    expect run_command("render band tune --only erhu: --measures 2 --raw -o -")
      == damaged("33..", ["error: erhu 1 exited with code 7; 1 note lost in measure 2"])

    // One of these notes rings into the passage, and the other out of it.
    expect run_command("render band tune --only pipa --measures 2 --raw -o -")
      == damaged("....", ["error: pipa 1 exited with code 7; 2 notes lost in measure 2"])
  })
}

test "a failure after the last heard note is only a warning" {
  on_stage(trio, () => {
    Exec.register_once("erhu", Script { code: 7, steps: copy long_slide()[..4] })
    Exec.register_once("erhu", Script { steps: [note(1, "1")] })
    expect run_command("render band tune --only erhu --measures 2-2 --raw -o -") == CommandResult {
      stdout: track("3d44"),
      stderr: "warning: erhu 1 exited with code 7; no measures are affected\n",
    }
  })
}

const high_notes = "pipa: A4:1 B4 E5 A4 | B4 E5 D5:2 | A4:4 |"

test "a restarted copy loses just the note that it failed on, and numbers its notes from 1" {
  on_stage(solo(high_notes), () => {
    cast_in_turn("pipa", [
      plays(["1", "2"], then: :crashes),
      plays(["1", "2"], then: :crashes),
      plays(["11", "2222"]),
    ])
    options = each("--restarts 2", "--restarts 100", "--restarts 0 --restarts 2")
    expect run_command("render band tune {options} --raw -o -") == damaged("12.12.112222", [
      "error: pipa 1 exited with code 7; 1 note lost in measure 1",
      "warning: pipa 1 was restarted in measure 1",
      "error: pipa 1 exited with code 7; 1 note lost in measure 2",
      "warning: pipa 1 was restarted in measure 2",
    ])
    expect Exec.stdin_of(2) == "1 attack 587.330 65 2 0 -\n2 attack 440.000 65 4 0 -\n"
  })
}

test "a copy that has used up its restarts loses the rest of its notes" {
  on_stage(solo(high_notes), () => {
    cast_in_turn("pipa", [plays(["1", "2"], then: :crashes), plays(["1", "2"], then: :crashes)])
    expect run_command("render band tune --restarts 1 --raw -o -") == damaged("12.12.......", [
      "error: pipa 1 exited with code 7; 1 note lost in measure 1",
      "warning: pipa 1 was restarted in measure 1",
      "error: pipa 1 exited with code 7; 3 notes lost in measures 2-3",
    ])
    expect Exec.calls.size == 2
  })
}

test "by default, as with 0, no copy is restarted" {
  on_stage(solo(high_notes), () => {
    cast_in_turn("pipa", [plays(["1", "2"], then: :crashes)])
    expect run_command("render band tune {each("", "--restarts 0")} --raw -o -")
      == damaged("12..........", ["error: pipa 1 exited with code 7; 6 notes lost in measures 1-3"])
  })
}

test "each copy has its own restarts, and keeps its name" {
  late = Script { code: 7, steps: [:sleep(1s)] }
  processes = [plays([], then: :crashes), late, plays(["111"]), plays(["111"])]
  on_stage(solo("pipa: E5:1 A4:3 |\npipa.2: E5:1 B4:3 |"), () => {
    cast_in_turn("pipa", processes)
    expect run_command("render band tune --restarts 1 --raw -o -") == damaged(".bbb", [
      "error: pipa 1 exited with code 7; 1 note lost in measure 1",
      "warning: pipa 1 was restarted in measure 1",
      "error: pipa 2 exited with code 7; 1 note lost in measure 1",
      "warning: pipa 2 was restarted in measure 1",
    ])
  })
}

test "a copy is restarted within a passage" {
  on_stage(solo(high_notes), () => {
    cast_in_turn("pipa", [plays(["1"], then: :crashes), plays(["11"])])
    expect run_command("render band tune --restarts 1 --measures 2 --raw -o -") == damaged("1.11", [
      "error: pipa 1 exited with code 7; 1 note lost in measure 2",
      "warning: pipa 1 was restarted in measure 2",
    ])
  })
}

test "the error before a restart names the measures of the lost note's ring" {
  on_stage(solo("pipa: r:3 E5:1 | r A4 r:2 |"), () => {
    cast_in_turn("pipa", [plays([], then: :crashes), plays(["11"])])
    write_file("band", trio.band)
    expect run_command("render band tune --restarts 1 --raw -o -") == damaged(".....11.", [
      "error: pipa 1 exited with code 7; 1 note lost in measures 1-2",
      "warning: pipa 1 was restarted in measure 2",
    ])
  })
}

test "a command that couldn't start isn't restarted" {
  on_stage(solo(high_notes), () => {
    cast_in_turn("pipa", [Script { runnable: false }])
    expect run_command("render band tune --restarts 3 --raw -o -") == damaged("............", [
      "error: pipa 1 couldn't start (pipa: not a program); 8 notes lost in measures 1-3",
    ])
  })
}

test "a restart that can't start is the last" {
  on_stage(solo(high_notes), () => {
    cast_in_turn("pipa", [plays(["1", "2"], then: :crashes), Script { runnable: false }])
    expect run_command("render band tune --restarts 3 --raw -o -") == damaged("12..........", [
      "error: pipa 1 exited with code 7; 1 note lost in measure 1",
      "warning: pipa 1 was restarted in measure 1",
      "error: pipa 1 couldn't start (pipa: not a program); 5 notes lost in measures 1-3",
    ])
  })
}

test "a failure in a slide or a tie loses the rest of the phrase, which never changes process" {
  on_stage(solo("pipa: A4:2 ~ E5 ~ | E5 ~ D5 | B4 ~ A4 |"), () => {
    cast_in_turn("pipa", [plays(["AA"], then: :crashes), plays(["BB", "CC"])])
    expect run_command("render band tune --restarts 1 --raw -o -") == damaged("AA......BBCC", [
      "error: pipa 1 exited with code 7; 3 notes lost in measures 1-2",
      "warning: pipa 1 was restarted in measure 3",
    ])
    expect Exec.stdin_of(1) == "1 attack 493.883 65 2 0 440.000\n2 slide 440.000 65 2 0 -\n"
  })
}

test "a copy with no heard note left to play isn't restarted" {
  (ending, options) = each(("", ""), ("B4:4 |", "--measures 1"))
  on_stage(solo("pipa: A4:2 E5:1 ~ D5 | {ending}"), () => {
    cast_in_turn("pipa", [plays(["AA"], then: :crashes)])
    expect run_command("render band tune --restarts 1 {options} --raw -o -")
      == damaged("AA..", ["error: pipa 1 exited with code 7; 2 notes lost in measure 1"])
    expect Exec.calls.size == 1
  })
}

test "whatever fails around a restart, each note is in the saved track or in one error" {
  on_stage(solo("meter 1/4\npipa: A4 | B4 | D5 | E5"), () => {
    Exec.register("pipa", plays(["A"], then: :crashes))
    var ended = CommandResult {}
    simulate(() => {
      ended = run_command("render band tune --restarts 2 --raw -o out")
    })

    expect Exec.calls.size <= 3 and ended.exit_code != 0
    saved = read_file("out") else {
      expect ended.exit_code > 1
      return
    }

    // If standard error fails as well, only the exit code can tell of the loss.
    if Stderr.write.calls.any(call => call.result is :failed(_)) { return }
    var letters = ["A"; 4]
    for line in ended.stderr.lines().filter(line => line.contains(" lost in ")) {
      run = excerpt.Range.read(line.words().last() else "") else panic("it ends with its measures")
      last = run.last else panic("the range is closed")
      expect line.contains("; {last - run.first + 1} note")
      for measure in run.first..=last {
        expect letters[measure - 1] == "A"
        letters[measure - 1] = "."
      }
    }

    expect saved == track(letters.join(""))
  })
}
