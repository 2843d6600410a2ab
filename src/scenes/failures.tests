// What a copy that fails loses, and how that's reported.
import exec { Script }
import server/scenarios { CommandResult, run_command, write_file }
import ./fakes { Mishap, cast, long_slide, note, pipa_notes, plays, render_with_pipa, whole_duo }
import ./stage { Inputs, damaged, duo, on_stage, track, trio }

with scenarios

test "a failure names the measures of the lost notes and their rings" {
  on_stage(duo, () => {
    first = pipa_notes()[0]
    expect render_with_pipa(Script { code: 7, steps: [first, :stdout("half")] })
      == damaged("aBcD........EFGH", [
        "error: pipa 1 exited with code 7; 2 notes lost in measures 2-4",
      ])
    expect render_with_pipa(Script { steps: copy pipa_notes()[..2] })
      == damaged("aBcD..wxyz..EFGH", [
        "error: pipa 1 exited before finishing its notes; 1 note lost in measure 4",
      ])
    expect render_with_pipa(Script { steps: [first, note(2, "vwxyz"), :sleep(24h)] })
      == damaged("aBcD........EFGH", [
        "error: pipa 1 didn't write the samples that it was asked for, followed by `done`; "
          + "2 notes lost in measures 2-4",
      ])
  })
}

test "one sample too many loses that note and the rest, though the copy plays on" {
  on_stage(Inputs { ..trio, tune: "meter 2/4\nerhu: A4:1 B4 | r:2 | D5 |" }, () => {
    Exec.register("erhu", plays(["1"], then: :miscounts, owed: ["2", "33"]))
    expect run_command("render band tune --raw -o -") == damaged("1.....", [
      "error: erhu 1 {Mishap.miscounts.words}; 2 notes lost in measures 1, 3",
    ])
  })
}

test "an error names the copy that failed, and the other copy plays on" {
  on_stage(duo, () => {
    write_file("tune", "meter 2/4\nerhu.1: A4:2 | r | r\nerhu.2: D4:1 r | r:2 | E4")
    Exec.register_once("erhu", Script { steps: [note(1, "ABCD")] })
    Exec.register_once("erhu", Script { code: 3, steps: [note(1, "  ")] })
    expect run_command("render band tune --raw -o -")
      == damaged("abCD........", ["error: erhu 2 exited with code 3; 1 note lost in measure 3"])
  })
}

test "a command that can't start isn't blamed for the measures where it rests" {
  on_stage(duo, () => {
    cast(Script { runnable: false }, Script { steps: pipa_notes() })
    expect run_command("render band tune --raw -o -") == damaged(" . ...wxyz....  ", [
      "error: erhu 1 couldn't start (erhu: not a program); 3 notes lost in measures 1, 4",
    ])
  })
}

test "a failure after the last note is only a warning" {
  on_stage(duo, () => {
    expect render_with_pipa(Script { code: 1, steps: pipa_notes() }) == CommandResult {
      stdout: track(whole_duo),
      stderr: "warning: pipa 1 exited with code 1; no measures are affected\n",
    }
  })
}

test "only heard notes are lost, and only in the passage's measures" {
  on_stage(trio, () => {
    cast(Script { code: 7, steps: copy long_slide()[..3] }, Script { code: 7 })
    expect run_command("render band tune --only erhu: --measures 2 --raw -o -")
      == damaged("33..", ["error: erhu 1 exited with code 7; 1 note lost in measure 2"])

    // One of these notes rings into the passage, and the other out of it.
    expect run_command("render band tune --only pipa --measures 2 --raw -o -")
      == damaged("....", ["error: pipa 1 exited with code 7; 2 notes lost in measure 2"])
  })
}

test "a failure after the last heard note is only a warning" {
  on_stage(trio, () => {
    Exec.register_once("erhu", Script { code: 7, steps: copy long_slide()[..4] })
    Exec.register_once("erhu", Script { steps: [note(1, "1")] })
    expect run_command("render band tune --only erhu --measures 2-2 --raw -o -") == CommandResult {
      stdout: track("3d44"),
      stderr: "warning: erhu 1 exited with code 7; no measures are affected\n",
    }
  })
}
