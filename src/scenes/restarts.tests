// Starting a copy again, with --restarts.
import exec { Script }
import server/scenarios { CommandResult, read_file, run_command, write_file }
import /src/excerpt
import ./fakes { cast_in_turn, plays }
import ./stage { damaged, on_stage, solo, track, trio }

with scenarios

const high_notes = "pipa: A4:1 B4 E5 A4 | B4 E5 D5:2 | A4:4 |"

test "a restarted copy loses just the note that it failed on, and numbers its notes from 1" {
  on_stage(solo(high_notes), () => {
    cast_in_turn("pipa", [
      plays(["1", "2"], then: :crashes),
      plays(["1", "2"], then: :crashes),
      plays(["11", "2222"]),
    ])
    options = each("--restarts 2", "--restarts 100", "--restarts 0 --restarts 2")
    expect run_command("render band tune {options} --raw -o -") == damaged("12.12.112222", [
      "error: pipa 1 exited with code 7; 1 note lost in measure 1",
      "warning: pipa 1 was restarted in measure 1",
      "error: pipa 1 exited with code 7; 1 note lost in measure 2",
      "warning: pipa 1 was restarted in measure 2",
    ])
    expect Exec.stdin_of(2) == "1 attack 587.330 65 2 0 -\n2 attack 440.000 65 4 0 -\n"
  })
}

test "a copy that has used up its restarts loses the rest of its notes" {
  on_stage(solo(high_notes), () => {
    cast_in_turn("pipa", [plays(["1", "2"], then: :crashes), plays(["1", "2"], then: :crashes)])
    expect run_command("render band tune --restarts 1 --raw -o -") == damaged("12.12.......", [
      "error: pipa 1 exited with code 7; 1 note lost in measure 1",
      "warning: pipa 1 was restarted in measure 1",
      "error: pipa 1 exited with code 7; 3 notes lost in measures 2-3",
    ])
    expect Exec.calls.size == 2
  })
}

test "by default, as with 0, no copy is restarted" {
  on_stage(solo(high_notes), () => {
    cast_in_turn("pipa", [plays(["1", "2"], then: :crashes)])
    expect run_command("render band tune {each("", "--restarts 0")} --raw -o -")
      == damaged("12..........", ["error: pipa 1 exited with code 7; 6 notes lost in measures 1-3"])
  })
}

test "each copy has its own restarts, and keeps its name" {
  late = Script { code: 7, steps: [:sleep(1s)] }
  processes = [plays([], then: :crashes), late, plays(["111"]), plays(["111"])]
  on_stage(solo("pipa: E5:1 A4:3 |\npipa.2: E5:1 B4:3 |"), () => {
    cast_in_turn("pipa", processes)
    expect run_command("render band tune --restarts 1 --raw -o -") == damaged(".bbb", [
      "error: pipa 1 exited with code 7; 1 note lost in measure 1",
      "warning: pipa 1 was restarted in measure 1",
      "error: pipa 2 exited with code 7; 1 note lost in measure 1",
      "warning: pipa 2 was restarted in measure 1",
    ])
  })
}

test "a copy is restarted within a passage" {
  on_stage(solo(high_notes), () => {
    cast_in_turn("pipa", [plays(["1"], then: :crashes), plays(["11"])])
    expect run_command("render band tune --restarts 1 --measures 2 --raw -o -") == damaged("1.11", [
      "error: pipa 1 exited with code 7; 1 note lost in measure 2",
      "warning: pipa 1 was restarted in measure 2",
    ])
  })
}

test "the error before a restart names the measures of the lost note's ring" {
  on_stage(solo("pipa: r:3 E5:1 | r A4 r:2 |"), () => {
    cast_in_turn("pipa", [plays([], then: :crashes), plays(["11"])])
    write_file("band", trio.band)
    expect run_command("render band tune --restarts 1 --raw -o -") == damaged(".....11.", [
      "error: pipa 1 exited with code 7; 1 note lost in measures 1-2",
      "warning: pipa 1 was restarted in measure 2",
    ])
  })
}

test "a command that couldn't start isn't restarted" {
  on_stage(solo(high_notes), () => {
    cast_in_turn("pipa", [Script { runnable: false }])
    expect run_command("render band tune --restarts 3 --raw -o -") == damaged("............", [
      "error: pipa 1 couldn't start (pipa: not a program); 8 notes lost in measures 1-3",
    ])
  })
}

test "a restart that can't start is the last" {
  on_stage(solo(high_notes), () => {
    cast_in_turn("pipa", [plays(["1", "2"], then: :crashes), Script { runnable: false }])
    expect run_command("render band tune --restarts 3 --raw -o -") == damaged("12..........", [
      "error: pipa 1 exited with code 7; 1 note lost in measure 1",
      "warning: pipa 1 was restarted in measure 1",
      "error: pipa 1 couldn't start (pipa: not a program); 5 notes lost in measures 1-3",
    ])
  })
}

test "a failure in a slide or a tie loses the rest of the phrase, which never changes process" {
  on_stage(solo("pipa: A4:2 ~ E5 ~ | E5 ~ D5 | B4 ~ A4 |"), () => {
    cast_in_turn("pipa", [plays(["AA"], then: :crashes), plays(["BB", "CC"])])
    expect run_command("render band tune --restarts 1 --raw -o -") == damaged("AA......BBCC", [
      "error: pipa 1 exited with code 7; 3 notes lost in measures 1-2",
      "warning: pipa 1 was restarted in measure 3",
    ])
    expect Exec.stdin_of(1) == "1 attack 493.883 65 2 0 440.000\n2 slide 440.000 65 2 0 -\n"
  })
}

test "a copy with no heard note left to play isn't restarted" {
  (ending, options) = each(("", ""), ("B4:4 |", "--measures 1"))
  on_stage(solo("pipa: A4:2 E5:1 ~ D5 | {ending}"), () => {
    cast_in_turn("pipa", [plays(["AA"], then: :crashes)])
    expect run_command("render band tune --restarts 1 {options} --raw -o -")
      == damaged("AA..", ["error: pipa 1 exited with code 7; 2 notes lost in measure 1"])
    expect Exec.calls.size == 1
  })
}

test "whatever fails around a restart, each note is in the saved track or in one error" {
  on_stage(solo("meter 1/4\npipa: A4 | B4 | D5 | E5"), () => {
    Exec.register("pipa", plays(["A"], then: :crashes))
    var ended = CommandResult {}
    simulate(() => {
      ended = run_command("render band tune --restarts 2 --raw -o out")
    })

    expect Exec.calls.size <= 3 and ended.exit_code != 0
    saved = read_file("out") else {
      expect ended.exit_code > 1
      return
    }

    // If standard error fails as well, only the exit code can tell of the loss.
    if Stderr.write.calls.any(call => call.result is :failed(_)) { return }
    var letters = ["A"; 4]
    for line in ended.stderr.lines().filter(line => line.contains(" lost in ")) {
      run = excerpt.Range.read(line.words().last() else "") else panic("it ends with its measures")
      last = run.last else panic("the range is closed")
      expect line.contains("; {last - run.first + 1} note")
      for measure in run.first..=last {
        expect letters[measure - 1] == "A"
        letters[measure - 1] = "."
      }
    }

    expect saved == track(letters.join(""))
  })
}
