// Slow copies: waiting for them, timeouts, and holding the others back.
import exec { Script, ScriptStep }
import server/scenarios { CommandResult, read_file_bytes, run_command, write_file }
import ./fakes {
  Mishap, Pause, cast, cast_duo, cast_in_turn, dawdle, erhu_notes, long_slide, note, pipa_notes,
  plays, render_with_pipa, whole_duo,
}
import ./stage { damaged, duo, on_stage, solo, track, trio, wav_file }

with scenarios

test "the track is the same however the processes are timed" (
  erhu_pauses: [Pause; 3],
  pipa_pauses: [Pause; 3],
) {
  on_stage(duo, () => {
    cast(dawdle(erhu_notes(), erhu_pauses), dawdle(pipa_notes(), pipa_pauses))
    expect run_command("render band tune --raw -o -") == CommandResult { stdout: track(whole_duo) }
  })
}

test "a slow player is waited for, and named once" {
  on_stage(duo, () => {
    var steps = pipa_notes()
    steps.insert(1, :sleep(10m))
    expect render_with_pipa(Script { steps }) == CommandResult {
      stdout: track(whole_duo),
      stderr: "still waiting for pipa 1 in measure 2\n",
    }
  })
}

test "a slow note after the passage is waited for, up to any timeout" {
  on_stage(trio, () => {
    var steps = long_slide()
    steps.insert(4, :sleep(1m))
    Exec.register("erhu", Script { steps })
    (timeout, message) = each(
      ("", "still waiting for erhu 1 in measure 3"),
      ("--timeout 3s", "warning: erhu 1 wrote nothing for 3s; no measures are affected"),
    )
    expect run_command("render band tune --only erhu: --measures 2 --raw -o - {timeout}")
      == CommandResult { stdout: track("3344"), stderr: "{message}\n" }
  })
}

test "a player that won't exit doesn't hold up a finished track" {
  on_stage(duo, () => {
    var steps = pipa_notes()
    steps.push(:sleep(24h))
    expect render_with_pipa(Script { steps, ignores_signals: true }) == CommandResult {
      stdout: track(whole_duo),
      stderr: "warning: pipa 1 didn't exit after its last note; no measures are affected\n",
    }
  })
}

test "a timeout doesn't change a whole track" {
  on_stage(duo, () => {
    cast_duo()
    expect run_command("render band tune -o out --timeout 3s") == CommandResult {}
    expect read_file_bytes("out") == wav_file(whole_duo)
  })
}

test "a timeout fails a player that hangs, but not one that's slow and steady" {
  on_stage(duo, () => {
    cast(dawdle(erhu_notes(), [:long; 3]), Script { steps: [pipa_notes()[0], :sleep(24h)] })
    expect run_command("render band tune --raw -o - --timeout 3s") == damaged("aBcD........EFGH", [
      "error: pipa 1 wrote nothing for 3s; 2 notes lost in measures 2-4",
    ])
  })
}

test "a copy that times out is restarted, in the measure of its next note" {
  hangs = Script { steps: [note(1, "11"), :sleep(30s)] }
  on_stage(solo("pipa: A4:2 E5 | r:4 | B4:4 |"), () => {
    cast_in_turn("pipa", [hangs, plays(["1111"])])
    ended = run_command("render band tune --restarts 1 --timeout 2s --raw -o -")
    expect ended == damaged("11......1111", [
      "error: pipa 1 wrote nothing for 2s; 1 note lost in measure 1",
      "warning: pipa 1 was restarted in measure 3",
    ])
  })
}

type Milliseconds = Int where 100 <= it <= 20_000
type Tenths = Int where 0 <= it <= 9

test "no copy is blamed for a pause of the machine, however long and whenever it comes" (
  timeout: Milliseconds,
  pause_start: Tenths,
  pause_in_timeouts: u8,
) {
  // Apart from the pause, the erhu is in time with its notes, and the pipa with its exit.
  work = min(1ms * timeout * 8 / 10, 3s)
  pause = 1ms * timeout * Int(pause_in_timeouts)
  on_stage(duo, () => {
    cast(
      Script { steps: [:sleep(work + pause)] + erhu_notes() },
      Script { steps: pipa_notes() + [:sleep(work + pause)] },
    )
    process = scenarios.start_command("render band tune --raw -o - --timeout {timeout}ms")
    scenarios.wait(10ms)  // A copy that started after the pause would really be that slow.
    scenarios.wait(work * pause_start / 10)
    scenarios.main_host().pause(pause)
    expect process.wait_for_exit(pause + 1m) == 0
    expect process.stdout() == track(whole_duo) and process.stderr() == ""
  })
}

test "a copy that hangs is given up on soon after any timeout" (timeout: Milliseconds) {
  on_stage(duo, () => {
    cast(Script { steps: erhu_notes() }, Script { steps: [:sleep(24h)] })
    process = scenarios.start_command("render band tune --raw -o - --timeout {timeout}ms")
    expect process.wait_for_exit(1ms * timeout * 9 / 10) is none
    expect process.wait_for_exit(1ms * timeout * 3 / 10 + 100ms) == 1
    expect process.stderr().ends_with("; 3 notes lost in measures 1-4\n")
  })
}

test "a copy isn't read while it's far ahead of a slow one" {
  // The pipa's only note is a miscount, so the order of the errors shows when it was read.
  (pipa_entry, order) = each((524_288, ["pipa", "erhu"]), (524_296, ["erhu", "pipa"]))
  on_stage(duo, () => {
    rest = "tempo 480/{pipa_entry - 8}\nerhu: r:4"
    write_file("tune", "erhu: A4:4\n{rest}\ntempo 60\npipa: D3 r:3")
    cast(Script { code: 7, steps: [:sleep(5s)] }, Script { steps: [note(1, "vwxyz"), :sleep(24h)] })

    ended = run_command("render band tune --raw -o out")
    expect ended.stderr.lines().map(line => line.words().get(1) else "") == order
  })
}

test "the time that a player is held back for a slower one doesn't count against it" {
  on_stage(duo, () => {
    // The pipa enters after 600,000 samples of rest.
    write_file("tune", "erhu: A4 B4 D5:2\ntempo 1/1250\nerhu: r:4\ntempo 60\npipa: D3 r:3")
    cast(dawdle(erhu_notes(), [:long; 3]), Script { steps: [:sleep(7s), note(1, "wxyz")] })
    expect run_command("render band tune --raw -o - --timeout 3s")
      == CommandResult { stdout: track("ABCDEFGH") + "\0\0".repeat(600_000) + track("wxyz....") }
  })
}

test "a copy isn't held back for a note that's long after the passage" {
  on_stage(trio, () => {
    // The second note lasts 600,000 samples.
    write_file("tune", "meter 1/4\nerhu: A4 ~\ntempo 1/10000\nerhu: B4 ~\ntempo 60\nerhu: D5")
    steps: List<ScriptStep> = [
      note(1, "A"),
      :stdout("BB".repeat(600_000) + "done 2\n"),
      :sleep(1s),
      note(3, "D"),
      :sleep(24h),
    ]
    Exec.register("erhu", Script { steps })
    expect run_command("render band tune --measures 1 --raw -o -") == CommandResult {
      stdout: track("A"),
      stderr: "warning: erhu 1 didn't exit after its last note; no measures are affected\n",
    }
  })
}

test "a new process that's held back for a slower copy is neither blamed nor forgotten" {
  on_stage(duo, () => {
    // The pipa's second note comes after 600,000 samples of rest.
    first = "erhu: A4 B4 D5:2\npipa: D3 r:3"
    write_file("tune", "{first}\ntempo 1/1250\nerhu: r:4\ntempo 60\npipa: D3:1 r:3")
    Exec.register("erhu", dawdle(erhu_notes(), [:long; 3]))
    Exec.register_once("pipa", plays([], then: :babbles))
    Exec.register_once("pipa", Script { steps: [:sleep(7s), note(1, "wxyz")] })
    ended = run_command("render band tune --raw -o - --timeout 3s --restarts 1")
    expect ended == damaged("ABCDEFGH" + ".".repeat(600_000) + "wxyz....", [
      "error: pipa 1 {Mishap.babbles.words}; 1 note lost in measure 1",
      "warning: pipa 1 was restarted in measure 3",
    ])
  })
}
