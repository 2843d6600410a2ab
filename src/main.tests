// These tests run the real main on a simulated machine.
import server/scenarios { CommandResult, run_command, write_file }

// At this rate and the default tempo, a beat is two samples.
const duo = """
  rate 2
  instrument erhu
    command erhu
  instrument pipa
    command pipa
    ring 1s
    copies 2
  """

const song = """
  meter 2/4
  erhu: A4 ~ B4 | r:2  | r | D5
  pipa: D3 r    | r G3 | r:2 | A3:1 r
  """

fn on_stage(scene: fn()) {
  scenarios.run(main, autostart: false, files: [("duo", duo), ("song", song)], scene)
}

test "plan lists the notes, and warns of a cut" with scenarios {
  on_stage(() => {
    write_file("song", "meter 2/4\npipa: D3+A3 E3")
    expect run_command("plan duo song") == CommandResult {
      stdout: """
        pipa 1: 2 notes
          measure 1: D3 0..2, cut off at 2
          measure 1: E3 2..4, rings until 6
        pipa 2: 1 note
          measure 1: A3 0..2, rings until 4

        """,
      stderr: "warning: measure 1: pipa 1 cuts off the ringing D3 from measure 1, 1000 ms early\n",
    }
  })
}

fn refusal(message: Str) -> CommandResult {
  CommandResult { exit_code: 2, stderr: "error: {message}\n" }
}

test "bad input is refused with 2" with scenarios {
  on_stage(() => {
    expect run_command("plan duo lost") == refusal("lost: no such file or folder")
    expect run_command("plan song duo") == refusal("song:1: expected rate or instrument, not meter")
    write_file("song", "\nerhu: A4")
    expect run_command("plan duo song") == refusal("song:2: measure 1 has 1 of its 4 beats")
    write_file("song", "pipa: D3+A3+D4:4")
    expect run_command("plan duo song")
      == refusal("measure 1: pipa holds more notes at once than `copies 2` allows")
  })
}
