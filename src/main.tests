// Each command when all goes well, on a simulated machine. The files in scenes/ have the rest.
import exec { Script }
import server/scenarios { CommandResult, run_command, write_file }
import ./scenes/stage { duo, on_stage }

with scenarios

test "plan lists the notes, and warns of a cut" {
  on_stage(duo, () => {
    write_file("tune", "meter 2/4\npipa: D3+A3 E3")
    expect run_command("plan band tune") == CommandResult {
      stdout: """
        pipa 1: 2 notes
          measure 1: D3 0..2, cut off at 2
          measure 1: E3 2..4, rings until 6
        pipa 2: 1 note
          measure 1: A3 0..2, rings until 4

        """,
      stderr: "warning: measure 1: pipa 1 cuts off the ringing D3 from measure 1, 1000 ms early\n",
    }
  })
}

test "clipping is warned of by measure" {
  on_stage(duo, () => {
    write_file("tune", "meter 1/4\nerhu: r | A4+A5 | r")
    Exec.register("erhu", Script { steps: [:stdout("zzzzdone 1\n")] })
    expect run_command("render band tune -o out")
      == CommandResult { stderr: "warning: the mix is too loud, and was clipped in measure 2\n" }
  })
}
