import ./ensemble
import ./score

// Has a note of one sample in each of three measures.
fn solo() -> plan.Plan {
  orchestra = ensemble.parse("rate 1\ninstrument erhu\ncommand erhu")
  plan.make(score.parse("meter 1/4\nerhu: A4 | B4 | D5", orchestra), orchestra)
}

test "what a copy writes after its fault is dropped, even if it's the note that was owed" {
  planned = solo()
  var desk = Desk.new(planned.players[0]), mix = Mixer.new(planned.measures)
  desk.hear("a\0done 1\n", edit mix)
  desk.add_silence(3s)
  _ = desk.judge_silence(3s, planned.measures)

  // The output was already in the pipe when the copy was stopped, and the mix may have moved on.
  var track = mix.mix_until(each(0..=3))
  desk.hear("b\0done 2\nc\0done 3\n", edit mix)
  desk.record_exit(:canceled)

  track += mix.mix_until(3)
  expect track == "a\0\0\0\0\0"
  expect desk.report(planned.measures)
    == "error: erhu 1 wrote nothing for 3s; 2 notes lost in measures 2-3"
}

fn report_after(status: exec.ExitStatus) -> Text? {
  planned = solo()
  var desk = Desk.new(planned.players[0])
  desk.record_exit(status)
  desk.report(planned.measures)
}

test "however a copy ends, it's reported if it still owes notes" (status: exec.ExitStatus) {
  report = report_after(status) else ""
  expect report.starts_with("error: erhu 1 ")
  expect report.ends_with("; 3 notes lost in measures 1-3")
}

test "a report says how the copy ended" {
  (status, words) = each(
    (exec.ExitStatus.killed(11), "was killed by signal 11"),
    (exec.ExitStatus.needs_terminal, "tried to use the terminal"),
    (exec.ExitStatus.canceled, "was stopped"),
  )
  expect report_after(status) == "error: erhu 1 {words}; 3 notes lost in measures 1-3"
}
