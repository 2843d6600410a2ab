import ./ensemble
import ./helpers { full_plan }
import ./score

// Has two copies, each with a note of one sample in each of three measures.
fn duet() -> plan.Plan {
  orchestra = ensemble.parse("rate 1\ninstrument erhu\ncommand erhu")
  full_plan(score.parse("meter 1/4\nerhu: A4+A5 | B4+B5 | D5+D6", orchestra), orchestra)
}

test "what a copy writes after its fault is dropped, even if it's the note that was owed" {
  planned = duet()
  var progress = Progress.new(planned.players[0], planned.passage)
  var mix = Mixer.new(planned.measures, planned.passage)
  progress.receive("a\0done 1\n", edit mix)
  progress.add_silence(3s)
  _ = progress.judge_silence(3s, planned.measures)

  // The output was already in the pipe when the copy was stopped, and the mix may have moved on.
  var track = mix.mix_until(each(0..=3))
  progress.receive("b\0done 2\nc\0done 3\n", edit mix)
  progress.record_exit(:canceled)

  track += mix.mix_until(3)
  expect track == "a\0\0\0\0\0"
  expect progress.report(planned.measures)
    == "error: erhu 1 wrote nothing for 3s; 2 notes lost in measures 2-3"
}

fn report_after(status: exec.ExitStatus) -> Text? {
  planned = duet()
  var progress = Progress.new(planned.players[0], planned.passage)
  progress.record_exit(status)
  progress.report(planned.measures)
}

test "however a copy ends, it's reported if it still owes notes" (status: exec.ExitStatus) {
  report = report_after(status) else ""
  expect report.starts_with("error: erhu 1 ")
  expect report.ends_with("; 3 notes lost in measures 1-3")
}

test "a report says how the copy ended" {
  (status, words) = each(
    (exec.ExitStatus.killed(11), "was killed by signal 11"),
    (exec.ExitStatus.needs_terminal, "tried to use the terminal"),
    (exec.ExitStatus.canceled, "was stopped"),
  )
  expect report_after(status) == "error: erhu 1 {words}; 3 notes lost in measures 1-3"
}

fn Progress.wait(edit self, time: Duration, planned: plan.Plan) -> Text? {
  @add_silence(time)
  @judge_silence(none, planned.measures)
}

test "a copy is named once for each silence of 10 seconds" {
  planned = duet()
  var progress = Progress.new(planned.players[1], planned.passage)
  var mix = Mixer.new(planned.measures, planned.passage)
  for number in 1..=3 {
    expect progress.wait(9999ms, planned) is none
    expect progress.wait(1ms, planned) == "still waiting for erhu 2 in measure {number}"
    expect progress.wait(1h, planned) is none
    progress.receive("a\0done {number}\n", edit mix)
  }
}

const all_notes = "a\0done 1\nb\0done 2\nc\0done 3\n"

test "a copy has 5 seconds to exit after its last note" {
  planned = duet()
  var progress = Progress.new(planned.players[1], planned.passage)
  var mix = Mixer.new(planned.measures, planned.passage)
  progress.receive(all_notes, edit mix)
  expect progress.wait(4999ms, planned) is none and not progress.should_be_stopped()
  expect progress.wait(1ms, planned) is none and progress.should_be_stopped()
  expect progress.report(planned.measures)
    == "warning: erhu 2 didn't exit after its last note; no measures are affected"
}

test "a copy that has finished isn't blamed while the others play on" {
  planned = duet()
  var progress = Progress.new(planned.players[1], planned.passage)
  var mix = Mixer.new(planned.measures, planned.passage)
  progress.receive(all_notes, edit mix)
  progress.record_exit(:exited(0))
  expect progress.wait(1h, planned) is none and progress.report(planned.measures) is none
}

test "the mix waits for a restart from the fault on, and the new process starts with a clean slate" {
  planned = duet()
  var progress = Progress.new(planned.players[0], planned.passage, max_restarts: 1)
  var mix = Mixer.new(planned.measures, planned.passage)
  progress.receive("a\0do", edit mix)
  progress.add_silence(3s)
  _ = progress.judge_silence(3s, planned.measures)
  expect progress.awaited_sample() == 1
    and progress.should_be_stopped()
    and progress.restart() is none

  progress.receive("ne 1\nb\0done 2\n", edit mix)
  progress.record_exit(:canceled)
  expect progress.report(planned.measures)
    == "error: erhu 1 wrote nothing for 3s; 1 note lost in measure 1"
  expect progress.restart() == 1

  progress.add_silence(2999ms)
  _ = progress.judge_silence(3s, planned.measures)
  progress.receive("B\0done 1\nC\0done 2\n", edit mix)
  progress.record_exit(:exited(0))
  expect mix.mix_until(3) == "\0\0B\0C\0"
  expect progress.report(planned.measures) is none
    and progress.restart() is none
    and progress.has_damaged_the_track()
}

test "however a copy ends, it's restarted unless it couldn't start" (status: exec.ExitStatus) {
  planned = duet()
  var progress = Progress.new(planned.players[0], planned.passage, max_restarts: 1)
  progress.record_exit(status)
  if status is :not_runnable | :failed(_) {
    expect progress.awaited_sample() is none and progress.restart() is none
  } else {
    expect progress.awaited_sample() == 1 and progress.restart() == 1
  }
}

test "a copy that times out before it's known that it couldn't start isn't restarted" {
  planned = duet()
  var progress = Progress.new(planned.players[0], planned.passage, max_restarts: 1)
  progress.add_silence(3s)
  _ = progress.judge_silence(3s, planned.measures)
  progress.record_exit(each(:not_runnable, exec.ExitStatus.failed(:missing)))
  expect progress.report(planned.measures)
    == "error: erhu 1 wrote nothing for 3s; 3 notes lost in measures 1-3"
  expect progress.restart() is none
}
