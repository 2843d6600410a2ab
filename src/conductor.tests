import ./ensemble
import ./helpers { full_plan }
import ./score

with Exec = exec.FakeExec.new()

// No process runs during this rest of 40,000 samples, so nothing else makes the mix pause.
fn long_rest() -> Plan {
  orchestra = ensemble.parse("rate 10000\ninstrument erhu\ncommand erhu")
  full_plan(score.parse("erhu: r:4", orchestra), orchestra)
}

test "a long rest is written a block at a time" {
  var sizes = List<Int>()
  expect perform(long_rest(), none, 0, bytes => sizes.push(bytes.size / 2)) == :complete
  expect sizes == [16_384, 16_384, 7232]
}

test "a run can be interrupted during a long rest" {
  var blocks = 0
  expect tasks.within(1s, () => perform(long_rest(), none, 0, _ => {
    blocks += 1
    _ = tasks.sleep(2s)
  })) fails Interrupted {}

  expect blocks == 1
}
