// Runs a process for each player, and mixes what they write.
//
// No note is placed by the clock. The mix advances only as far as every player has played, so a
// slow process makes the run longer and changes nothing in the track.
import children { Children }
import exec
import io
import tasks
import ./progress { Progress }
import ./mixer { Mixer }
import ./plan { Plan, Player }
import ./protocol

const block_samples = 1 << 14

// A player whose next note is this far ahead of the mix isn't read, so its pipe fills and Linux
// puts it to sleep. That keeps one slow player from filling memory with the others' sound.
const lead_samples = 1 << 19

// `mute` names the first instrument that lost all of its notes, if any did.
pub type Outcome = complete | notes_lost(mute: Text?)

pub data Interrupted {}

type Conductor {
  plan: read Plan,
  progress: List<Progress>,  // One for each player.
  mix: Mixer,
  processes: Children<Size>,  // Keyed by the index of the player.
}
  // However slow a player is, the mix never passes a note that it has yet to deliver.
  claim every each in @progress { each.passage == @mix.passage and each.allows(@mix.position) }

// Passes the track to `write` as it's mixed, and reports each fault on standard error. With no
// `timeout`, it waits for a silent player for as long as that takes. `max_restarts` is for each
// player.
pub fn perform(
  planned: Plan,
  timeout: Duration?,
  max_restarts: Size,
  write: fn([u8]) fails io.Error,
) -> Outcome {
  var conductor = Conductor {
    plan: planned,
    progress: [],
    mix: Mixer.new(planned.measures, planned.passage),
    processes: Children<Size>.new(Size.largest()),
  }

  for player in planned.players {
    conductor.start(conductor.progress.size, player, first: 0)
    conductor.progress.push(Progress.new(player, planned.passage, max_restarts))
  }

  loop {
    conductor.write_what_is_played(write)
    if conductor.processes.is_empty() { break }
    conductor.await_events(check_interval(timeout))
    conductor.stop_failed_players(timeout)
  }

  if not conductor.mix.clipped.is_empty() {
    clipped = planned.measures.describe(conductor.mix.clipped)
    io.print_error("warning: the mix is too loud, and was clipped in {clipped}")
  }

  if not conductor.progress.any(each => each.has_damaged_the_track()) { return :complete }
  :notes_lost(progress.first_mute_instrument(conductor.progress))
}

// Every cue from `first` on is queued at once and the input then closed, so a command that buffers
// either of its streams can't deadlock with us.
fn Conductor.start(edit self, key: Size, player: Player, first: Size) {
  options = exec.Start {
    input: :pipe,
    output: :pipe,
    error: :inherit,
    group: :tree(0s),  // The command may be a script, whose own children have to end with it.
    env: [exec.Variable { name: protocol.rate_variable, value: "{@plan.rate}" }],
  }

  words = player.instrument.command
  if not @processes.add(key, exec.start(exec.any_program(words[0], words[1..]), options)) {
    panic("each player has its own key")
  }

  // If the process didn't start, its exit event says so.
  _ = @processes.send(key, protocol.instructions(player, first))
  @processes.close(key)
}

fn Conductor.write_what_is_played(edit self, write: fn([u8]) fails io.Error) {
  end = @plan.passage.end
  played = min(@progress.filter_map(each => each.awaited_sample()).min() else end, end)
  while @mix.position < played {
    write(@mix.mix_until(min(@mix.position + block_samples, played)))
    if not tasks.yield_now() { fail Interrupted {} }
  }
}

// How often silence is checked. It's also the most that a pause of this program can add to a
// player's silence, so it's a small part of the timeout.
fn check_interval(timeout: Duration?) -> Duration { min(max((timeout else forever) / 10, 1ms), 1s) }

// Waits up to `interval` for any process to write or exit. Only this wait counts as a player's
// silence, so none is blamed for being held back, or for a slow reader of the track.
fn Conductor.await_events(edit self, interval: Duration) {
  // The mix never gets to a note after the passage, so a player would be held there forever.
  is_ahead = @progress.map(each => {
    each.awaited_sample() is some(next) and @mix.position + lead_samples < next < @plan.passage.end
  })

  for key, is_held in is_ahead { @processes.pause(key, :output, is_held) }

  began = Clock.monotonic()
  tasks.limit_waits(interval, () => @processes.wait())
  if tasks.is_canceled() { fail Interrupted {} }

  // If it took longer, this program was paused, as by Ctrl-Z, and wasn't reading.
  waited = min(Clock.monotonic() - began, interval)
  for key, is_held in is_ahead {
    if not is_held { @progress[key].add_silence(waited) }
  }

  while @processes.next() is some(event) { @handle(event) }
}

fn Conductor.stop_failed_players(edit self, timeout: Duration?) {
  for key in 0..@progress.size {
    if @progress[key].judge_silence(timeout, @plan.measures) is some(notice) {
      io.print_error(notice)
    }

    if @progress[key].should_be_stopped() { @processes.stop(key) }
  }
}

fn Conductor.handle(edit self, event: children.Event<Size>) {
  // Each new process is one that a player's progress has counted, and begins where that expects.
  claim Conductor.start.calls.size <= 1
  claim before Conductor.start(_, _, _, first) {
    last Progress.restart returned some(due) and due == first
  }

  match event {
    :output(key, bytes) => @progress[key].receive(bytes, edit @mix)
    :exited(key, result) => {
      @progress[key].record_exit(result.status)
      if @progress[key].report(@plan.measures) is some(message) { io.print_error(message) }
      if @progress[key].restart() is some(first) { @start_again(key, first) }
    }
    :error(_, _) | :writable(_) => {}
  }
}

fn Conductor.start_again(edit self, key: Size, first: Size) {
  player = @plan.players[key]
  measure = @plan.measures.number_at(player.cues[first].note.start)
  io.print_error("warning: {player.name()} was restarted in measure {measure}")
  @start(key, player, first)
}
