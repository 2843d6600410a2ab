// How one player is getting on: what it has played, what it still owes, and what went wrong.
import exec
import ./measures { Measures, Passage, Run, includes, name_runs }
import ./mixer { Mixer, Sound }
import ./plan { Cue, Player }
import ./protocol { Receiver }

// How long a process may take to exit once all of its notes are in.
const exit_time = 5s

// How long a process may write nothing before the user is told who's holding things up.
const notice_time = 10s

// The cues that a restart passed over. The new process began with `to`.
data Gap { from: Size, to: Size }

pub type Progress {
  pub readonly player: read Player,
  pub readonly passage: Passage,
  pub readonly max_restarts: Size,
  gaps: List<Gap> = [],  // One for each restart so far.

  // The rest is about the player's latest process.
  receiver: Receiver = Receiver.new(),
  fault: Text? = none,    // The first thing that it did wrong, such as "exited with code 3".
  reentry: Size? = none,  // After a fault, the cue at which a new process will take over.
  has_exited: Bool = false,
  silence: Duration = 0s,  // How long we've waited for it since it last wrote.
  is_silence_noticed: Bool = false,
}
  claim @receiver.next <= @player.cues.size
  // A player can't leave with notes unplayed and not be blamed.
  claim not @has_exited or @fault is not none or @receiver.next == @player.cues.size
  claim @gaps.size <= @max_restarts
  // No note is in two gaps, or is asked for again once it's in one.
  claim every later, gap in @gaps {
    gap.from < gap.to <= @receiver.first
      and every earlier in 0..later { @gaps[earlier].to <= gap.from }
  }
  // A restart skips the note that failed, and never hands over a phrase that has begun.
  claim if @reentry is some(at) {
    @fault is not none
      and @gaps.size < @max_restarts
      and @receiver.next < at < @player.cues.size
      and not @player.cues[at].is_slid_into
  }

pub fn Progress.new(player: Player, passage: Passage, max_restarts: Size = 0) -> Progress {
  Progress { player, passage, max_restarts }
}

fn Progress.has_failed(self) -> Bool { @fault is not none }

pub fn Progress.should_be_stopped(self) -> Bool { @has_failed() and not @has_exited }

// The latest process answers for the cues up to this one. That's all of the rest, unless a new
// process is due.
fn Progress.end_of_turn(self) -> Size { @reentry else @player.cues.size }

// The notes that the latest process hasn't delivered, apart from any that a new one will take over.
fn Progress.unplayed(self) -> [Cue] {
  claim @player.cues[..@receiver.next] + result + @taken_over() == @player.cues

  @player.cues[@receiver.next..@end_of_turn()]
}

spec fn Progress.taken_over(self) -> [Cue] {
  if @reentry is some(at) { @player.cues[at..] } else { [] }
}

// Only chosen parts are cued, so a note is heard if it or its ring sounds in the passage.
fn Progress.is_heard(self, cue: Cue) -> Bool { @passage.overlaps(cue.note.start, cue.end) }

// The player may still deliver any cue from this one on, by its latest process or a new one.
fn Progress.first_owed(self) -> Size {
  if @has_failed() { @end_of_turn() } else { @receiver.next }
}

// The start of the note that this player is to write next, which may be outside the passage.
pub fn Progress.awaited_sample(self) -> Size? {
  claim every position: Int {
    @allows(position) == (position <= max(result else position, @passage.start))
  }

  @player.cues.get(@first_owed())?.note.start
}

// Whether the mix can have got this far without passing a note that this player may still deliver.
pub spec fn Progress.allows(self, position: Int) -> Bool {
  (@fault is not none and @reentry is none)
    or every i in (@reentry else @receiver.next)..@player.cues.size {
      position <= max(@player.cues[i].note.start, @passage.start)
    }
}

// Records the first fault of the latest process, and settles whether a new one will take over.
fn Progress.blame(edit self, fault: Str) {
  if @has_failed() { return }
  reentry = @find_reentry()
  @fault = fault
  @reentry = reentry
}

// Like `blame`, but no new process will take over, whatever an earlier fault had settled.
fn Progress.give_up(edit self, fault: Str) {
  if not @has_failed() { @fault = fault }
  @reentry = none
}

// A phrase can't change process, so the soonest that a new one can come in is the next phrase.
fn Progress.find_reentry(self) -> Size? {
  claim if result is some(at) { @can_reenter_at(at) }
  claim every at in 0..(result else @player.cues.size) { not @can_reenter_at(at) }

  if @gaps.size == @max_restarts { return none }
  for at in @receiver.next + 1..@player.cues.size {
    if @player.cues[at].is_slid_into { continue }
    return if @player.cues[at..].any(cue => @is_heard(cue)) { at } else { none }
  }

  none
}

spec fn Progress.can_reenter_at(self, at: Int) -> Bool {
  @gaps.size < @max_restarts
    and @receiver.next < at < @player.cues.size
    and not @player.cues[at].is_slid_into
    and any i in at..@player.cues.size { @is_heard(@player.cues[i]) }
}

// Moves on to a new process, if one is due, and returns the cue that it has to begin with.
pub fn Progress.restart(edit self) -> Size? {
  claim result == if old @has_exited { old @reentry } else { none }
  claim if result is none { identical(self, old self) }
  claim @player == old @player and @passage == old @passage and @max_restarts == old @max_restarts

  // The notes that weren't delivered are split between the old process's report and the new
  // process.
  claim if result is some(first) {
    @gaps.size == old @gaps.size + 1
      and @receiver.first == first
      and @unplayed() == @player.cues[first..]
      and old @unplayed() + @unplayed() == @player.cues[old @receiver.next..]
  }

  // No loss or delivery is forgotten, and the mix is waiting for the same note.
  claim every index: Int { @has_delivered(index) == (old self).has_delivered(index) }
  claim @first_owed() == old @first_owed()

  if not @has_exited { return none }
  first = try @reentry
  self = Progress {
    player: @player,
    passage: @passage,
    max_restarts: @max_restarts,
    gaps: @gaps + [Gap { from: @receiver.next, to: first }],
    receiver: Receiver.new(first),
  }

  first
}

// Passes each note that this piece of output completes to the mix.
pub fn Progress.receive(edit self, bytes: [u8], edit mix: Mixer) {
  proved require mix.passage == @passage and @allows(mix.position)
  claim @allows(mix.position) and mix.position == old mix.position

  // Whatever follows a fault is dropped, since the mix has stopped waiting for this process.
  claim if old @has_failed() { identical(self, old self) and identical(mix, old mix) }

  // The mix gains just the notes that are newly delivered, each on its scored sample.
  claim (old mix.added).is_prefix_of(mix.added)
    and mix.added.size - old mix.added.size == @receiver.next - old @receiver.next
    and protocol.are_as_cued(mix.added[old mix.added.size..], @player, old @receiver.next)

  // Those notes are on record as delivered, and none of them was before.
  claim @gaps == old @gaps and every index in old @receiver.next..@receiver.next {
    @has_delivered(index) and not (old self).has_delivered(index)
  }

  if @has_failed() { return }
  @silence = 0s
  @is_silence_noticed = false
  var sounds = List<Sound>()
  @receiver.receive(@player, bytes, edit sounds) catch e { @blame(e.message) }
  for sound in take sounds { mix.add(sound) }
}

pub fn Progress.add_silence(edit self, time: Duration) { @silence += time }

// Fails a player that has been silent for too long. Short of that, it may return a notice.
pub fn Progress.judge_silence(edit self, timeout: Duration?, measures: Measures) -> Text? {
  if @has_exited { return none }
  awaited = @awaited_sample() else {
    if @silence >= exit_time { @blame("didn't exit after its last note") }
    return none
  }

  if timeout is some(limit) and @silence >= limit {
    @blame("wrote nothing for {limit}")
  } else if @silence >= notice_time and not @is_silence_noticed {
    @is_silence_noticed = true
    return "still waiting for {@player.name()} in measure {measures.number_at(awaited)}"
  }

  none
}

pub fn Progress.record_exit(edit self, status: exec.ExitStatus) {
  claim @has_exited
  claim if status is :not_runnable | :failed(_) { @reentry is none }

  program = @player.instrument.command[0]
  match status {
    :exited(0) => if not @unplayed().is_empty() { @blame("exited before finishing its notes") }
    :exited(code) => @blame("exited with code {code}")
    :killed(signal) => @blame("was killed by signal {signal}")
    :not_runnable => @give_up("couldn't start ({program}: not a program)")
    :failed(cause) => @give_up("couldn't start ({program}: {cause})")
    :timed_out | :canceled | :too_large => @blame("was stopped")
    :needs_terminal => @blame("tried to use the terminal")
  }

  @has_exited = true
}

fn Progress.heard_notes_unplayed(self) -> Size { @unplayed().count(cue => @is_heard(cue)) }

fn Progress.measures_unplayed(self, measures: Measures) -> List<Run> {
  // They're just the measures of the passage in which an unplayed note would have sounded, rings
  // included.
  claim every number: Int {
    includes(result, number) == any cue in @unplayed() {
      (start, end) = (max(cue.note.start, @passage.start), min(cue.end, @passage.end))
      start < end and measures.overlaps(number, start, end)
    }
  }

  measures.touched_by(@unplayed().filter_map(cue => @passage.part_of(cue.note.start, cue.end)))
}

// Says what went wrong with the latest process, and what that lost. Earlier ones had their own.
pub fn Progress.report(self, measures: Measures) -> Text? {
  claim (result is not none) == @has_failed()

  // The error for lost notes names this player, and those measures.
  claim if result is some(text) and @heard_notes_unplayed() > 0 {
    text.starts_with("error: {@player.instrument.name} {@player.number} ")
      and text.ends_with(" lost in {name_runs(@measures_unplayed(measures))}")
  }

  // With no heard note lost, it's only a warning.
  claim if result is some(text) and @heard_notes_unplayed() == 0 {
    text.starts_with("warning: ") and text.ends_with("; no measures are affected")
  }

  fault = try @fault
  lost = @heard_notes_unplayed()
  if lost == 0 {
    return "warning: {@player.name()} {fault}; no measures are affected"
  }

  affected = name_runs(@measures_unplayed(measures))
  "error: {@player.name()} {fault}; {lost.with_noun("note", "notes")} lost in {affected}"
}

// The rest of this file is about all of a player's processes together.

// Whether any of the player's processes delivered this cue.
fn Progress.has_delivered(self, index: Int) -> Bool {
  index < @receiver.next and not @gaps.any(gap => gap.from <= index < gap.to)
}

// Whether some heard note was delivered, or else whether some heard note wasn't.
fn Progress.has_heard_note(self, is_delivered: Bool) -> Bool {
  for index, cue in @player.cues {
    if @is_heard(cue) and @has_delivered(index) == is_delivered { return true }
  }

  false
}

// Whether the track lacks any of the player's notes. Ask this once its last process has exited.
pub fn Progress.has_damaged_the_track(self) -> Bool { @has_heard_note(is_delivered: false) }

// An instrument is mute if none of its players delivered a heard note. One with no heard notes has
// no players.
spec fn is_mute(everyone: [Progress], instrument_index: Int) -> Bool {
  every each in everyone {
    each.player.instrument_index != instrument_index or every i in 0..each.receiver.next {
      (any gap in each.gaps { gap.from <= i < gap.to })
        or not each.passage.overlaps(each.player.cues[i].note.start, each.player.cues[i].end)
    }
  }
}

// `everyone` is in the order of the plan, which is that of the ensemble file.
pub fn first_mute_instrument(everyone: [Progress]) -> Text? {
  claim result
    == everyone.first_where(
      each => is_mute(everyone, each.player.instrument_index)
    )?.player.instrument.name

  var audible = Set<Size>()
  for at, each in everyone {
    invariant every instrument_index: Size {
      audible.has(instrument_index) != is_mute(everyone[..at], instrument_index)
    }

    if each.has_heard_note(is_delivered: true) { audible.add(each.player.instrument_index) }
  }

  mute = everyone.first_where(each => not audible.has(each.player.instrument_index))
  mute?.player.instrument.name
}
