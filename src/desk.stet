// How one player is getting on: what it has played, what it still owes, and what went wrong.
import exec
import ./measures { Measures }
import ./mixer { Mixer }
import ./plan { Cue, Player }
import ./protocol { Listener }

pub type Desk {
  pub readonly player: read Player,
  listener: Listener = Listener.new(),
  fault: Text? = none,  // The first thing that it did wrong, such as "exited with code 3".
}

pub fn Desk.new(player: Player) -> Desk { Desk { player } }

pub fn Desk.has_failed(self) -> Bool { @fault is not none }

pub fn Desk.unplayed(self) -> [Cue] { @player.cues[@listener.notes_heard..] }

// The first sample that can't be mixed until this player writes more.
pub fn Desk.awaited_sample(self) -> Size? {
  if @has_failed() { none } else { @unplayed().first()?.note.start }
}

pub fn Desk.blame(edit self, fault: Str) {
  if @fault is none { @fault = fault }
}

// Whatever follows a fault is dropped, since the mix has stopped waiting for this player.
pub fn Desk.hear(edit self, bytes: [u8], edit mix: Mixer) {
  if @has_failed() { return }
  @listener.hear(@player, bytes, sound => mix.add(sound)) catch e { @blame(e.message) }
}

pub fn Desk.record_exit(edit self, status: exec.ExitStatus) {
  program = @player.instrument.command[0]
  match status {
    :exited(0) => if not @unplayed().is_empty() { @blame("exited before finishing its notes") }
    :exited(code) => @blame("exited with code {code}")
    :killed(signal) => @blame("was killed by signal {signal}")
    :not_runnable => @blame("couldn't start ({program}: not a program)")
    :failed(cause) => @blame("couldn't start ({program}: {cause})")
    :timed_out | :canceled | :too_large => @blame("was stopped")
    :needs_terminal => @blame("tried to use the terminal")
  }
}

// Names the measures in which the lost notes would have sounded, rings included.
pub fn Desk.report(self, measures: Measures) -> Text? {
  fault = try @fault
  lost = @unplayed()
  if lost.is_empty() {
    return "warning: {@player.name()} {fault}; no measures are affected"
  }

  affected = measures.describe(lost.map(cue => (cue.note.start, cue.end)))
  "error: {@player.name()} {fault}; {lost.size.with_noun("note", "notes")} lost in {affected}"
}
