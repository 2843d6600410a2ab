// What passes through an instrument's pipes. It's sent a line for each note, and answers with that
// note's samples and then "done NUMBER\n". The number exposes a miscount or a skipped line at the
// note where it happens, before any sound can land on the wrong sample.
import ./mixer { Sound }
import ./notation
import ./plan { Cue, Player }

// The environment variable that tells an instrument the samples in a second.
pub const rate_variable = "ORCHESTRA_RATE"

pub fn end_mark(number: Int) -> Text { "done {number}\n" }

// All the input of a process that plays a player's cues from `first` on.
pub fn instructions(player: Player, first: Size = 0) -> Text {
  var text = ""
  for index, cue in player.cues[first..] {
    note = cue.note
    onset = if cue.is_slid_into { "slide" } else { "attack" }
    next = cue.slides_to.map(pitch => hertz(pitch)) else "-"
    text += "{index + 1} {onset} {hertz(note.pitch)} {note.dynamic.percent} "
    text += "{note.release - note.start} {cue.end - note.release} {next}\n"
  }

  text
}

fn hertz(pitch: notation.Pitch) -> Text { notation.hertz(pitch).to_fixed(3) }

pub table Violation | message: Str {
  miscount          | "didn't write the samples that it was asked for, followed by `done`"
  surplus           | "went on writing after its last note"
}

// Cuts one process's output into notes.
pub type Receiver {
  pub readonly first: Size,  // The cue that the process knows as note 1.
  pub readonly next: Size,   // The cue after the last that it has delivered.
  unfinished: List<u8> = [],
}
  claim @first <= @next

pub fn Receiver.new(first: Size = 0) -> Receiver { Receiver { first, next: first } }

// Whether these are the sounds of a player's cues from `first` on, each on its scored sample.
pub spec fn are_as_cued(sounds: [Sound], player: Player, first: Int) -> Bool {
  every i, sound in sounds {
    player.cues.get(first + i) is some(cue)
      and sound.start == cue.note.start
      and sound.start + sound.samples.size == cue.end
      and sound.gain == player.instrument.gain
  }
}

// Takes the next piece of output, which may end anywhere, and adds each note that it completes to
// `sounds`. The notes before a violation still count.
pub fn Receiver.receive(edit self, player: Player, bytes: [u8], edit sounds: List<Sound>) {
  proved require sounds.is_empty()
  claim @next == old @next + sounds.size and @first == old @first
  claim are_as_cued(sounds, player, old @next)

  @unfinished.extend(bytes)
  var used = 0
  while used < @unfinished.size {
    cue = player.cues.get(@next) else fail Violation.surplus
    rest = @unfinished[used..]
    size = 2 * (cue.end - cue.note.start)
    mark = end_mark(@next - @first + 1)
    if rest.size < size + mark.size { break }
    if not rest[size..].starts_with(mark) { fail Violation.miscount }

    sounds.push(sound_of(player, cue, rest[..size]))
    @next += 1
    used += size + mark.size
  }

  if used > 0 { @unfinished = copy @unfinished[used..] }
}

fn sound_of(player: Player, cue: Cue, bytes: [u8]) -> Sound {
  samples = List.filled_by(bytes.size / 2, i => {
    i16.wrap(bytes.le16(2 * i) else panic("each sample has two bytes"))
  })

  Sound { start: cue.note.start, gain: player.instrument.gain, samples }
}
