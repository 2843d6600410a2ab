// Turns a score into a list of notes for each running copy of each instrument.
import ./ensemble { Ensemble, Instrument, Rate }
import ./measures { Measures }
import ./notation { Pitch }
import ./score { Note, Phrase, Score }
import ./seating { Span }

// A note as its player is asked for it. It sounds until `end`, which is before `fade` if its ring
// is cut off.
pub data Cue { note: Note, is_slid_into: Bool, slides_to: Pitch?, end: Size, fade: Size }
  where note.release <= end <= fade

// One copy of an instrument, and its notes in order. Copies are numbered from 1.
pub data Player { instrument: Instrument, number: Int, cues: List<Cue> = [] }

pub fn Player.name(self) -> Text { "{@instrument.name} {@number}" }

// `length` is the track's size in samples, including any ring after the last bar line.
pub data Plan { rate: Rate, measures: Measures, length: Size, players: List<Player> = [] }

pub data Unplayable { message: Text }

pub fn make(piece: Score, orchestra: Ensemble) -> Plan {
  var plan = Plan { rate: orchestra.rate, measures: piece.measures, length: piece.length }
  for index, instrument in orchestra.instruments {
    var phrases = piece.phrases.filter(phrase => phrase.instrument == index)
    phrases.sort_by(phrase => phrase.start())
    plan.add_section(instrument, phrases)
  }

  plan
}

fn Plan.add_section(edit self, instrument: Instrument, phrases: [Phrase]) {
  spans = phrases.map(phrase => {
    span_of(phrase, instrument.ring, @rate)
      else fail Unplayable { message: "{instrument.name} rings for too many samples to count" }
  })

  seated = seating.assign(spans, instrument.max_copies) catch overbooked {
    measure = @measures.number_at(spans[overbooked.phrase].start)
    fail Unplayable {
      message: "measure {measure}: {instrument.name} holds more notes at once than "
        + "`copies {instrument.max_copies}` allows",
    }
  }

  var section = List.filled_by(seated.copies, chair => Player { instrument, number: chair + 1 })
  for index, seat in seated.seats {
    section[seat.chair].cues.append(cues_of(phrases[index], seat.end, spans[index].fade))
    @length = max(@length, seat.end)
  }

  @players.append(section)
}

fn span_of(phrase: Phrase, ring: Duration, rate: Rate) -> Span? {
  tail = try ring.micros().mul_div(rate, 1_000_000, :ceiling)
  fade = try Size.of(try tail.checked_add(phrase.release()))
  Span { start: phrase.start(), release: phrase.release(), fade }
}

// Only a phrase's last note rings. Each of the others ends where the next begins.
fn cues_of(phrase: Phrase, end: Size, fade: Size) -> List<Cue> {
  List.filled_by(phrase.notes.size, index => {
    note = phrase.notes[index]
    is_slid_into = index > 0
    if phrase.notes.get(index + 1) is some(next) {
      Cue { note, is_slid_into, slides_to: next.pitch, end: note.release, fade: note.release }
    } else {
      Cue { note, is_slid_into, slides_to: none, end, fade }
    }
  })
}

// One warning for each ring that's cut off.
pub fn Plan.warnings(self) -> List<Text> {
  @players.flat_map(player => {
    player.cues.filter(cue => cue.end < cue.fade).map(cue => @describe_cut(player, cue))
  })
}

fn Plan.describe_cut(self, player: Player, cue: Cue) -> Text {
  pitch = notation.pitch_name(cue.note.pitch)
  milliseconds = (F64(cue.fade - cue.end) * 1000.0 / F64(@rate)).ceil()
  "measure {@measures.number_at(cue.end)}: {player.name()} cuts off the ringing {pitch} "
    + "from measure {@measures.number_at(cue.note.start)}, {milliseconds} ms early"
}

// Lists each player's notes, with the samples at which they start, are released and end.
pub fn Plan.listing(self) -> Text {
  var text = ""
  for player in @players {
    text += "{player.name()}: {player.cues.size.with_noun("note", "notes")}\n"
    for cue in player.cues {
      note = cue.note
      slide = if cue.is_slid_into { "~ " } else { "" }
      text += "  measure {@measures.number_at(note.start)}: "
      text += "{slide}{notation.pitch_name(note.pitch)} {note.start}..{note.release}"
      if cue.end < cue.fade {
        text += ", cut off at {cue.end}"
      } else if cue.end > note.release {
        text += ", rings until {cue.end}"
      }

      text += "\n"
    }
  }

  text
}
