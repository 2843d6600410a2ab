// Turns a score into a list of notes for each running copy of each instrument.
part proofs/plan

import ./ensemble { Ensemble, Instrument, Rate }
import ./fraction { Fraction }
import ./measures { Measures }
import ./notation { Pitch }
import ./score { Note, Phrase, Score }
import ./seating { Span }

// A note as its player is asked for it. It sounds until `end`, which is before `fade` if its ring
// is cut off.
pub data Cue { note: Note, is_slid_into: Bool, slides_to: Pitch?, end: Size, fade: Size }
  where note.release <= end <= fade

// One copy of an instrument, and its notes in order. `section` is the instrument's place in the
// ensemble, and its copies are numbered from 1.
pub type Player {
  pub readonly instrument: Instrument,
  pub readonly section: Size,
  pub readonly number: Int,
  pub readonly cues: List<Cue> = [],
}
  // It's never asked for a note while an earlier one is sounding.
  claim every later in 0..@cues.size {
    every earlier in 0..later { @cues[earlier].end <= @cues[later].note.start }
  }
  // Both ends of every slide are here, next to each other.
  claim has_whole_slides(@cues)

spec fn has_whole_slides(cues: [Cue]) -> Bool {
  cues.is_empty()
    or (not cues[0].is_slid_into
      and cues[cues.size - 1].slides_to is none
      and every i in 1..cues.size { leads_to(cues[i - 1], cues[i]) })
}

spec fn leads_to(cue: Cue, next: Cue) -> Bool {
  if next.is_slid_into {
    cue.slides_to == next.note.pitch and cue.note.release == next.note.start
  } else {
    cue.slides_to is none
  }
}

pub fn Player.name(self) -> Text { "{@instrument.name} {@number}" }

// `length` is the track's size in samples, including any ring after the last bar line.
pub type Plan {
  pub readonly rate: Rate,
  pub readonly measures: Measures,
  pub readonly length: Size,
  pub readonly players: List<Player>,
}
  // No note runs off the end of the track.
  claim every player in @players {
    every cue in player.cues { cue.end <= @length }
  }
  // Each cue knows when its ring would have faded, so `end < fade` finds every cut.
  claim every player in @players { knows_its_fades(player, @rate) }

pub data Unplayable { message: Text }

pub fn make(piece: Score, orchestra: Ensemble) -> Plan {
  require every phrase in piece.phrases { phrase.instrument < orchestra.instruments.size }

  // The phrases that an instrument's copies are cued for are just those that the score gives it. So
  // every note is cued once, with its own samples, pitch and level, and no phrase is split.
  claim if succeeds {
    every section in 0..orchestra.instruments.size {
      cues_each_once(copies_in(result.players, section), scored_for(piece, section))
    }
  }

  // Each copy runs its own instrument. An instrument's copies are numbered in order, keep to its
  // limit, and are no more than the phrases that sound together at some moment.
  claim if succeeds {
    every player in result.players {
      orchestra.instruments.get(player.section) == player.instrument
    }
  }

  claim if succeeds {
    every section in 0..orchestra.instruments.size {
      copies = copies_in(result.players, section)
      is_numbered(copies) and demand_on(piece, orchestra, section).needs(copies.size)
    }
  }

  // A ring is cut only at a moment when more phrases sound than there may be copies.
  claim if succeeds {
    every player in result.players {
      demand_on(piece, orchestra, player.section).forces_the_cuts_in(player.cues)
    }
  }

  // A score is refused only if some instrument can't play it.
  claim if fails {
    any section in 0..orchestra.instruments.size {
      demand_on(piece, orchestra, section).is_unplayable()
    }
  }

  claim if succeeds {
    result.rate == orchestra.rate
      and result.measures == piece.measures
      and result.length >= piece.length
  }

  var players = List<Player>()
  for section in 0..orchestra.instruments.size {
    invariant every player in players {
      player.section < section and plays_in_section(player, piece, orchestra)
    }

    // A later instrument's copies don't disturb what holds of an earlier one's.
    invariant every done in 0..section {
      fills_section(copies_in(players, done), piece, orchestra, done)
    }

    copies = players_for(piece, orchestra, section)
    prove copies_in(players + copies, section) == copies
    prove every done in 0..section {
      copies_in(players + copies, done) == copies_in(players, done)
    }

    players.append(copies)
  }

  length = track_length(piece.length, players)
  Plan { rate: orchestra.rate, measures: piece.measures, length, players }
}

fn track_length(last_bar_line: Size, players: [Player]) -> Size {
  claim result >= last_bar_line
  claim every player in players {
    every cue in player.cues { cue.end <= result }
  }

  claim result == last_bar_line or any player in players { player.cues.last()?.end == result }

  var length = last_bar_line
  for player in players {
    if player.cues.last() is some(cue) { length = max(length, cue.end) }
  }

  length
}

fn players_for(piece: Score, orchestra: Ensemble, section: Size) -> List<Player> {
  proved require section < orchestra.instruments.size
  claim if fails { demand_on(piece, orchestra, section).is_unplayable() }
  claim if succeeds { fills_section(result, piece, orchestra, section) }
  claim if succeeds {
    every player in result {
      player.section == section and plays_in_section(player, piece, orchestra)
    }
  }

  spec demand = demand_on(piece, orchestra, section)
  instrument = orchestra.instruments[section]
  var phrases = piece.phrases.filter(phrase => phrase.instrument == section)
  phrases.sort_by(phrase => phrase.start())
  prove every phrase in phrases {
    0 <= phrase.release() + demand.ring <= Size.largest() or demand.is_unplayable()
  }

  spans = phrases.map(phrase => {
    span_of(phrase, instrument.ring, orchestra.rate)
      else fail Unplayable { message: "{instrument.name} rings for too many samples to count" }
  })

  prove every at: Int { counts_alike(spans, demand, at) } by {
    spans_count_as_phrases(spans, phrases, demand, at)
  }

  seated = seating.assign(spans, instrument.max_copies) catch overbooked {
    prove demand.phrases.has(phrases[overbooked.phrase])
    prove demand.held_at(phrases[overbooked.phrase].start()) > demand.max_copies
    measure = piece.measures.number_at(spans[overbooked.phrase].start)
    fail Unplayable {
      message: "measure {measure}: {instrument.name} holds more notes at once than "
        + "`copies {instrument.max_copies}` allows",
    }
  }

  var players =
    List.filled_by(seated.copies, chair => Player { instrument, section, number: chair + 1 })
  for index, seat in seated.seats {
    invariant players.size == seated.copies and is_numbered(players)
    invariant cues_each_once(players, phrases[..index])
    invariant every player in players {
      player.section == section and plays_in_section(player, piece, orchestra)
    }

    invariant every i in index..spans.size {
      every cue in players[seated.seats[i].chair].cues { cue.end <= spans[i].start }
    }

    prove spans[index].fade == phrases[index].release() + demand.ring
    prove seat.end == spans[index].fade or demand.sounding_at(seat.end) > demand.max_copies
    spec before = players
    players[seat.chair].add(phrases[index], seat.end, spans[index].fade)
    prove knows_its_fades(players[seat.chair], orchestra.rate)
    prove demand.forces_the_cuts_in(players[seat.chair].cues)
    proof one_copy_gains_a_phrase(before, seat.chair, players[seat.chair], phrases, index)
  }

  proof permutation_map(phrases, scored_for(piece, section), phrase => phrase.notes)
  players
}

fn span_of(phrase: Phrase, ring: Fraction, rate: Rate) -> Span? {
  claim match result {
    some(span) => span.start == phrase.start()
      and span.release == phrase.release()
      and span.fade == span.release + ring_samples(ring, rate)
    none => not (0 <= phrase.release() + ring_samples(ring, rate) <= Size.largest())
  }

  tail = try ring.times_rounded_up(rate)
  fade = try Size.of(phrase.release() + tail)
  Span { start: phrase.start(), release: phrase.release(), fade }
}

fn Player.add(edit self, phrase: Phrase, end: Size, fade: Size) {
  proved require every cue in @cues { cue.end <= phrase.start() }
  claim every cue in @cues { cue.end <= end }

  claim every cue in @cues {
    (old @cues).has(cue)
      or if cue.slides_to is none {
        cue.note.release == phrase.release() and cue.end == end and cue.fade == fade
      } else {
        cue.end == cue.fade == cue.note.release
      }
  }

  claim phrases_in(@cues) == phrases_in(old @cues) + [phrase.notes]

  cues = cues_of(phrase, end, fade)
  proof adds_one_phrase(@cues, cues, phrase.notes)
  @cues.append(cues)
}

// Only a phrase's last note rings. Each of the others ends where the next begins.
fn cues_of(phrase: Phrase, end: Size, fade: Size) -> List<Cue> {
  List.filled_by(phrase.notes.size, index => {
    note = phrase.notes[index]
    is_slid_into = index > 0
    if phrase.notes.get(index + 1) is some(next) {
      Cue { note, is_slid_into, slides_to: next.pitch, end: note.release, fade: note.release }
    } else {
      Cue { note, is_slid_into, slides_to: none, end, fade }
    }
  })
}

// One warning for each ring that's cut off.
pub fn Plan.warnings(self) -> List<Text> {
  claim result.size == @players.sum(player => player.cues.count(cue => cue.end < cue.fade))
  claim every player in @players {
    every cue in player.cues {
      cue.end == cue.fade or result.has(@describe_cut(player, cue))
    }
  }

  @players.flat_map(player => {
    player.cues.filter(cue => cue.end < cue.fade).map(cue => @describe_cut(player, cue))
  })
}

fn Plan.describe_cut(self, player: Player, cue: Cue) -> Text {
  pitch = notation.pitch_name(cue.note.pitch)
  milliseconds = (F64(cue.fade - cue.end) * 1000.0 / F64(@rate)).ceil()
  "measure {@measures.number_at(cue.end)}: {player.name()} cuts off the ringing {pitch} "
    + "from measure {@measures.number_at(cue.note.start)}, {milliseconds} ms early"
}

// Lists each player's notes, with the samples at which they start, are released and end.
pub fn Plan.listing(self) -> Text {
  var text = ""
  for player in @players {
    text += "{player.name()}: {player.cues.size.with_noun("note", "notes")}\n"
    for cue in player.cues {
      note = cue.note
      slide = if cue.is_slid_into { "~ " } else { "" }
      text += "  measure {@measures.number_at(note.start)}: "
      text += "{slide}{notation.pitch_name(note.pitch)} {note.start}..{note.release}"
      if cue.end < cue.fade {
        text += ", cut off at {cue.end}"
      } else if cue.end > note.release {
        text += ", rings until {cue.end}"
      }

      text += "\n"
    }
  }

  text
}

// The rest of this file defines the terms that the claims above use.

spec fn copies_in(players: [Player], section: Int) -> [Player] {
  players.filter(player => player.section == section)
}

spec fn scored_for(piece: Score, section: Int) -> [Phrase] {
  piece.phrases.filter(phrase => phrase.instrument == section)
}

spec fn is_numbered(copies: [Player]) -> Bool {
  every index, player in copies { player.number == index + 1 }
}

spec fn cues_each_once(copies: [Player], phrases: [Phrase]) -> Bool {
  is_permutation(
    copies.flat_map(player => phrases_in(player.cues)),
    phrases.map(phrase => phrase.notes),
  )
}

// Reads a copy's cues back into phrases. Each note that isn't slid into begins a new one.
spec fn phrases_in(cues: [Cue]) -> List<List<Note>> {
  cue = cues.last() else return []
  earlier = phrases_in(cues[..cues.size - 1])
  if cue.is_slid_into and earlier.last() is some(open) {
    earlier[..earlier.size - 1] + [open + [cue.note]]
  } else {
    earlier + [[cue.note]]
  }
}

// A ring that ends partway through a sample gets all of it.
spec fn ring_samples(ring: Fraction, rate: Int) -> Int { ring.ceiling_of(rate) }

spec fn knows_its_fades(player: Player, rate: Int) -> Bool {
  every cue in player.cues {
    cue.fade - cue.note.release
      == if cue.slides_to is none { ring_samples(player.instrument.ring, rate) } else { 0 }
  }
}

// What a score asks of one instrument. `ring` is in samples.
spec data Demand { phrases: List<Phrase>, ring: Int, max_copies: Int }

spec fn demand_on(piece: Score, orchestra: Ensemble, section: Int) -> Demand {
  require 0 <= section < orchestra.instruments.size

  instrument = orchestra.instruments[section]
  ring = ring_samples(instrument.ring, orchestra.rate)
  Demand { phrases: scored_for(piece, section), ring, max_copies: instrument.max_copies }
}

spec fn Demand.sounding_at(self, at: Int) -> Int {
  @phrases.count(phrase => phrase.start() <= at < phrase.release() + @ring)
}

spec fn Demand.held_at(self, at: Int) -> Int {
  @phrases.count(phrase => phrase.start() <= at < phrase.release())
}

spec fn Demand.needs(self, copies: Int) -> Bool {
  copies <= @max_copies and any at: Size { @sounding_at(at) >= copies }
}

spec fn Demand.forces_the_cuts_in(self, cues: [Cue]) -> Bool {
  every cue in cues { cue.end == cue.fade or @sounding_at(cue.end) > @max_copies }
}

// It holds more written notes at once than it may have copies, or a ring can't be counted.
spec fn Demand.is_unplayable(self) -> Bool {
  any phrase in @phrases {
    @held_at(phrase.start()) > @max_copies or not (0 <= phrase.release() + @ring <= Size.largest())
  }
}
