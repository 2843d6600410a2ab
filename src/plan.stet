// Turns a schedule into a list of notes for each player.
part proofs/plan

import ./ensemble { Instrument, Rate }
import ./excerpt { Excerpt }
import ./measures { Measures, Passage }
import ./notation { Pitch }
import ./schedule { Booking, Schedule, Section, booked_at, ring_samples }
import ./score { Note }

// A note as its player is asked for it. It sounds until `end`, which is before `fade` if its ring
// is cut off.
pub data Cue { note: Note, is_slid_into: Bool, slides_to: Pitch?, end: Size, fade: Size }
  where note.release <= end <= fade

// What the user knows as a copy of an instrument (`copy` is a keyword), and its notes in order.
// `instrument_index` is the instrument's place in the ensemble, and its players are numbered
// from 1.
pub type Player {
  pub readonly instrument: Instrument,
  pub readonly instrument_index: Size,
  pub readonly number: Int,
  pub readonly cues: List<Cue> = [],
}
  // It's never asked for a note while an earlier one is sounding.
  claim every later in 0..@cues.size {
    every earlier in 0..later { @cues[earlier].end <= @cues[later].note.start }
  }
  // Both ends of every slide are here, next to each other.
  claim has_whole_slides(@cues)

spec fn has_whole_slides(cues: [Cue]) -> Bool {
  cues.is_empty()
    or (not cues[0].is_slid_into
      and cues[cues.size - 1].slides_to is none
      and every i in 1..cues.size { leads_to(cues[i - 1], cues[i]) })
}

spec fn leads_to(cue: Cue, next: Cue) -> Bool {
  if next.is_slid_into {
    cue.slides_to == next.note.pitch and cue.note.release == next.note.start
  } else {
    cue.slides_to is none
  }
}

pub fn Player.name(self) -> Text { "{@instrument.name} {@number}" }

// Samples keep their numbers from the full piece. Phrases are cued whole, so some of their notes
// may lie outside the passage.
pub type Plan {
  pub readonly rate: Rate,
  pub readonly measures: Measures,
  pub readonly passage: Passage,
  pub readonly players: List<Player>,
}
  // Each cue knows when its ring would have faded, so `end < fade` finds every cut.
  claim every player in @players { knows_its_fades(player, @rate) }

pub fn make(whole: Schedule, chosen: Excerpt) -> Plan {
  // The phrases that an instrument's players are cued for are just those with a heard note. So each
  // of their notes is cued once, with its own samples, pitch and level, no phrase is split, and
  // each ring ends where it does in the full piece.
  claim every index, section in whole.sections {
    cues_each_once(players_of(result.players, index), sent_from(section, chosen))
  }

  // Each player runs its own instrument, and an instrument's players are numbered in order. They're
  // no more than it has in the full piece, or than the sent phrases that sound together at some
  // moment.
  claim every player in result.players {
    whole.sections.get(player.instrument_index)?.instrument == player.instrument
  }

  claim every index, section in whole.sections {
    players = players_of(result.players, index)
    is_numbered(players) and are_needed(players.size, section, chosen)
  }

  // No note runs off the end of the full track.
  claim every player in result.players {
    every cue in player.cues { cue.end <= whole.length }
  }

  claim result.rate == whole.rate
    and result.measures == whole.measures
    and result.passage == chosen.passage

  var players = List<Player>()
  for index, section in whole.sections {
    invariant every player in players {
      player.instrument_index < index and plays_in(player, whole)
    }

    // A later instrument's players don't disturb what holds of an earlier one's.
    invariant every done in 0..index {
      fills_section(players_of(players, done), whole.sections[done], chosen)
    }

    added = players_for(section.keeping(booking => chosen.has_heard_note(booking)), index)
    prove players_of(players + added, index) == added
    prove every done in 0..index {
      players_of(players + added, done) == players_of(players, done)
    }

    players.append(added)
  }

  Plan { rate: whole.rate, measures: whole.measures, passage: chosen.passage, players }
}

fn players_for(section: Section, instrument_index: Size) -> List<Player> {
  claim result.size == section.player_count and is_numbered(result)
  claim cues_each_once(result, section.bookings)
  claim every player in result {
    player.instrument_index == instrument_index and plays_from(player, section)
  }

  var players = List.filled_by(section.player_count, player_index => {
    Player { instrument: section.instrument, instrument_index, number: player_index + 1 }
  })

  for next, booking in section.bookings {
    // Each turn adds one phrase to one player, which the lemma below carries this across.
    invariant cues_each_once(players, section.bookings[..next])
    invariant every player in players {
      player.instrument_index == instrument_index and plays_from(player, section)
    }

    invariant every i in next..section.bookings.size {
      every cue in players[section.player_indexes[i]].cues {
        cue.end <= section.bookings[i].phrase.start()
      }
    }

    player_index = section.player_indexes[next]
    spec before = players
    players[player_index].add(booking)
    proof one_player_gains_a_phrase(
      before,
      player_index,
      players[player_index],
      section.bookings,
      next,
    )
  }

  players
}

fn Player.add(edit self, booking: Booking) {
  proved require every cue in @cues { cue.end <= booking.phrase.start() }
  claim every cue in @cues { cue.end <= booking.end }
  claim every cue in @cues { (old @cues).has(cue) or ends_as_booked(cue, booking) }
  claim phrases_in(@cues) == phrases_in(old @cues) + [as_played(booking)]

  cues = cues_of(booking)
  proof adds_one_phrase(@cues, cues, booking.phrase.notes)
  @cues.append(cues)
}

// Only a phrase's last note rings. Each of the others ends where the next begins.
fn cues_of(booking: Booking) -> List<Cue> {
  notes = booking.phrase.notes
  List.filled_by(notes.size, index => {
    note = notes[index]
    is_slid_into = index > 0
    if notes.get(index + 1) is some(next) {
      Cue { note, is_slid_into, slides_to: next.pitch, end: note.release, fade: note.release }
    } else {
      Cue { note, is_slid_into, slides_to: none, end: booking.end, fade: booking.fade }
    }
  })
}

// One warning for each ring that's cut off.
pub fn Plan.warnings(self) -> List<Text> {
  claim result.size == @players.sum(player => player.cues.count(cue => cue.end < cue.fade))
  claim every player in @players {
    every cue in player.cues {
      cue.end == cue.fade or result.has(@describe_cut(player, cue))
    }
  }

  @players.flat_map(player => {
    player.cues.filter(cue => cue.end < cue.fade).map(cue => @describe_cut(player, cue))
  })
}

fn Plan.describe_cut(self, player: Player, cue: Cue) -> Text {
  pitch = notation.pitch_name(cue.note.pitch)
  milliseconds = (F64(cue.fade - cue.end) * 1000.0 / F64(@rate)).ceil()
  "measure {@measures.number_at(cue.end)}: {player.name()} cuts off the ringing {pitch} "
    + "from measure {@measures.number_at(cue.note.start)}, {milliseconds} ms early"
}

// Lists each player's notes, with the samples at which they start, are released and end.
pub fn Plan.listing(self) -> Text {
  var text = ""
  for player in @players {
    text += "{player.name()}: {player.cues.size.with_noun("note", "notes")}\n"
    for cue in player.cues {
      note = cue.note
      slide = if cue.is_slid_into { "~ " } else { "" }
      text += "  measure {@measures.number_at(note.start)}: "
      text += "{slide}{notation.pitch_name(note.pitch)} {note.start}..{note.release}"
      if cue.end < cue.fade {
        text += ", cut off at {cue.end}"
      } else if cue.end > note.release {
        text += ", rings until {cue.end}"
      }

      text += "\n"
    }
  }

  text
}

// The rest of this file defines the terms that the claims above use.

spec fn players_of(players: [Player], instrument_index: Int) -> [Player] {
  players.filter(player => player.instrument_index == instrument_index)
}

spec fn sent_from(section: Section, chosen: Excerpt) -> [Booking] {
  section.bookings.filter(booking => {
    chosen.parts.has(booking.phrase.part)
      and chosen.passage.overlaps(booking.phrase.start(), booking.end)
  })
}

spec fn are_needed(player_count: Int, section: Section, chosen: Excerpt) -> Bool {
  player_count <= section.player_count
    and any at: Size { booked_at(sent_from(section, chosen), at) >= player_count }
}

spec fn is_numbered(players: [Player]) -> Bool {
  every index, player in players { player.number == index + 1 }
}

spec data Played { notes: List<Note>, end: Int, fade: Int }

spec fn as_played(booking: Booking) -> Played {
  Played { notes: booking.phrase.notes, end: booking.end, fade: booking.fade }
}

spec fn cues_each_once(players: [Player], bookings: [Booking]) -> Bool {
  is_permutation(
    players.flat_map(player => phrases_in(player.cues)),
    bookings.map(booking => as_played(booking)),
  )
}

// Reads a player's cues back into phrases. Each note that isn't slid into begins a new one.
spec fn phrases_in(cues: [Cue]) -> List<Played> {
  cue = cues.last() else return []
  earlier = phrases_in(cues[..cues.size - 1])
  if cue.is_slid_into and earlier.last() is some(open) {
    earlier[..earlier.size - 1] + [ending_with(cue, open.notes + [cue.note])]
  } else {
    earlier + [ending_with(cue, [cue.note])]
  }
}

spec fn ending_with(last: Cue, notes: [Note]) -> Played {
  Played { notes, end: last.end, fade: last.fade }
}

spec fn knows_its_fades(player: Player, rate: Int) -> Bool {
  every cue in player.cues {
    cue.fade - cue.note.release
      == if cue.slides_to is none { ring_samples(player.instrument.ring, rate) } else { 0 }
  }
}
