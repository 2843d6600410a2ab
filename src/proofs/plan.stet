// Lemmas for the plan's claims.
part of plan

proof fn adds_one_phrase(cues: [Cue], more: [Cue], notes: [Note]) {
  require more.size == notes.size > 0
  require every i, cue in more { cue.note == notes[i] and cue.is_slid_into == (i > 0) }
  claim phrases_in(cues + more) == phrases_in(cues) + [ending_with(more[more.size - 1], notes)]

  if more.size > 1 {
    adds_one_phrase(cues, more[..more.size - 1], notes[..notes.size - 1])
  }
}

proof fn one_player_gains_a_phrase(
  players: [Player],
  player_index: Int,
  after: Player,
  bookings: [Booking],
  next: Int,
) {
  require 0 <= player_index < players.size and 0 <= next < bookings.size
  require cues_each_once(players, bookings[..next])
  require phrases_in(after.cues)
    == phrases_in(players[player_index].cues) + [as_played(bookings[next])]
  claim cues_each_once(players.with_item_at(player_index, after), bookings[..next + 1])

  left = players[..player_index].flat_map(player => phrases_in(player.cues))
  right = players[player_index + 1..].flat_map(player => phrases_in(player.cues))
  prove players == players[..player_index] + [players[player_index]] + players[player_index + 1..]
  prove players.flat_map(player => phrases_in(player.cues))
    == left + phrases_in(players[player_index].cues) + right
  prove players.with_item_at(player_index, after)
    == players[..player_index] + [after] + players[player_index + 1..]
  prove players.with_item_at(player_index, after).flat_map(player => phrases_in(player.cues))
    == left + phrases_in(after.cues) + right
  prove bookings[..next + 1].map(each => as_played(each))
    == bookings[..next].map(each => as_played(each)) + [as_played(bookings[next])]
}

spec fn ends_as_booked(cue: Cue, booking: Booking) -> Bool {
  if cue.slides_to is none {
    cue.note.release == booking.phrase.release()
      and cue.end == booking.end
      and cue.fade == booking.fade
  } else {
    cue.end == cue.fade == cue.note.release and cue.end <= booking.end
  }
}

spec fn plays_from(player: Player, section: Section) -> Bool {
  player.instrument == section.instrument and every cue in player.cues {
    any booking in section.bookings { ends_as_booked(cue, booking) }
  }
}

// All that `make` claims of one player.
spec fn plays_in(player: Player, whole: Schedule) -> Bool {
  whole.sections.get(player.instrument_index)?.instrument == player.instrument
    and knows_its_fades(player, whole.rate)
    and every cue in player.cues { cue.end <= whole.length }
}

// All that it claims of an instrument's players together.
spec fn fills_section(players: [Player], section: Section, chosen: Excerpt) -> Bool {
  cues_each_once(players, sent_from(section, chosen))
    and is_numbered(players)
    and are_needed(players.size, section, chosen)
}
