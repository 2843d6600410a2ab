// Lemmas for the schedule's claims.
part of schedule

spec fn counts_alike(spans: [Span], demand: Demand, at: Int) -> Bool {
  seating.sounding_at(spans, at) == demand.sounding_at(at)
    and seating.held_at(spans, at) == demand.held_at(at)
}

proof fn spans_count_as_phrases(spans: [Span], sorted: [Phrase], demand: Demand, at: Int) {
  require is_permutation(sorted, demand.phrases) and spans.size == sorted.size
  require every i, span in spans {
    span.start == sorted[i].start()
      and span.release == sorted[i].release()
      and span.fade == span.release + demand.ring
  }

  claim counts_alike(spans, demand, at)

  prove counts_alike(spans, Demand { ..demand, phrases: sorted }, at)
}

proof fn every_player_is_needed(bookings: [Booking], seated: seating.Seating) {
  require seated.seats.size == bookings.size and seated.at_peak.size == seated.player_count
  require every player_index, i in seated.at_peak {
    i < bookings.size
      and seated.seats[i].player_index == player_index
      and bookings[i].phrase.start() <= seated.peak < bookings[i].end
  }

  claim booked_at(bookings, seated.peak) >= seated.player_count
  claim any at: Size { booked_at(bookings, at) >= seated.player_count }

  seating.count_at_least(
    bookings,
    seated.at_peak,
    each => each.phrase.start() <= seated.peak < each.end,
  )
}

// The phrases that sound at one moment are all on different players.
proof fn no_more_sound_than_players(section: Section, at: Int) {
  claim booked_at(section.bookings, at) <= section.player_count

  bookings = section.bookings
  sounding =
    range_list(0, bookings.size).filter(i => bookings[i].phrase.start() <= at < bookings[i].end)
  pigeonhole_in_range(sounding, i => section.player_indexes.get(i) else -1, 0, section.player_count)
}
