// Decides which of an instrument's players gets each of its phrases.

// The samples that a phrase occupies. It's held from `start` to `release`, and rings until `fade`.
pub data Span { start: Size, release: Size, fade: Size } where start < release <= fade

// Who plays a phrase, and the sample at which it stops sounding.
pub data Seat { player_index: Size, end: Size }

pub data Seating {
  seats: List<Seat>,  // One for each phrase.
  player_count: Size,
  // The evidence that fewer players wouldn't do: for each player, a phrase that sounds at `peak`.
  peak: Size,
  at_peak: List<Size>,
}

// Every allowed player is still holding a note when this phrase begins.
pub data Overbooked { phrase: Size }

// Takes the phrases in order of their starts, and adds a player only when none is silent. Once
// there are `max_copies`, it cuts off the ring that's closest to fading instead.
pub fn assign(spans: [Span], max_copies: Size) -> Seating {
  require spans.is_sorted_by(span => span.start)

  // No player sounds two phrases at once.
  claim if succeeds {
    result.seats.size == spans.size and takes_turns(spans, result.seats)
  }

  // Every phrase gets its written length, and loses its ring only once the limit is reached.
  claim if succeeds {
    every i, seat in result.seats {
      seat.player_index < result.player_count <= max_copies
        and spans[i].release <= seat.end <= spans[i].fade
        and (seat.end == spans[i].fade or result.player_count == max_copies)
    }
  }

  // At one moment, the score has as many different phrases sounding as there are players.
  claim if succeeds {
    result.at_peak.size == result.player_count and every player_index, i in result.at_peak {
      i < spans.size
        and result.seats[i].player_index == player_index
        and spans[i].start <= result.peak < result.seats[i].end
    }
  }

  claim if succeeds { sounding_at(spans, result.peak) >= result.player_count }

  // A ring is cut only at a moment when more phrases sound than there may be players.
  claim if succeeds {
    every i, seat in result.seats {
      seat.end == spans[i].fade or sounding_at(spans, seat.end) > max_copies
    }
  }

  // No ring that's closer to fading is left to go on at that moment.
  claim if succeeds { cuts_the_faintest(spans, result.seats) }

  // It refuses only at a moment when more notes are held than there may be players.
  claim if fails Overbooked { phrase } {
    phrase < spans.size and held_at(spans, spans[phrase].start) > max_copies
  }

  claim if max_copies >= spans.size { succeeds }

  var seats = List<Seat>(), peak: Size = 0, at_peak = List<Size>()
  var latest = List<Size>()  // The last phrase that each player was given.
  for next, span in spans {
    invariant seats.size == next and at_peak.size == latest.size <= min(max_copies, next)
    invariant every player_index, i in latest {
      i < next and seats[i].player_index == player_index and seats[i].end == spans[i].fade
    }

    invariant every i, seat in seats {
      seat.player_index < latest.size
        and spans[i].release <= seat.end <= spans[i].fade
        and (seat.end == spans[i].fade or latest.size == max_copies)
        and (i == latest[seat.player_index] or seat.end <= spans[latest[seat.player_index]].start)
    }

    invariant takes_turns(spans, seats)
    invariant every player_index, i in at_peak {
      i < next and seats[i].player_index == player_index and spans[i].start <= peak < seats[i].end
    }

    invariant latest.is_empty() or peak <= spans[next - 1].start
    invariant sounding_at(spans, peak) >= latest.size
    invariant every i, seat in seats {
      seat.end == spans[i].fade
        or (sounding_at(spans, seat.end) > max_copies and seat.end <= spans[next - 1].start)
    }

    invariant cuts_the_faintest(spans, seats)

    // If every player is busy, then their phrases and this one are all different.
    prove (latest + [next]).all_distinct(i => i)
    proof count_at_least(spans, latest + [next], each => each.start <= span.start < each.fade)
    proof count_at_least(spans, latest + [next], each => each.start <= span.start < each.release)

    is_full = latest.size == max_copies
    if quietest(spans, latest, span.start) is some(player_index)
        and (is_full or spans[latest[player_index]].fade <= span.start) {
      previous = latest[player_index]
      seats[previous].end = min(spans[previous].fade, span.start)
      seats.push(Seat { player_index, end: span.fade })
      latest[player_index] = next
      if span.start == peak { at_peak[player_index] = next }
    } else if is_full {
      fail Overbooked { phrase: next }
    } else {
      seats.push(Seat { player_index: latest.size, end: span.fade })
      latest.push(next)
      peak = span.start
      at_peak = latest
    }
  }

  Seating { seats, player_count: latest.size, peak, at_peak }
}

spec fn takes_turns(spans: [Span], seats: [Seat]) -> Bool {
  seats.size <= spans.size and every later in 0..seats.size {
    every earlier in 0..later {
      if seats[earlier].player_index == seats[later].player_index {
        seats[earlier].end <= spans[later].start
      }
    }
  }
}

// The number of phrases that would be sounding at a sample, if none were cut.
pub spec fn sounding_at(spans: [Span], at: Int) -> Int {
  spans.count(span => span.start <= at < span.fade)
}

// The number of phrases that are within their written length at a sample.
pub spec fn held_at(spans: [Span], at: Int) -> Int {
  spans.count(span => span.start <= at < span.release)
}

spec fn cuts_the_faintest(spans: [Span], seats: [Seat]) -> Bool {
  seats.size <= spans.size and every cut in 0..seats.size {
    every other in 0..seats.size {
      if spans[other].release <= seats[cut].end < seats[other].end
          and seats[cut].end < spans[cut].fade {
        spans[cut].fade <= spans[other].fade
      }
    }
  }
}

// Different phrases that pass a test each add one to its count.
pub proof fn count_at_least<T: Exact>(items: [T], picks: [Int], passes: fn(T) -> Bool) {
  require picks.all_distinct(i => i), every i in picks { 0 <= i < items.size }
  claim if every i in picks { passes(items[i]) } { items.count(passes) >= picks.size }

  indexes = range_list(0, items.size)
  passing = indexes.filter(i => passes(items[i]))
  if every i in picks { passes(items[i]) } {
    prove every i in picks { passing.has(i) } by { prove indexes[i] == i }
    pigeonhole(picks, i => i, passing)
  }
}

// Of the players that aren't holding a note at `now`, returns the one that falls silent first.
fn quietest(spans: [Span], latest: [Size], now: Size) -> Size? {
  proved require every i in latest { i < spans.size }
  claim match result {
    some(player_index) => player_index < latest.size
      and spans[latest[player_index]].release <= now
      and every i in latest {
        spans[i].release > now or spans[i].fade >= spans[latest[player_index]].fade
      }
    none => every i in latest { spans[i].release > now }
  }

  var best: Size? = none
  for player_index, i in latest {
    if spans[i].release > now { continue }
    if best is some(other) and spans[latest[other]].fade <= spans[i].fade { continue }
    best = player_index
  }

  best
}
