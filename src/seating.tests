fn span(start: Size, release: Size, fade: Size) -> Span { Span { start, release, fade } }

fn players_and_ends(spans: [Span], max_copies: Size) -> List<(Size, Size)> {
  assign(spans, max_copies).seats.map(seat => (seat.player_index, seat.end))
}

test "an instrument with no phrases needs no copies" { expect assign([], 4).player_count == 0 }

test "a copy is free on the very sample at which its note has faded" {
  expect players_and_ends([span(0, 2, 5), span(5, 6, 9)], 9) == [(0, 5), (0, 9)]
  expect players_and_ends([span(0, 2, 5), span(4, 6, 9)], 9) == [(0, 5), (1, 9)]
}

test "at the limit, the ring that's closest to fading is cut" {
  spans = [span(0, 3, 13), span(1, 2, 12), span(4, 5, 15)]
  expect players_and_ends(spans, 2) == [(0, 13), (1, 4), (1, 15)]
}

test "a held note is never cut" {
  expect assign([span(0, 3, 3), span(2, 4, 4)], 1) fails Overbooked { phrase: 1 }
}

type Few = Int where 0 <= it <= 5

test "matches a count of what sounds at each moment" (steps: List<(Few, Few, Few)>, limit: Few) {
  var spans = List<Span>(), now = 0
  for (gap, held, ring) in steps {
    now += gap
    spans.push(span(now, now + held + 1, now + held + 1 + ring))
  }

  moments = spans.map(each => each.start)
  most_held = moments.map(at => spans.count(s => s.start <= at < s.release)).max() else 0
  most_sounding = moments.map(at => spans.count(s => s.start <= at < s.fade)).max() else 0
  if most_held > limit {
    expect assign(spans, limit) fails Overbooked { .. }
    return
  }

  seating = assign(spans, limit)
  expect seating.player_count == min(most_sounding, limit)
  nothing_cut = seating.seats.map(seat => seat.end) == spans.map(s => s.fade)
  expect nothing_cut == (most_sounding <= limit)
}
