// Seats the phrases of the full piece, which settles where each ring ends.
part proofs/schedule

import ./ensemble { Ensemble, Instrument, Rate }
import ./fraction { Fraction }
import ./measures { Measures }
import ./score { Phrase, Score }
import ./seating { Span }

// A phrase that sounds until `end`, which is before `fade` if its ring is cut off.
pub data Booking { phrase: Phrase, end: Size, fade: Size } where phrase.release() <= end <= fade

// One instrument's phrases, in order of their starts. `player_indexes` says who plays each.
pub type Section {
  pub readonly instrument: Instrument,
  pub readonly bookings: List<Booking>,
  pub readonly player_indexes: List<Size>,
  pub readonly player_count: Size,
}
  claim @player_indexes.size == @bookings.size
    and every player_index in @player_indexes { player_index < @player_count }
  // No player sounds two phrases at once.
  claim every later in 0..@bookings.size {
    every earlier in 0..later {
      @player_indexes[earlier] != @player_indexes[later]
        or @bookings[earlier].end <= @bookings[later].phrase.start()
    }
  }
  // Fewer players wouldn't do, even with the rings cut as they are.
  claim any at: Size { booked_at(@bookings, at) >= @player_count }

// The same section with only some of its phrases, on as few players as those need.
pub fn Section.keeping(self, is_kept: fn(Booking) -> Bool) -> Section {
  claim result.bookings == @bookings.filter(is_kept)
  claim result.instrument == @instrument and result.player_count <= @player_count
  claim if @bookings.all(is_kept) { result == self }

  // Seating them afresh could swap two players, where a chord cuts a ring.
  if @bookings.all(is_kept) { return self }

  // The cuts are settled already, so there's no limit to keep to.
  bookings = @bookings.filter(is_kept)
  spans =
    bookings.map(each => Span { start: each.phrase.start(), release: each.end, fade: each.end })
  seated = seating.assign(spans, Size.largest()) catch _ { panic("only a limit can be overbooked") }
  proof no_more_sound_than_players(self, seated.peak)
  prove booked_at(bookings, seated.peak) <= booked_at(@bookings, seated.peak)

  player_indexes = seated.seats.map(seat => seat.player_index)
  Section { instrument: @instrument, bookings, player_indexes, player_count: seated.player_count }
}

// `length` is the full track's size in samples, including any ring after the last bar line.
pub type Schedule {
  pub readonly rate: Rate,
  pub readonly labels: List<Text>,
  pub readonly measures: Measures,
  pub readonly length: Size,
  pub readonly sections: List<Section>,  // In the ensemble's order.
}
  // No phrase runs off the end of the track.
  claim every section in @sections {
    every booking in section.bookings { booking.end <= @length }
  }
  claim every section in @sections { section.knows_its_fades(@rate) }

pub data Unplayable { message: Text }

pub fn make(piece: Score, orchestra: Ensemble) -> Schedule {
  require every phrase in piece.phrases { phrase.instrument_index < orchestra.instruments.size }

  // Each instrument has a section, which does what the score asks of it.
  claim if succeeds {
    result.sections.size == orchestra.instruments.size and every index, section in result.sections {
      section.instrument == orchestra.instruments[index]
        and demand_on(piece, orchestra, index).is_met_by(section)
    }
  }

  // A score is refused only if some instrument can't play it.
  claim if fails {
    any index in 0..orchestra.instruments.size {
      demand_on(piece, orchestra, index).is_unplayable()
    }
  }

  claim if succeeds {
    result.rate == orchestra.rate
      and result.labels == piece.labels
      and result.measures == piece.measures
      and result.length >= piece.length
  }

  var sections = List<Section>()
  for index in 0..orchestra.instruments.size { sections.push(book(piece, orchestra, index)) }

  length = track_length(piece.length, sections)
  Schedule {
    rate: orchestra.rate,
    labels: piece.labels,
    measures: piece.measures,
    length,
    sections,
  }
}

fn track_length(last_bar_line: Size, sections: [Section]) -> Size {
  claim result >= last_bar_line
  claim every section in sections {
    every booking in section.bookings { booking.end <= result }
  }

  claim result == last_bar_line or any section in sections {
    any booking in section.bookings { booking.end == result }
  }

  var length = last_bar_line
  for section in sections {
    for booking in section.bookings { length = max(length, booking.end) }
  }

  length
}

fn book(piece: Score, orchestra: Ensemble, instrument_index: Size) -> Section {
  proved require instrument_index < orchestra.instruments.size
  claim if fails {
    demand_on(piece, orchestra, instrument_index).is_unplayable()
  }

  claim if succeeds {
    demand_on(piece, orchestra, instrument_index).is_met_by(result)
  }

  claim if succeeds {
    result.instrument == orchestra.instruments[instrument_index]
      and result.knows_its_fades(orchestra.rate)
  }

  spec demand = demand_on(piece, orchestra, instrument_index)
  instrument = orchestra.instruments[instrument_index]
  var phrases = piece.phrases.filter(phrase => phrase.instrument_index == instrument_index)
  phrases.sort_by(phrase => phrase.start())

  spans = phrases.map(phrase => {
    span_of(phrase, instrument.ring, orchestra.rate)
      else fail Unplayable { message: "{instrument.name} rings for too many samples to count" }
  })

  prove every at: Int { counts_alike(spans, demand, at) } by {
    spans_count_as_phrases(spans, phrases, demand, at)
  }

  seated = seating.assign(spans, instrument.max_copies) catch overbooked {
    prove demand.held_at(phrases[overbooked.phrase].start()) > demand.max_copies
    measure = piece.measures.number_at(spans[overbooked.phrase].start)
    fail Unplayable {
      message: "measure {measure}: {instrument.name} holds more notes at once than "
        + "`copies {instrument.max_copies}` allows",
    }
  }

  bookings = List.filled_by(phrases.size, i => {
    Booking { phrase: phrases[i], end: seated.seats[i].end, fade: spans[i].fade }
  })

  prove bookings.map(booking => booking.phrase) == phrases
  proof every_player_is_needed(bookings, seated)
  prove demand.forces_the_cuts_in(bookings)

  player_indexes = seated.seats.map(seat => seat.player_index)
  Section { instrument, bookings, player_indexes, player_count: seated.player_count }
}

fn span_of(phrase: Phrase, ring: Fraction, rate: Rate) -> Span? {
  claim match result {
    some(span) => span.start == phrase.start()
      and span.release == phrase.release()
      and span.fade == span.release + ring_samples(ring, rate)
    none => not (0 <= phrase.release() + ring_samples(ring, rate) <= Size.largest())
  }

  tail = try ring.times_rounded_up(rate)
  fade = try Size.of(phrase.release() + tail)
  Span { start: phrase.start(), release: phrase.release(), fade }
}

// The rest of this file defines the terms that the claims above use.

pub spec fn booked_at(bookings: [Booking], at: Int) -> Int {
  bookings.count(booking => booking.phrase.start() <= at < booking.end)
}

spec fn scored_for(piece: Score, instrument_index: Int) -> [Phrase] {
  piece.phrases.filter(phrase => phrase.instrument_index == instrument_index)
}

// A ring that ends partway through a sample gets all of it.
pub spec fn ring_samples(ring: Fraction, rate: Int) -> Int { ring.ceiling_of(rate) }

pub spec fn Section.knows_its_fades(self, rate: Int) -> Bool {
  every booking in @bookings {
    booking.fade == booking.phrase.release() + ring_samples(@instrument.ring, rate)
  }
}

// What a score asks of one instrument. `ring` is in samples.
spec data Demand { phrases: List<Phrase>, ring: Int, max_copies: Int }

spec fn demand_on(piece: Score, orchestra: Ensemble, instrument_index: Int) -> Demand {
  require 0 <= instrument_index < orchestra.instruments.size

  instrument = orchestra.instruments[instrument_index]
  ring = ring_samples(instrument.ring, orchestra.rate)
  Demand { phrases: scored_for(piece, instrument_index), ring, max_copies: instrument.max_copies }
}

spec fn Demand.sounding_at(self, at: Int) -> Int {
  @phrases.count(phrase => phrase.start() <= at < phrase.release() + @ring)
}

spec fn Demand.held_at(self, at: Int) -> Int {
  @phrases.count(phrase => phrase.start() <= at < phrase.release())
}

// Every phrase is booked once. The players keep to the limit, and are no more than the phrases that
// sound together at some moment. A ring is cut only when more sound than there may be players.
spec fn Demand.is_met_by(self, section: Section) -> Bool {
  is_permutation(section.bookings.map(booking => booking.phrase), @phrases)
    and @needs(section.player_count)
    and @forces_the_cuts_in(section.bookings)
}

spec fn Demand.needs(self, player_count: Int) -> Bool {
  player_count <= @max_copies and any at: Size { @sounding_at(at) >= player_count }
}

spec fn Demand.forces_the_cuts_in(self, bookings: [Booking]) -> Bool {
  every booking in bookings {
    booking.end == booking.fade or @sounding_at(booking.end) > @max_copies
  }
}

// It holds more written notes at once than it may have players, or a ring can't be counted.
spec fn Demand.is_unplayable(self) -> Bool {
  any phrase in @phrases {
    @held_at(phrase.start()) > @max_copies or not (0 <= phrase.release() + @ring <= Size.largest())
  }
}
