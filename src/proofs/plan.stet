// Lemmas for the plan's claims.
part of plan

proof fn adds_one_phrase(cues: [Cue], more: [Cue], notes: [Note]) {
  require more.size == notes.size > 0
  require every i, cue in more { cue.note == notes[i] and cue.is_slid_into == (i > 0) }
  claim phrases_in(cues + more) == phrases_in(cues) + [notes]

  if more.size > 1 {
    adds_one_phrase(cues, more[..more.size - 1], notes[..notes.size - 1])
  }
}

proof fn one_copy_gains_a_phrase(
  copies: [Player],
  chair: Int,
  after: Player,
  phrases: [Phrase],
  next: Int,
) {
  require 0 <= chair < copies.size and 0 <= next < phrases.size
  require cues_each_once(copies, phrases[..next])
  require phrases_in(after.cues) == phrases_in(copies[chair].cues) + [phrases[next].notes]
  claim cues_each_once(copies.with_item_at(chair, after), phrases[..next + 1])

  left = copies[..chair].flat_map(player => phrases_in(player.cues))
  right = copies[chair + 1..].flat_map(player => phrases_in(player.cues))
  prove copies == copies[..chair] + [copies[chair]] + copies[chair + 1..]
  prove copies.flat_map(player => phrases_in(player.cues))
    == left + phrases_in(copies[chair].cues) + right
  prove copies.with_item_at(chair, after) == copies[..chair] + [after] + copies[chair + 1..]
  prove copies.with_item_at(chair, after).flat_map(player => phrases_in(player.cues))
    == left + phrases_in(after.cues) + right
  prove phrases[..next + 1].map(each => each.notes)
    == phrases[..next].map(each => each.notes) + [phrases[next].notes]
}

// All that `make` claims of one copy.
spec fn plays_in_section(player: Player, piece: Score, orchestra: Ensemble) -> Bool {
  orchestra.instruments.get(player.section) == player.instrument
    and knows_its_fades(player, orchestra.rate)
    and demand_on(piece, orchestra, player.section).forces_the_cuts_in(player.cues)
}

// All that it claims of an instrument's copies together.
spec fn fills_section(copies: [Player], piece: Score, orchestra: Ensemble, section: Int) -> Bool {
  0 <= section < orchestra.instruments.size
    and cues_each_once(copies, scored_for(piece, section))
    and is_numbered(copies)
    and demand_on(piece, orchestra, section).needs(copies.size)
}

spec fn counts_alike(spans: [Span], demand: Demand, at: Int) -> Bool {
  seating.sounding_at(spans, at) == demand.sounding_at(at)
    and seating.held_at(spans, at) == demand.held_at(at)
}

proof fn spans_count_as_phrases(spans: [Span], sorted: [Phrase], demand: Demand, at: Int) {
  require is_permutation(sorted, demand.phrases) and spans.size == sorted.size
  require every i, span in spans {
    span.start == sorted[i].start()
      and span.release == sorted[i].release()
      and span.fade == span.release + demand.ring
  }

  claim counts_alike(spans, demand, at)

  prove counts_alike(spans, Demand { ..demand, phrases: sorted }, at)
}
