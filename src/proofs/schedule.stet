// Lemmas for the schedule's claims.
part of schedule

spec fn counts_alike(spans: [Span], demand: Demand, at: Int) -> Bool {
  seating.sounding_at(spans, at) == demand.sounding_at(at)
    and seating.held_at(spans, at) == demand.held_at(at)
}

proof fn spans_count_as_phrases(spans: [Span], sorted: [Phrase], demand: Demand, at: Int) {
  require is_permutation(sorted, demand.phrases) and spans.size == sorted.size
  require every i, span in spans {
    span.start == sorted[i].start()
      and span.release == sorted[i].release()
      and span.fade == span.release + demand.ring
  }

  claim counts_alike(spans, demand, at)

  prove counts_alike(spans, Demand { ..demand, phrases: sorted }, at)
}
