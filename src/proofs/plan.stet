// Lemmas for the plan's claims.
part of plan

proof fn adds_one_phrase(cues: [Cue], more: [Cue], notes: [Note]) {
  require more.size == notes.size > 0
  require every i, cue in more { cue.note == notes[i] and cue.is_slid_into == (i > 0) }
  claim phrases_in(cues + more) == phrases_in(cues) + [notes]

  if more.size > 1 {
    adds_one_phrase(cues, more[..more.size - 1], notes[..notes.size - 1])
  }
}

proof fn one_copy_gains_a_phrase(
  copies: [Player],
  chair: Int,
  after: Player,
  phrases: [Phrase],
  phrase: Phrase,
) {
  require 0 <= chair < copies.size and cues_each_once(copies, phrases)
  require phrases_in(after.cues) == phrases_in(copies[chair].cues) + [phrase.notes]
  claim cues_each_once(copies.with_item_at(chair, after), phrases + [phrase])

  left = copies[..chair].flat_map(player => phrases_in(player.cues))
  right = copies[chair + 1..].flat_map(player => phrases_in(player.cues))
  prove copies == copies[..chair] + [copies[chair]] + copies[chair + 1..]
  prove copies.flat_map(player => phrases_in(player.cues))
    == left + phrases_in(copies[chair].cues) + right
  prove copies.with_item_at(chair, after) == copies[..chair] + [after] + copies[chair + 1..]
  prove copies.with_item_at(chair, after).flat_map(player => phrases_in(player.cues))
    == left + phrases_in(after.cues) + right
  prove (phrases + [phrase]).map(each => each.notes)
    == phrases.map(each => each.notes) + [phrase.notes]
}
