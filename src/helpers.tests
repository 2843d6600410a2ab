import ./ensemble { Ensemble }
import ./excerpt { Choice }
import ./plan { Plan }
import ./schedule
import ./score { Score }

pub fn full_plan(piece: Score, orchestra: Ensemble) -> Plan {
  whole = schedule.make(piece, orchestra)
  plan.make(whole, excerpt.choose(whole, Choice {}))
}

// What a part does in one measure of a drawn score, whose meter is 1/4.
pub type Beat = rest | attack | slide

// A slide that has no note to start from is an attack.
pub fn is_slid_into(beats: [Beat], at: Int) -> Bool {
  beats[at] is :slide and at > 0 and beats[at - 1] is not :rest
}

// The line of a drawn score for one part. Its notes are all C, in the octave of the part's number.
pub fn part_line(instrument: Str, number: Int, beats: [Beat]) -> Text {
  var line = "{instrument}.{number}:"
  for at, beat in beats {
    if is_slid_into(beats, at) { line += " ~" }
    line += if beat is :rest { " r |" } else { " C{number} |" }
  }

  line
}
