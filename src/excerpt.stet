// What the composer has asked to hear of a piece.
import cli
import ./schedule { Booking, Schedule }

pub data Choice {
  only: List<Text> = [],  // play only this instrument or part, such as erhu, erhu: or erhu.2
}

pub Choice is cli.Cli { only as "--only NAME" }

// A choice, as it applies to one score. `parts` are places in the score's labels.
pub type Excerpt { pub readonly parts: Set<Size> }

pub data NotInScore { message: Text }

pub fn choose(whole: Schedule, choice: Choice) -> Excerpt {
  Excerpt { parts: find_parts(whole.labels, choice.only) }
}

// Whether some note of this phrase is heard.
pub fn Excerpt.hears(self, booking: Booking) -> Bool { @parts.has(booking.phrase.part) }

fn find_parts(labels: [Text], names: [Text]) -> Set<Size> {
  if names.first_where(name => not labels.any(label => is_name_for(name, label))) is some(name) {
    fail NotInScore { message: "the score has no part for {name}" }
  }

  var parts = Set<Size>()
  for part, label in labels {
    if names.is_empty() or names.any(name => is_name_for(name, label)) { parts.add(part) }
  }

  parts
}

fn is_name_for(name: Str, label: Str) -> Bool {
  if name.strip_suffix(":") is some(exact) { return exact == label }
  name == label or name == label.cut('.').0
}
