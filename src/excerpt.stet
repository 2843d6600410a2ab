// The passage and the parts that the composer has chosen, which settle the notes that are heard.
import cli
import ./measures { Measures, Passage, Run }
import ./schedule { Booking, Schedule }

pub data Choice {
  measures: Range = Range { first: 1, last: none },  // play only this passage, such as 5-8, 5 or 5-
  only: List<Text> = [],                             // play only this instrument or part
}

pub Choice is cli.Cli { measures as "--measures RANGE", only as "--only NAME" }

// With no `last`, it runs to the end of the score.
pub data Range { first: Int, last: Int? } where 1 <= first <= (last else first)

pub Range is Shown {
  fn text(self) -> Text {
    if @last is some(last) { "{@first}-{last}" } else { "{@first}-" }
  }
}

pub Range is FromText {
  misfit = "must be measures such as 5-8, 5 or 5-, counted from 1 and in order"

  fn read(text: Str) -> Range? {
    (from, to) = text.cut('-')
    first = try parse_measure(from)
    if to == "" { return Range { first, last: none } }
    last = try parse_measure(to else from)
    if first <= last { Range { first, last } } else { none }
  }
}

fn parse_measure(digits: Str) -> Int? {
  if digits.is_empty() or not digits.bytes.all(c => c.is_digit()) { return none }

  // One that's too large to count is past the end of any score, and is refused as that.
  number = digits.parse_digits(10) else Int.max_value()
  if number >= 1 { number } else { none }
}

// A choice, as it applies to one score. `parts` are places in the score's labels.
pub type Excerpt { pub readonly passage: Passage, pub readonly parts: Set<Size> }

pub data NotInScore { message: Text }

pub fn choose(whole: Schedule, choice: Choice) -> Excerpt {
  // The passage has just the samples of the chosen measures, whichever parts are chosen.
  claim if succeeds {
    every at: Size {
      number = whole.measures.number_at(at)
      (result.passage.start <= at < result.passage.end)
        == (at < whole.length
          and choice.measures.first <= number <= (choice.measures.last else number))
    }
  }

  claim if succeeds {
    are_just_those_named(result.parts, whole.labels, choice.only)
  }

  // A choice is refused just when it has a measure or a name that the score doesn't.
  claim fails
    == (choice.measures.first > whole.measures.count()
      or (choice.measures.last is some(last) and last > whole.measures.count())
      or any name in choice.only {
        not any label in whole.labels { is_name_for(name, label) }
      })

  passage = whole.measures.passage(find_measures(whole.measures, choice.measures), whole.length)
  Excerpt { passage, parts: find_parts(whole.labels, choice.only) }
}

// Whether some note of this phrase is heard. A phrase has no gaps, so it sounds until its end.
pub fn Excerpt.has_heard_note(self, booking: Booking) -> Bool {
  @parts.has(booking.phrase.part) and @passage.overlaps(booking.phrase.start(), booking.end)
}

fn find_measures(measures: Measures, range: Range) -> Run {
  last = range.last else measures.count()
  if max(range.first, last) > measures.count() {
    fail NotInScore { message: "the score ends at measure {measures.count()}" }
  }

  Run { first: range.first, last }
}

fn find_parts(labels: [Text], names: [Text]) -> Set<Size> {
  claim if succeeds { are_just_those_named(result, labels, names) }

  if names.first_where(name => not labels.any(label => is_name_for(name, label))) is some(name) {
    fail NotInScore { message: "the score has no part for {name}" }
  }

  var parts = Set<Size>()
  for part, label in labels {
    if names.is_empty() or names.any(name => is_name_for(name, label)) { parts.add(part) }
  }

  parts
}

fn is_name_for(name: Str, label: Str) -> Bool {
  if name.strip_suffix(":") is some(exact) { return exact == label }
  name == label or name == label.cut('.').0
}

spec fn are_just_those_named(parts: Set<Size>, labels: [Text], names: [Text]) -> Bool {
  every part in 0..labels.size {
    parts.has(part) == (names.is_empty() or any name in names { is_name_for(name, labels[part]) })
  }
}
