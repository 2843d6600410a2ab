// Reads a score, and works out the sample on which each note begins.
//
// As on a printed page, a score is a series of systems. Here a system is a block of lines, one for
// each part, that cover the same measures.
import ./ensemble { Ensemble }
import ./fraction { Fraction }
import ./measures { Measures }
import ./notation { Dynamic, Pitch }
import ./source { LineMistake, mistake }

pub data Note { pitch: Pitch, dynamic: Dynamic, start: Size, release: Size } where start < release

// One note, or several that are joined by slides. `instrument_index` is a place in the ensemble,
// and `part` a place in the score's `labels`.
pub type Phrase {
  pub readonly instrument_index: Size,
  pub readonly part: Size,
  pub readonly notes: List<Note>,
} where notes.size > 0
  // A slide leaves no gap between its notes.
  claim every i in 1..@notes.size { @notes[i - 1].release == @notes[i].start }

pub fn Phrase.start(self) -> Size {
  claim result == @notes.first()?.start

  @notes[0].start
}

pub fn Phrase.release(self) -> Size {
  claim result == @notes.last()?.release

  @notes[@notes.size - 1].release
}

pub data Score {
  phrases: List<Phrase> = [],
  labels: List<Text> = [],  // One for each part, without its colon.
  measures: Measures = Measures.new(),
  length: Size = 0,  // The sample at the last bar line.
}

// What a part carries from one note to the next, even across systems.
type Part {
  index: Size,
  instrument_index: Size,
  dynamic: Dynamic = :mf,
  beats: Fraction = Fraction.whole(1),
  latest_phrases: List<Size> = [],  // One for each note of its latest chord.
  open_slide: Int? = none,          // The line of a ~ that no note has followed yet.
}

// A place in the score. A beat is a quarter note.
type Position {
  sample: Fraction = Fraction.whole(0),
  measure: Int = 1,
  beat: Fraction = Fraction.whole(0),
}

type Reader {
  ensemble: read Ensemble,
  score: Score = Score {},
  tempo: Fraction = Fraction.whole(60),
  beats_in_measure: Fraction = Fraction.whole(4),
  parts: Map<Text, Part> = Map(),
  parts_in_system: Set<Text> = Set(),
  system_start: Position = Position {},
  system_end: Position? = none,  // Known once the system's first line has been read.
}

pub fn parse(text: Str, orchestra: Ensemble) -> Score {
  var reader = Reader { ensemble: orchestra }
  source.each_line(text, (number, line) => reader.read_line(number, line))
  reader.end_system()
  for label, part in reader.parts {
    reader.score.labels.push(label)
    if part.open_slide is some(line) {
      fail LineMistake { line, message: "a slide has no note to end on" }
    }
  }

  reader.score
}

fn Reader.read_line(edit self, number: Int, line: Str) {
  if line.is_blank() { return @end_system() }
  spaced = line.replace("~", " ~ ").replace("|", " | ")
  (words, comment) = source.cut_comment(spaced)
  match words {
    [] => {}
    ["tempo", value] => {
      @end_system()
      @tempo = fraction.parse_positive(value) else fail mistake("expected a tempo such as 72")
    }
    ["meter", value] => {
      @end_system()
      @beats_in_measure = parse_meter(value) else fail mistake("expected a meter such as 2/4")
    }
    [first, ..] => {
      label = first.strip_suffix(":")
        else fail mistake("expected a line such as `tempo 72`, `meter 2/4` or `erhu: A4 B4 |`")
      if comment is some(word) and is_misplaced_sharp(word) {
        fail mistake(
          "a sharp goes after its letter, as in F#4; for a comment, put a space after the #"
        )
      }

      @read_part(label, words[1..], number)
    }
  }
}

// Numbered notation puts the sharp first. Read as a comment, it would hide the rest of the line.
fn is_misplaced_sharp(word: Str) -> Bool { word.bytes is ['#', 'A'..='G', '0'..='9', ..] }

fn parse_meter(text: Str) -> Fraction? {
  if not text.contains("/") { return none }
  (try fraction.parse_positive(text)).times(Fraction.whole(4))
}

fn Reader.end_system(edit self) {
  if @system_end.take() is some(end) { @system_start = end }
  @parts_in_system.clear()
}

fn Reader.read_part(edit self, label: Str, words: [Str], line: Int) {
  name = label.cut('.').0
  instrument_index = @ensemble.find(name) else fail mistake("the ensemble has no {name}")
  if not @parts_in_system.add(label) {
    fail mistake("{label} is in this system twice. A blank line starts the next system")
  }

  var part = copy (@parts.get(label) else Part { index: @parts.size, instrument_index })
  var position = @system_start
  for word in words {
    match notation.parse_word(word) {
      :bar_line => @end_measure(edit position)
      :dynamic(dynamic) => part.dynamic = dynamic
      :slide => {
        if part.latest_phrases.is_empty() { fail mistake("a slide has no note to start from") }
        part.open_slide = line
      }
      :chord(chord) => {
        if chord.beats is some(beats) { part.beats = beats }
        for _ in 0..chord.repeats {
          (start, release) = @advance(edit position, part.beats)
          notes = chord.pitches.map(pitch => Note { pitch, dynamic: part.dynamic, start, release })
          @add_chord(edit part, notes)
        }
      }
    }
  }

  if not position.beat.is_zero() { @end_measure(edit position) }
  if @system_end is some(end) and end.measure != position.measure {
    (last, expected) = (position.measure - 1, end.measure - 1)
    fail mistake("this line ends with measure {last}, but the one above with measure {expected}")
  }

  @score.length = position.nearest_sample()
  @system_end = position
  @parts[label] = part
}

fn Position.nearest_sample(self) -> Size {
  @sample.rounded() else fail mistake("the score has too many samples to count")
}

// Moves on by a note or a rest, and returns the samples at which it starts and ends.
fn Reader.advance(edit self, edit position: Position, beats: Fraction) -> (Size, Size) {
  start = position.nearest_sample()
  if position.measure > @score.measures.count() { @score.measures.add_bar_line(start) }

  position.beat = position.beat.plus(beats)
  if @beats_in_measure.is_below(position.beat) {
    fail mistake("measure {position.measure} has more than its {@beats_in_measure} beats")
  }

  samples = beats.times(Fraction.whole(60 * @ensemble.rate)).over(@tempo)
  if samples.is_below(Fraction.whole(1)) {
    fail mistake("a note or rest in measure {position.measure} is shorter than one sample")
  }

  position.sample = position.sample.plus(samples)
  (start, position.nearest_sample())
}

fn Reader.end_measure(self, edit position: Position) {
  if position.beat.is_below(@beats_in_measure) {
    fail mistake("measure {position.measure} has {position.beat} of its {@beats_in_measure} beats")
  }

  position.measure += 1
  position.beat = Fraction.whole(0)
}

// After a slide, each note joins the phrase of the matching note in the chord before.
fn Reader.add_chord(edit self, edit part: Part, notes: [Note]) {
  if part.open_slide.take() is none {
    part.latest_phrases.clear()
    for note in notes {
      part.latest_phrases.push(@score.phrases.size)
      @score.phrases.push(Phrase {
        instrument_index: part.instrument_index,
        part: part.index,
        notes: [note],
      })
    }

    return
  }

  if notes.size != part.latest_phrases.size {
    fail mistake("a slide has to end on as many notes as it starts from")
  }

  for voice, note in notes {
    edit phrase = @score.phrases[part.latest_phrases[voice]]
    if phrase.release() != note.start { fail mistake("a slide can't skip a system") }
    phrase.notes.push(note)
  }
}
