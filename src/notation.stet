// The words that a part is written in.
import ./fraction { Fraction }
import ./source { mistake }

// Semitones, numbered as in MIDI, from Cb0 to B#9. Middle C is 60.
pub type Pitch = Int where 11 <= it <= 132

pub table Dynamic | percent: Int {
  pp              | 20
  p               | 35
  mp              | 50
  mf              | 65
  f               | 80
  ff              | 100
}

// A note, a chord, or a rest if it has no pitches. With no `beats`, it's as long as the last one.
pub data Chord { pitches: List<Pitch>, beats: Fraction?, repeats: Int }

pub type Word = bar_line | slide | dynamic(Dynamic) | chord(Chord)

pub fn parse_word(word: Str) -> Word {
  if word == "|" { return :bar_line }
  if word == "~" { return :slide }
  if Dynamic.from_name(word) is some(dynamic) { return :dynamic(dynamic) }
  :chord(parse_chord(word) else fail mistake("expected a note such as F#4:1/2, not {word}"))
}

// In full, a chord looks like "D3+A3:1/8*16".
fn parse_chord(word: Str) -> Chord? {
  (once, count) = word.cut('*')
  repeats = try (count else "1").parse_digits(10)
  if repeats == 0 { return none }

  (names, length) = once.cut(':')
  var chord = Chord { pitches: [], beats: none, repeats }
  if length is some(text) { chord.beats = try fraction.parse_positive(text) }
  if names == "r" { return chord }
  for name in names.split('+') { chord.pitches.push(try parse_pitch(name)) }
  chord
}

table semitones_above_c(letter: u8) -> Int? {
  'C'  => 0
  'D'  => 2
  'E'  => 4
  'F'  => 5
  'G'  => 7
  'A'  => 9
  'B'  => 11
  else => none
}

fn parse_pitch(name: Str) -> Pitch? {
  (letter, accidental, digit) = match name.bytes {
    [first, last] => (first, 0, last)
    [first, '#', last] => (first, 1, last)
    [first, 'b', last] => (first, -1, last)
    else => return none
  }

  octave = Int(try digit.to_digit(10))
  12 * (octave + 1) + (try semitones_above_c(letter)) + accidental
}

pub fn pitch_name(pitch: Pitch) -> Text {
  names = ["C", "C#", "D", "Eb", "E", "F", "F#", "G", "G#", "A", "Bb", "B"]
  "{names[pitch % 12]}{pitch / 12 - 1}"
}

// Equal temperament, with A4 at 440 Hz.
pub fn hertz(pitch: Pitch) -> F64 { 440.0 * F64(2).pow(F64(pitch - 69) / 12.0) }
