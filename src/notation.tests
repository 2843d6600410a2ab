test "pitches have their usual numbers and frequencies" {
  expect parse_pitch("C4") == 60 and parse_pitch("F#4") == 66 and parse_pitch("Gb4") == 66
  expect parse_pitch("Cb0") == 11 and parse_pitch("B#9") == 132
  expect hertz(69) == 440.0 and hertz(60).to_fixed(3) == "261.626"
}

test "a pitch's name reads back" {
  for pitch in 12..132 { expect parse_pitch(pitch_name(pitch)) == pitch }
}

test "a chord has pitches, a length and a count" {
  expect parse_word("D3+A3:1/8*16")
    == :chord(Chord { pitches: [50, 57], beats: fraction.parse_positive("1/8"), repeats: 16 })
  expect parse_word("r") == :chord(Chord { pitches: [], beats: none, repeats: 1 })
  expect parse_word("f") == :dynamic(:f)
}

test "anything else is a mistake" {
  word = each("H4", "C", "c4", "C10", "C4:", "C4:0", "C4*0", "C4*", "C4+", "r+C4", ":1", "宫")
  expect parse_word(word) fails source.Mistake { .. }
}
