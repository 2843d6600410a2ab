fn sound(timbre: Timbre, lines: [Str]) -> List<Int> {
  var synth = Synth.new(timbre, 8000), bytes = List<u8>()
  for line in lines {
    bytes.append(synth.play(parse_instruction(line) else panic("it's valid")))
  }

  List.filled_by(bytes.size / 2, i => Int(i16.wrap(bytes.le16(2 * i) else panic("it's in range"))))
}

fn peak(samples: [Int]) -> Int { samples.max() else 0 }

fn cycles(samples: [Int]) -> Int {
  var count = 0
  for i in 1..samples.size {
    if samples[i - 1] < 0 and samples[i] >= 0 { count += 1 }
  }

  count
}

test "a slide changes the pitch with no gap in the sound" {
  samples = sound(:erhu, ["1 attack 200 80 8000 0 300", "2 slide 300 80 8000 0 -"])
  expect 198 <= cycles(samples[..4000]) * 2 <= 202
  expect 298 <= cycles(samples[8000..]) <= 302
  expect peak(samples[7960..8000]) > 5000 and peak(samples[8000..8040]) > 5000
}

test "a plucked note has faded by the end of its ring" {
  samples = sound(each(:pipa, :ruan), ["1 attack 220 100 2000 8000 -"])
  expect samples.size == 10_000
  expect peak(samples[..200]) > 5000 and peak(samples[9900..]) < 30
}

test "a line that isn't an instruction is refused" {
  line = each("", "1 bow 440 80 1 0 -", "1 attack nan 80 1 0 -", "1 attack 440 80 -1 0 -")
  expect parse_instruction(line) is none
}
