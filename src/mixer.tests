fn levels(bytes: [u8]) -> List<Int> {
  List.filled_by(bytes.size / 2, i => Int(i16.wrap(bytes.le16(2 * i) else panic("it's in range"))))
}

const everything = Passage { start: 0, end: Size.largest() }

test "a sum that's too loud is clipped, and its measures are named" {
  var measures = Measures.new()
  for sample in 2..=3 { measures.add_bar_line(sample) }
  var mixer = Mixer.new(measures, everything)
  for _ in 0..2 {
    mixer.add(Sound { start: 0, gain: 100, samples: [20_000, 20_000, -16_384, -16_385] })
  }

  expect levels(mixer.mix_until(5)) == [32_767, 32_767, -32_768, -32_768, 0]
  expect measures.describe(mixer.clipped) == "measures 1, 3"
}

test "clipping in neighboring measures is named in each" {
  var measures = Measures.new()
  for sample in 1..=3 { measures.add_bar_line(sample) }
  var mixer = Mixer.new(measures, everything)
  mixer.add(Sound { start: 1, gain: 200, samples: [20_000, 20_000, 16_383] })
  for end in 1..=4 { _ = mixer.mix_until(end) }
  expect measures.describe(mixer.clipped) == "measures 2-3"
}

type Start = Int where 0 <= it <= 20
type Step = Int where 1 <= it <= 9

test "matches a plain sum, whatever the size of the blocks" (
  notes: List<(Start, u8, List<i16>)>,
  step: Step,
) {
  var mixer = Mixer.new(Measures.new(), everything), totals = List.filled(25, 0.0)
  for (start, gain, samples) in notes {
    mixer.add(Sound { start, gain, samples })
    totals.grow_to(start + samples.size, 0.0)
    for i, sample in samples { totals[start + i] += F64(sample) * F64(gain) }
  }

  var track = List<u8>()
  while mixer.position < totals.size {
    track.append(mixer.mix_until(min(mixer.position + step, totals.size)))
  }

  expected = totals.map(total => (total / 100.0 + 0.5).floor().to_int_clamped(-32_768, 32_767))
  expect levels(track) == expected
  expect mixer.sounds.is_empty()
}

test "a passage has its own stretch of each note, and keeps no note that lies outside it" {
  var mixer = Mixer.new(Measures.new(), Passage { start: 2, end: 4 })
  for start in [0, 1, 3, 4] { mixer.add(Sound { start, gain: 100, samples: [7, 8] }) }
  expect mixer.sounds.map(sound => sound.start) == [1, 3]
  expect levels(mixer.mix_until(4)) == [8, 7]
}
