// Adds notes together into one track, a block at a time. Only a note's scored sample decides where
// it goes, so it makes no difference when or in what order the notes arrive.
import ./ensemble { Gain }
import ./measures { Measures }

// The sound of one whole note.
pub data Sound { start: Size, gain: Gain, samples: List<i16> }

fn Sound.end(self) -> Int { @start + @samples.size }

// What a note adds to the track at one sample, in hundredths.
spec fn heard(sound: Sound, at: Int) -> Int {
  offset = at - sound.start
  if 0 <= offset < sound.samples.size { Int(sound.samples[offset]) * sound.gain } else { 0 }
}

pub type Mixer {
  measures: Measures,
  sounds: List<Sound> = [],
  pub readonly position: Size = 0,                // The samples before this one have been mixed.
  pub readonly clipped: List<(Size, Size)> = [],  // Each measure's first sample that was too loud.
}

pub fn Mixer.new(take measures: Measures) -> Mixer { Mixer { measures } }

pub fn Mixer.add(edit self, take sound: Sound) {
  require sound.start >= @position

  @sounds.push(sound)
}

// Returns the track from `position` up to `end`, as 16-bit little-endian samples. Every note that
// starts before `end` has to have been added.
pub fn Mixer.mix_until(edit self, end: Size) -> List<u8> {
  require end >= @position

  var bytes = List<u8>()
  for offset, hundredths in add_up(@sounds, @position, end - @position) {
    level = (hundredths + 50).floor_div(100)
    sample = level.clamp(i16.min_value(), i16.max_value())
    if sample != level { @note_clipping(@position + offset) }
    bytes.put_le16(u16.wrap(sample))
  }

  @position = end
  @sounds.retain(sound => sound.end() > end)
  bytes
}

fn Mixer.note_clipping(edit self, at: Size) {
  measure = @measures.number_at(at)
  if @clipped.last() is some((last, _)) and @measures.number_at(last) == measure { return }
  @clipped.push((at, at + 1))
}

fn add_up(sounds: [Sound], from: Size, count: Size) -> List<Int> {
  // Each sample is the sum of what every note, counted from its own start, has there.
  claim result.size == count
  claim every i in 0..count { result[i] == sounds.sum(sound => heard(sound, from + i)) }

  var block = List.filled(count, 0)
  for next in sounds { add_sound(edit block, from, next) }

  block
}

fn add_sound(edit block: [Int], from: Size, sound: Sound) {
  claim every i in 0..block.size { block[i] == (old block)[i] + heard(sound, from + i) }

  for at in max(from, sound.start)..min(from + block.size, sound.end()) {
    block[at - from] += Int(sound.samples[at - sound.start]) * sound.gain
  }
}
