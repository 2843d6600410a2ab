// Adds notes together into one track, a block at a time. Only a note's scored sample decides where
// it goes, so it makes no difference when or in what order the notes arrive.
import ./ensemble { Gain }
import ./measures { Measures, Passage }

// The sound of one whole note.
pub data Sound { start: Size, gain: Gain, samples: List<i16> }

fn Sound.end(self) -> Int { @start + @samples.size }

// What a note adds to the track at one sample, in hundredths.
spec fn contribution(sound: Sound, at: Int) -> Int {
  offset = at - sound.start
  if 0 <= offset < sound.samples.size { Int(sound.samples[offset]) * sound.gain } else { 0 }
}

spec fn total_at(sounds: [Sound], at: Int) -> Int { sounds.sum(sound => contribution(sound, at)) }

// Whether two bytes hold the 16-bit sample that's nearest to this many hundredths.
spec fn is_nearest(low: u8, high: u8, hundredths: Int) -> Bool {
  sample = low + 256 * (if high < 128 { Int(high) } else { high - 256 })
  (sample == -32_768 or 100 * sample - 50 <= hundredths)
    and (sample == 32_767 or hundredths < 100 * sample + 50)
}

pub type Mixer {
  measures: Measures,
  pub readonly passage: Passage,
  sounds: List<Sound> = [],
  pub readonly added: ProofOnly<List<Sound>> = proof_only([]),
  pub readonly position: Size,                    // The next sample to be mixed.
  pub readonly clipped: List<(Size, Size)> = [],  // Each measure's first sample that was too loud.
}
  claim @position >= @passage.start
  // A note that has been let go has nothing to add to the rest of the track.
  claim every at: Int {
    not (@position <= at < @passage.end) or total_at(@sounds, at) == total_at(@added, at)
  }

pub fn Mixer.new(take measures: Measures, passage: Passage) -> Mixer {
  claim result.passage == passage and result.position == passage.start and result.added.is_empty()

  Mixer { measures, passage, position: passage.start }
}

pub fn Mixer.add(edit self, take sound: Sound) {
  // A late note would be lost in silence, so this is both proved and checked.
  proved require max(sound.start, @passage.start) >= @position
  require max(sound.start, @passage.start) >= @position
  claim @added == old @added + [sound] and @position == old @position

  @added = proof_only(@added + [sound])
  if @passage.overlaps(sound.start, sound.end()) { @sounds.push(sound) }
}

// Returns the track from `position` up to `end`, as 16-bit little-endian samples. Every note that
// starts before `end` has to have been added.
pub fn Mixer.mix_until(edit self, end: Size) -> List<u8> {
  require @position <= end <= @passage.end
  claim @position == end and @added == old @added

  // Each sample comes from every note that was ever added, however long ago.
  claim result.size == 2 * (end - old @position) and every i in 0..end - old @position {
    is_nearest(result[2 * i], result[2 * i + 1], total_at(@added, old @position + i))
  }

  // A note isn't kept once it's mixed.
  claim every sound in @sounds { sound.end() > end }

  var bytes = List<u8>()
  block = add_up(@sounds, @position, end - @position)
  for offset, hundredths in block {
    invariant bytes.size == 2 * offset
    invariant every i in 0..offset { is_nearest(bytes[2 * i], bytes[2 * i + 1], block[i]) }

    level = (hundredths + 50).floor_div(100)
    sample = level.clamp(i16.min_value(), i16.max_value())
    if sample != level { @note_clipping(@position + offset) }
    bytes.put_le16(u16.wrap(sample))
  }

  @position = end
  @sounds.retain(sound => sound.end() > end)
  bytes
}

fn Mixer.note_clipping(edit self, at: Size) {
  measure = @measures.number_at(at)
  if @clipped.last() is some((last, _)) and @measures.number_at(last) == measure { return }
  @clipped.push((at, at + 1))
}

fn add_up(sounds: [Sound], from: Size, count: Size) -> List<Int> {
  // Each sample is the sum of what every note, counted from its own start, has there.
  claim result.size == count
  claim every i in 0..count {
    result[i] == sounds.sum(sound => contribution(sound, from + i))
  }

  var block = List.filled(count, 0)
  for next in sounds { add_sound(edit block, from, next) }

  block
}

fn add_sound(edit block: [Int], from: Size, sound: Sound) {
  claim every i in 0..block.size { block[i] == (old block)[i] + contribution(sound, from + i) }

  for at in max(from, sound.start)..min(from + block.size, sound.end()) {
    block[at - from] += Int(sound.samples[at - sound.start]) * sound.gain
  }
}
