// Simple stand-in instruments, so that a score can be tried before any real ones are hooked up.
import io
import math { tau }
import ./ensemble { Rate }
import ./failure { Failure, unreadable, unwritable }
import ./protocol

// `attack` is the seconds that a note takes to speak, `decay` how fast it dies away, and `vibrato`
// a fraction of its frequency. Each harmonic is `brightness` times as loud as the one below.
pub table Timbre | attack: F64 | decay: F64 | vibrato: F64 | brightness: F64 {
  erhu           | 0.06        | 0.0        | 0.012        | 0.72
  dizi           | 0.04        | 0.0        | 0.005        | 0.35
  pipa           | 0.001       | 3.0        | 0.0          | 0.8
  ruan           | 0.003       | 1.8        | 0.0          | 0.55
}

const harmonics = 12
const slide_seconds = 0.12
const release_seconds = 0.03
const vibrato_hertz = 5.8
const vibrato_onset_seconds = 0.5
const full_level = 16_000.0

// Answers each line of standard input, as any instrument does.
pub fn run(timbre: Timbre) -> u8 {
  rate = rate_from_environment()
    else fail Failure.bad_input("{protocol.rate_variable} has to be a sample rate")
  var instrument = Synth.new(timbre, rate), input = io.stdin()
  loop {
    next = input.read_line() catch e { fail unreadable(e) }
    line = next else return 0
    note =
      parse_instruction(line) else fail Failure.bad_input("not an instruction: {line.utf8_lossy()}")
    answer = concat([instrument.play(note), protocol.end_mark(note.number)])
    io.write_stdout(answer) catch e { fail unwritable(e) }
  }
}

fn rate_from_environment() -> Rate? { Rate.of(try Env.get(protocol.rate_variable)?.to_int()) }

type Hertz = F64 where 0.0 < it < 1_000_000.0
type Percent = Int where 0 <= it <= 100

// One line of the protocol.
pub data Instruction {
  number: Size,
  is_slid_into: Bool,
  hertz: Hertz,
  level: Percent,
  hold: Size,
  ring: Size,
  slides_to: Hertz?,
}

pub fn parse_instruction(line: [u8]) -> Instruction? {
  [number, onset, hertz, level, hold, ring, next] = line.words().list() else return none
  if onset != "attack" and onset != "slide" { return none }
  Instruction {
    number: try Size.of(try number.to_int()),
    is_slid_into: onset == "slide",
    hertz: try Hertz.of(try hertz.to_float()),
    level: try Percent.of(try level.to_int()),
    hold: try Size.of(try hold.to_int()),
    ring: try Size.of(try ring.to_int()),
    slides_to: if next == "-" { none } else { some(try Hertz.of(try next.to_float())) },
  }
}

// The phase and the age carry on through a slide, which is why a phrase can't change process.
pub type Synth { timbre: Timbre, rate: F64, phase: F64 = 0.0, age: F64 = 0.0 }

pub fn Synth.new(timbre: Timbre, rate: Rate) -> Synth { Synth { timbre, rate: F64(rate) } }

pub fn Synth.play(edit self, note: Instruction) -> List<u8> {
  if not note.is_slid_into {
    @phase = 0.0
    @age = 0.0
  }

  var bytes = List<u8>()
  for at in 0..note.hold + note.ring {
    sample = (@wave(note.hertz) * @loudness(note, at)).to_int_clamped(-32_768, 32_767)
    bytes.put_le16(u16.wrap(sample))
    @phase += tau * @frequency(note, at) / @rate
    @age += 1.0 / @rate
  }

  bytes
}

// A slide takes the end of the note before, so that the new pitch arrives on its scored sample.
fn Synth.frequency(self, note: Instruction, at: Int) -> F64 {
  var hertz: F64 = note.hertz
  length = min(slide_seconds * @rate, F64(note.hold))
  left = F64(note.hold - at)
  if note.slides_to is some(target) and 0.0 < left < length {
    hertz += (target - hertz) * (1.0 - left / length)
  }

  depth = @timbre.vibrato * min(@age / vibrato_onset_seconds, 1.0)
  hertz * (1.0 + depth * (tau * vibrato_hertz * @age).sin())
}

// A phrase always ends in a fade, so that even a ring that's cut off doesn't click.
fn Synth.loudness(self, note: Instruction, at: Int) -> F64 {
  level = full_level * F64(note.level) / 100.0 * min(@age / @timbre.attack, 1.0)
  if note.slides_to is not none { return level }
  fade_samples = max(F64(note.ring), release_seconds * @rate)
  level * min(F64(note.hold + note.ring - at) / fade_samples, 1.0)
}

// Higher harmonics die away sooner, and those above half the sample rate are left out.
fn Synth.wave(self, hertz: F64) -> F64 {
  falloff = @timbre.brightness * (-0.3 * @timbre.decay * @age).exp()
  var total = 0.0, strength = (1.0 - @timbre.brightness) * (-@timbre.decay * @age).exp()
  for harmonic in 1..=harmonics {
    if F64(harmonic) * hertz > @rate / 2.0 { break }
    total += strength * (F64(harmonic) * @phase).sin()
    strength *= falloff
  }

  total
}
