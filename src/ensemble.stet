// Reads the ensemble file, which says what command plays each instrument. It's kept apart from the
// score so that someone else's score can't choose what runs.
import shlex
import ./fraction { Fraction }
import ./source { LineMistake, mistake }

// Samples a second. A WAV header has to hold twice this in 32 bits.
pub type Rate = Int where 1 <= it < 1 << 31

// A percentage. At the top of this range, the faintest sample already fills the track's 16 bits.
pub type Gain = Int where 0 <= it <= 3_276_800

pub data Instrument {
  name: Text,
  command: List<Text> = [],
  ring: Fraction = Fraction.whole(0),  // In seconds.
  max_copies: Size = Size.largest(),
  gain: Gain = 100,
}

pub data Ensemble { rate: Rate = 44_100, instruments: List<Instrument> = [] }

pub fn Ensemble.find(self, name: Str) -> Size? {
  @instruments.find_where(instrument => instrument.name == name)
}

// What a file may give only once. A repeat usually means that an `instrument` line is missing.
type Setting = rate | of_instrument(name: Text, keyword: Text)

pub fn parse(text: Str) -> Ensemble {
  var ensemble = Ensemble {}, declared_on = List<Int>(), given = Set<Setting>()
  source.each_line(text, (number, line) => {
    words = shlex.split(line, skip_comments: true) else fail mistake("a quote is left open")
    if not words.is_empty() { ensemble.apply(words[0], words[1..], edit given) }
    declared_on.grow_to(ensemble.instruments.size, number)
  })

  for index, instrument in ensemble.instruments {
    if instrument.command.is_empty() {
      fail LineMistake { line: declared_on[index], message: "{instrument.name} has no command" }
    }
  }

  ensemble
}

fn Ensemble.apply(edit self, keyword: Str, values: [Text], edit given: Set<Setting>) {
  match keyword {
    "rate" => {
      if not given.add(:rate) { fail mistake("rate is given twice") }
      @rate = Rate.of(whole_number(keyword, values)) else fail mistake("the rate is out of range")
    }
    "instrument" => {
      name = only_value(keyword, values)
      if not is_name(name) {
        fail mistake("a name can't be empty, or have a space, . : or #")
      }

      if @find(name) is not none { fail mistake("{name} is declared twice") }
      @instruments.push(Instrument { name })
    }
    else => {
      if @instruments.is_empty() { fail mistake("expected rate or instrument, not {keyword}") }
      edit instrument = @instruments[@instruments.size - 1]
      if not given.add(:of_instrument(instrument.name, keyword)) {
        fail mistake("{keyword} is given twice for {instrument.name}")
      }

      instrument.apply(keyword, values)
    }
  }
}

fn Instrument.apply(edit self, keyword: Str, values: [Text]) {
  match keyword {
    "command" => @command = copy values
    "ring" => {
      @ring = parse_seconds(only_value(keyword, values))
        else fail mistake("ring takes a time in seconds, such as 1.5s")
    }
    "copies" => {
      @max_copies = whole_number(keyword, values)
      if @max_copies == 0 { fail mistake("an instrument needs at least one copy") }
    }
    "gain" => {
      @gain = Gain.of(whole_number(keyword, values)) else fail mistake("the gain is out of range")
    }
    else => fail mistake("expected instrument, command, ring, copies or gain, not {keyword}")
  }
}

fn is_name(name: Str) -> Bool {
  not name.is_empty() and not name.bytes.any(c => c.is_space() or c is '.' | ':' | '#')
}

fn only_value(keyword: Str, values: [Text]) -> Text {
  [value] = values else fail mistake("{keyword} takes one value")
  value
}

fn whole_number(keyword: Str, values: [Text]) -> Size {
  value = only_value(keyword, values)
  if value.parse_digits(10) is some(number) and Size.of(number) is some(size) { return size }
  fail mistake("{keyword} takes a whole number, not {value}")
}

fn parse_seconds(text: Str) -> Fraction? { fraction.parse_decimal(try text.strip_suffix("s")) }
