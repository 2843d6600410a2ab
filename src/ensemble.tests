test "reads each setting, and gives the rest their defaults" {
  text = """
    rate 8000  # for a quick draft

    instrument 二胡
      command ./erhu --body "old rosewood"
    instrument pipa
      command pipa
      ring 1.001s
      copies 4
      gain 80
    """
  ring = fraction.parse_positive("1001/1000") else panic("that's a fraction")
  expect parse(text) == Ensemble {
    rate: 8000,
    instruments: [
      Instrument { name: "二胡", command: ["./erhu", "--body", "old rosewood"] },
      Instrument { name: "pipa", command: ["pipa"], ring, max_copies: 4, gain: 80 },
    ],
  }
}

fn refusal(text: Str) -> Text {
  _ = parse(text) catch e { return "{e.line}: {e.message}" }
  "accepted"
}

test "a mistake is reported with its line" {
  expect refusal("rate 0") == "1: the rate is out of range"
  expect refusal("rate fast") == "1: rate takes a whole number, not fast"
  expect refusal("rate 1 2") == "1: rate takes one value"
  expect refusal("ring 1s") == "1: expected rate or instrument, not ring"
  expect refusal("\ninstrument a\ninstrument b\ncommand b") == "2: a has no command"
  expect refusal("instrument a\ninstrument a") == "2: a is declared twice"
  expect refusal("instrument a.b") == "1: a name can't be empty, or have a space, . : or #"
  expect refusal("instrument a\ncommand 'a") == "2: a quote is left open"
  expect refusal("instrument a\ncopies 0") == "2: an instrument needs at least one copy"
  expect refusal("instrument a\ngain 9999999") == "2: the gain is out of range"
  expect refusal("instrument a\nloud")
    == "2: expected instrument, command, ring, copies or gain, not loud"
  expect refusal("instrument a\nring {each("1", "-1s", "nans", "1e99s")}")
    == "2: ring takes a time in seconds, such as 1.5s"
}

test "any setting is refused on the line that repeats it, even with the same value" {
  settings = "command a\nring 0s\ncopies 2\ngain 100"
  text = "instrument erhu\nrate 44100\n{settings}\ninstrument pipa\n{settings}"
  expect refusal(text) == "accepted"

  lines = text.lines()
  for first, line in lines {
    keyword = line.cut(' ').0
    if keyword == "instrument" { continue }
    section = if first < 6 { (" for erhu", 6) } else { (" for pipa", lines.size) }
    (owner, end) = if keyword == "rate" { ("", lines.size) } else { section }
    for at in first + 1..=end {
      expect refusal("{lines[..at].join("\n")}\n{line}\n{lines[at..].join("\n")}")
        == "{at + 1}: {keyword} is given twice{owner}"
    }
  }
}

test "a repeat is refused as one, whatever the values" {
  expect refusal("rate 1\nrate fast") == "2: rate is given twice"
  expect refusal("instrument a\ncommand\ncommand a") == "3: command is given twice for a"
}
