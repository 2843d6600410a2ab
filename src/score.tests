import ./ensemble { Instrument }

fn duo(rate: ensemble.Rate) -> Ensemble {
  Ensemble { rate, instruments: [Instrument { name: "erhu" }, Instrument { name: "pipa" }] }
}

// Lists each phrase, at 12 samples a second.
fn phrases(text: Str) -> List<Text> {
  parse(text, duo(12)).phrases.map(phrase => {
    phrase.notes.map(n => "{notation.pitch_name(n.pitch)} {n.start}-{n.release}").join(" ~ ")
  })
}

test "the lines of a system play together, and a part that's left out rests" {
  text = "meter 2/4\nerhu: A4 B4 |\n# a remark\npipa: D3:2\n\nerhu: r:2\n\npipa: E3\nerhu.2: r G4"
  expect phrases(text) == ["A4 0-12", "B4 12-24", "D3 0-24", "E3 48-72", "G4 60-72"]
  expect parse(text, duo(12)).phrases.map(phrase => phrase.instrument_index) == [0, 0, 1, 1, 0]
}

test "the tempo and the meter can change between systems" {
  score = parse("erhu: A4:4\ntempo 120\nmeter 6/8\nerhu: ff B4:3 | r |", duo(12))
  expect score.measures.bar_lines == [48, 66] and score.length == 84
  expect score.phrases[1].notes == [Note { pitch: 71, dynamic: :ff, start: 48, release: 66 }]
}

test "a change of meter alone starts the next system" {
  expect phrases("erhu: A4:4\nmeter 1/4\npipa: D3") == ["A4 0-48", "D3 48-60"]
}

test "each part carries its own length, level and slide into the next system" {
  text = "erhu.1: ff A4:4 ~\nerhu.2: pp D4:2 E4 ~\n\nerhu.2: F4 G4\nerhu.1: B4"
  expect phrases(text) == ["A4 0-48 ~ B4 48-96", "D4 0-24", "E4 24-48 ~ F4 48-72", "G4 72-96"]
  dynamics = parse(text, duo(12)).phrases.flat_map(phrase => phrase.notes.map(n => n.dynamic.name))
  expect dynamics == ["ff", "ff", "pp", "pp", "pp", "pp"]
}

test "a slide joins notes across bar lines, systems and chords" {
  expect phrases("erhu: A4:2~B4 ~|\n\nerhu: D5 E5") == ["A4 0-24 ~ B4 24-48 ~ D5 48-72", "E5 72-96"]
  expect phrases("pipa: D3+A3:2 ~ E3+B3") == ["D3 0-24 ~ E3 24-48", "A3 0-24 ~ B3 24-48"]
}

test "each stroke of a tremolo is a phrase" {
  expect phrases("meter 1/4\npipa: D4:1/3*3") == ["D4 0-4", "D4 4-8", "D4 8-12"]
}

type Tempo = Int where 30 <= it <= 240
type Division = Int where 1 <= it <= 7

test "each note is on the sample nearest to its exact time" (sections: [(Tempo, Division); 3]) {
  // Every note lasts a whole number of these parts of a minute.
  ticks_in_minute = 420 * sections[0].0 * sections[1].0 * sections[2].0
  var text = "meter 1/4\n", ticks = 0, expected = List<Int>()
  for _ in 0..20 {
    for (tempo, division) in sections {
      text += "tempo {tempo}\npipa: A3:1/{division}*{division}\n"
      for _ in 0..division {
        expected.push((2 * ticks * 60 * 44_100 + ticks_in_minute) / (2 * ticks_in_minute))
        ticks += ticks_in_minute / tempo / division
      }
    }
  }

  expect parse(text, duo(44_100)).phrases.map(phrase => Int(phrase.start())) == expected
}

test "each bar line is on the sample of its measure's first note" (
  tempo: Tempo,
  division: Division,
) {
  score = parse(
    "tempo {tempo}\nmeter 1/4\npipa:" + " A3:1/{division}*{division} |".repeat(9),
    duo(44_100),
  )
  expect score.measures.bar_lines
    == List.filled_by(8, i => score.phrases[(i + 1) * division].start())
  expect score.length == score.phrases[9 * division - 1].release()
}

fn refusal(text: Str) -> Text {
  _ = parse(text, duo(12)) catch e { return "{e.line}: {e.message}" }
  "accepted"
}

test "a mistake is reported with its line" {
  expect refusal("\nsheng: A4:4") == "2: the ensemble has no sheng"
  expect refusal("erhu: A4:4 | A4:7/2 |") == "1: measure 2 has 7/2 of its 4 beats"
  expect refusal("erhu: A4*999999999999") == "1: measure 1 has more than its 4 beats"
  expect refusal("erhu: A4:4 | A4\npipa: A4:4")
    == "2: this line ends with measure 1, but the one above with measure 2"
  expect refusal("erhu: A4:4\nerhu: A4")
    == "2: erhu is in this system twice. A blank line starts the next system"
  expect refusal("erhu: A4:1/13") == "1: a note or rest in measure 1 is shorter than one sample"
  expect refusal("tempo 0") == "1: expected a tempo such as 72"
  expect refusal("meter 3") == "1: expected a meter such as 2/4"
  expect refusal("tempo 1/9999999999999999\nerhu: A4:4")
    == "2: the score has too many samples to count"
  expect refusal("erhu A4").starts_with("1: expected a line such as")
}

test "a slide needs a note at each end" {
  expect refusal("erhu: A4 r ~ A4:2") == "1: a slide has no note to start from"
  expect refusal("erhu: A4:4 ~\n\npipa: A4:4") == "1: a slide has no note to end on"
  expect refusal("erhu: A4:2 ~ {each("r", "A4+B4")}")
    == "1: a slide has to end on as many notes as it starts from"
  expect refusal("erhu: A4:4 ~\n\npipa: A4:4\n\nerhu: B4") == "5: a slide can't skip a system"
}

const misplaced_sharp =
  "a sharp goes after its letter, as in F#4; for a comment, put a space after the #"

test "a sharp before its letter is refused anywhere on a part's line" {
  before = each(" ", " A4:4 | ", " A4:4 |", " A4:4\t", " A4:2 ", " A4:2~", " A4:9 ")
  after = each("", ":4 | G4:4 |", "+A4", " is too high")
  expect refusal("erhu: B4:4\n\nerhu:{before}#F4{after}") == "3: {misplaced_sharp}"
}

test "a comment on a part's line is refused just when it begins with A to G and a digit" {
  for first in u8(' ')..=u8('~') {
    for second in u8(' ')..=u8('~') {
      is_note = "ABCDEFG".has(first) and "0123456789".has(second)
      expect refusal("erhu: A4:4 | #{Char(first)}{Char(second)}")
        == if is_note { "1: {misplaced_sharp}" } else { "accepted" }
    }
  }
}

test "any other comment may look like a note" {
  text = """
    #A4 is 440 Hz
    tempo 120 #A4
    tempo 60
    meter 2/4 #A4
    meter 4/4
    erhu: A4:4 | # F4 comes later, or #F4
      #G4:4 |

    erhu: F#4:4 | #Fine

    erhu: G4:4 #2nd ending
    pipa: r:4 ##F4
    pipa.2: r:4 #F
    """
  expect phrases(text) == ["A4 0-48", "F#4 48-96", "G4 96-144"]
}

test "a damaged score is read or refused" (position: u16, replacement: Char?) {
  text = "tempo 72\nmeter 2/4\nerhu: p A4 ~ F#4 | r:2 | # end\npipa.1: D3+A3:1/2*4 | Bb3:2\n"
  at = Int(position) % text.size
  _ = refusal(if replacement is some(c) { "{text[..at]}{c}{text[at + 1..]}" } else { text[..at] })
}
