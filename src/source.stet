// What the score and the ensemble file have in common: lines, comments and mistakes.

// What's wrong with the line that's being read.
pub data Mistake { message: Text }

pub data LineMistake { line: Int, message: Text }

pub fn mistake(message: Str) -> Mistake { Mistake { message } }

// Passes on each line with its number, and adds that number to any mistake.
pub fn each_line(text: Str, handle: fn(Int, Str) fails Mistake | LineMistake) {
  for index, line in text.trim_prefix("\u{feff}").lines() {
    // An editor may show a new line after a lone CR, where a comment would really run on.
    if line.has('\r') {
      message = "a lone carriage return; end each line with LF or CRLF"
      fail LineMistake { line: index + 1, message }
    }

    handle(index + 1, line) catch Mistake(found) {
      fail LineMistake { line: index + 1, message: found.message }
    }
  }
}

// Returns the words before any comment, and that comment's first word. A # begins a comment only at
// the start of a word, since it's also a sharp.
pub fn cut_comment(line: Str) -> (List<Str>, Str?) {
  var words = List<Str>()
  for word in line.words() {
    if word.starts_with("#") { return (words, word) }
    words.push(word)
  }

  (words, none)
}

expect cut_comment(" F#4 G4  # a remark") is (["F#4", "G4"], some("#"))
