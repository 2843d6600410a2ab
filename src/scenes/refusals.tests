// Files and options that are refused, and the nearest ones that aren't. An output that's refused is
// in saving.tests.
import exec { Script }
import server/scenarios { CommandResult, read_file, read_file_bytes, run_command, write_file }
import /src/wav
import ./fakes { note }
import ./stage { duo, file_names, on_stage, refusal, track, trio }

with scenarios

// Neither command runs anything, or touches the saved track.
fn expect_both_to_refuse(message: Str, options: Str = "") {
  write_file("take.wav", "old track")
  expect run_command("plan band tune {options}") == refusal(message)
  expect run_command("render band tune -o take.wav {options}") == refusal(message)
  expect Exec.calls.is_empty() and read_file("take.wav") == "old track"
  expect file_names() == ["band", "take.wav", "tune"]
}

test "bad input is refused with 2" {
  on_stage(duo, () => {
    expect run_command("plan band lost") == refusal("lost: no such file or folder")
    expect run_command("plan tune band")
      == refusal("tune:1: expected rate or instrument, not meter")
    write_file("tune", "\nerhu: A4")
    expect run_command("plan band tune") == refusal("tune:2: measure 1 has 1 of its 4 beats")
    write_file("tune", "pipa: D3+A3+D4:4")
    expect run_command("plan band tune")
      == refusal("measure 1: pipa holds more notes at once than `copies 2` allows")
  })
}

test "what isn't chosen is still checked" {
  on_stage(trio, () => {
    options = each("--only erhu", "--measures 1", "--measures 9 --only dizi")
    write_file("tune", "erhu: A4:4 | r\npipa: r:4 | D3:3")
    expect_both_to_refuse("tune:2: measure 2 has 3 of its 4 beats", options)
    write_file("band", "{trio.band}\ncopies 1")
    write_file("tune", "erhu: A4:4 | r\npipa: r:4 | D3+A3")
    expect_both_to_refuse(
      "measure 2: pipa holds more notes at once than `copies 1` allows",
      options,
    )
  })
}

test "a sharp that would hide the rest of its line is refused" {
  on_stage(duo, () => {
    write_file("tune", "erhu: B4:4\n\nerhu: A4:4 | #C5:4 | G4:4 |\n")
    expect_both_to_refuse(
      "tune:3: a sharp goes after its letter, as in F#4; for a comment, put a space after the #"
    )
  })
}

test "a repeated setting is refused" {
  on_stage(duo, () => {
    write_file(
      "band",
      "instrument erhu\n  command erhu\n# instrument pipa\n  command pipa\n  ring 1s",
    )
    expect_both_to_refuse("band:4: command is given twice for erhu")
    write_file("band", "rate 1\ninstrument erhu\n  command erhu\nrate 1\n")
    expect_both_to_refuse("band:4: rate is given twice")
  })
}

const lone_return = "a lone carriage return; end each line with LF or CRLF"

test "a carriage return that would hide notes is refused" {
  on_stage(duo, () => {
    write_file("tune", "tempo 60\r\nerhu: A4:4 | # one\r\rerhu: B4:4 |\n")
    expect_both_to_refuse("tune:2: {lone_return}")
    write_file("tune", "# A tune\rerhu: A4:4 |\r")
    expect_both_to_refuse("tune:1: {lone_return}")
  })
}

test "a carriage return that would hide a setting is refused" {
  on_stage(duo, () => {
    write_file("band", "rate 1000\ninstrument pipa\n  command true # plucked\r  ring 1s\n")
    write_file("tune", "pipa: A4:4 |\n")
    expect_both_to_refuse("band:3: {lone_return}")
  })
}

test "both files may mix LF and CRLF" {
  on_stage(duo, () => {
    write_file("band", "rate 1000\r\ninstrument pipa\r\n  command true # plucked\r\n  ring 1s\n")
    write_file("tune", "# A tune\r\npipa: r:4 | # one\n\r\npipa: B4:4 |\r\n")
    expect run_command("plan band tune")
      == CommandResult { stdout: "pipa 1: 1 note\n  measure 2: B4 4000..8000, rings until 9000\n" }
  })
}

test "Unicode's other line breaks don't end a comment" {
  on_stage(duo, () => {
    whole = run_command("plan band tune")
    mark = each("\u{b}", "\u{c}", "\u{85}", "\u{2028}", "\u{2029}")
    write_file("band", "{duo.band} # a remark{mark}ring 9s")
    write_file("tune", "# a remark{mark}tempo 30\n{duo.tune}")
    expect run_command("plan band tune") == whole
  })
}

table Ending | text: Str | is_allowed: Bool {
  lf         | "\n"      | true
  crlf       | "\r\n"    | true
  cr         | "\r"      | false
  cr_crlf    | "\r\r\n"  | false
}

data LineStyle { has_comment: Bool, is_crlf: Bool }

test "however a file's lines end, all of it is read, or it's refused at the lone CR" (
  styles: [LineStyle; 7],
) {
  (name, original) = each(("band", duo.band), ("tune", duo.tune))
  lines = original.lines()
  on_stage(duo, () => {
    whole = run_command("plan band tune")
    for odd_line in 0..lines.size {
      for odd_ending in Ending.all {
        var text = ""
        for at, line in lines {
          usual: Ending = if styles[at].is_crlf { :crlf } else { :lf }
          ending = if at == odd_line { odd_ending } else { usual }
          text += "{line}{if styles[at].has_comment { " # a remark" } else { "" }}{ending.text}"
        }

        write_file(name, text)
        expect run_command("plan band tune")
          == if odd_ending.is_allowed {
            whole
          } else {
            refusal("{name}:{odd_line + 1}: {lone_return}")
          }
      }
    }
  })
}

test "a score that's yet to be written is refused" {
  on_stage(duo, () => {
    write_file("tune", "# To be written\ntempo 72\nmeter 2/4\n")
    expect_both_to_refuse("tune: the score has no measures")
  })
}

// Each kind of line that has no notes, and how many measures it adds.
table ScoreLine | text: Str      | measures: Int {
  blank         | ""             | 0
  comment       | "# erhu: A4 |" | 0
  tempo         | "tempo 60"     | 0
  meter         | "meter 4/4"    | 0
  bare_part     | "erhu:"        | 0
  level         | "pipa: ff"     | 0
  rest          | "pipa: r:4 |"  | 1
  unbarred_rest | "erhu: r:4"    | 1
}

test "a score with no notes gives its measures of silence, or is refused if it has none" {
  lines = List.filled_by(each(0..=2), _ => each(ScoreLine.all))
  measures = lines.sum(line => line.measures)
  on_stage(duo, () => {
    write_file("tune", lines.map(line => line.text).join("\n\n"))
    if measures == 0 {
      return expect_both_to_refuse("tune: the score has no measures")
    }

    write_file("take.wav", "old track")
    expect run_command("plan band tune") == CommandResult {}
    expect run_command("render band tune --raw -o take.wav") == CommandResult {}
    expect read_file("take.wav") == track("........").repeat(measures)
  })
}

test "a name that matches no line of the score is refused as it was typed" {
  on_stage(trio, () => {
    write_file("tune", "erhu.1: A4:4\nerhu.22: r:4")
    name = each("erhu.3", "erhu.3:", "erhu:", "erhu.2", "erhu.", "erh", "Erhu", "pipa", ":")
    expect_both_to_refuse("the score has no part for {name}", "--only erhu --only {name}")
  })
}

test "a measure past the last is refused" {
  on_stage(trio, () => {
    range = each("3-5", "5", "5-", "6-7", "1-99999999999999999999")
    expect_both_to_refuse("the score ends at measure 4", "--measures {range}")
  })
}

test "a malformed range, measure 0 and a range that runs backwards are refused" {
  on_stage(trio, () => {
    command = each("plan band tune", "render band tune -o out")
    ended = run_command("{command} --measures {each("x", "-2", "0", "0-2", "3-2")}")
    expect ended.exit_code == 2 and ended.stdout == ""
    expect ended.stderr.contains("such as 5-8, 5 or 5-")
    expect Exec.calls.is_empty() and file_names() == ["band", "tune"]
  })
}

test "only render takes --restarts, and only a whole number from 0 to 100" {
  on_stage(trio, () => {
    count = each("-1", "101", "1.5", "1e1", "0x1", "two", "99999999999999999999", "")
    ended = run_command("render band tune -o out --restarts {count}")
    expect ended.exit_code == 2 and ended.stderr.contains("--restarts")
    expect run_command("plan band tune --restarts 1").exit_code == 2
    expect Exec.calls.is_empty() and file_names() == ["band", "tune"]
  })
}

test "a track that no WAV file can hold is refused before anything runs" {
  on_stage(duo, () => {
    write_file("tune", "tempo 1/9999999\nerhu: A4:4")
    expect run_command("render band tune -o out")
      == refusal("the track is too long for a WAV file, so use --raw")
    expect Exec.calls.is_empty()
  })
}

test "only the passage has to fit in a WAV file" {
  on_stage(trio, () => {
    write_file("tune", "tempo 1/9999999\nerhu: A4:4\ntempo 60\nerhu: B4")
    expect run_command("render band tune --measures 1 -o out")
      == refusal("the track is too long for a WAV file, so use --raw")
    Exec.register("erhu", Script { steps: [note(1, "ABCD")] })
    expect run_command("render band tune --measures 2 -o out") == CommandResult {}
    expect read_file_bytes("out") == concat([wav.header(1, 4) else [], track("ABCD")])
  })
}

test "synth is refused without a sample rate" {
  on_stage(duo, () => {
    expect run_command("{each("", "ORCHESTRA_RATE=0", "ORCHESTRA_RATE=fast")} synth erhu")
      == refusal("ORCHESTRA_RATE has to be a sample rate")
  })
}
