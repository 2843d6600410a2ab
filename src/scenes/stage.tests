// The tests in this folder run the real main on a simulated machine, with a file for each subject.
// This one sets that machine up, and says how a command should end.
import server/scenarios { CommandResult }
import /src/main
import /src/wav

// The texts of an ensemble file and a score.
pub data Inputs { band: Str, tune: Str }

// Runs the scene on a machine that has the inputs in the files `band` and `tune`.
pub fn on_stage(inputs: Inputs, scene: fn()) {
  files: List<(Str, [u8])> = [("band", inputs.band), ("tune", inputs.tune)]
  scenarios.run(main.main, autostart: false, files: files, scene)
}

// At this rate and the default tempo, a beat is two samples.
pub const duo = Inputs {
  band: """
    rate 2
    instrument erhu
      command erhu
    instrument pipa
      command pipa
      ring 1s
      copies 2
    """,
  tune: """
    meter 2/4
    erhu: A4 ~ B4 | r:2  | r | D5
    pipa: D3 r    | r G3 | r:2 | A3:1 r
    """,
}

// Its slides and rings cross the bar lines, and a beat is one sample.
pub const trio = Inputs {
  band: "rate 1\ninstrument erhu\ncommand erhu\ninstrument pipa\ncommand pipa\nring 1s",
  tune: """
    erhu:   A4:2 ~ B4 ~      | D5 ~ E5 ~  | G5:4 | A4       |
    erhu.2: r:4              | r:1 C4 r:2 | r:4  | r        |
    pipa:   D3+A3:1 r:2 E4:1 | r:3 G4:1   | r:4  | r:3 D4:1 |
    """,
}

// A pipa with no ring plays the tune, and a beat is one sample.
pub fn solo(tune: Str) -> Inputs {
  Inputs { band: "rate 1\ninstrument pipa\ncommand pipa", tune }
}

pub fn file_names() -> List<Text> {
  scenarios.main_host().edit_disk(disk => disk.files.keys().sorted())
}

pub fn refusal(message: Str) -> CommandResult {
  CommandResult { exit_code: 2, stderr: "error: {message}\n" }
}

// A render that lost notes, with the track on its standard output and the lines of its messages.
pub fn damaged(letters: Str, messages: [Str]) -> CommandResult {
  CommandResult { exit_code: 1, stdout: track(letters), stderr: "{messages.join("\n")}\n" }
}

// A fake instrument writes text, so each sample here is a letter and a zero byte. A dot is silence.
pub fn track(letters: Str) -> Text {
  letters.char_list().map(c => if c == '.' { "\0\0" } else { "{c}\0" }).join("")
}

// A saved track that's as long as the duo's.
pub fn wav_file(letters: Str) -> List<u8> { concat([wav.header(2, 16) else [], track(letters)]) }
