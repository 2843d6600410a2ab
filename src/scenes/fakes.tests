// Fake instruments. A note is written as letters, one for each sample, which `track` turns to
// bytes.
import exec { Script, ScriptStep }
import server/scenarios { CommandResult, run_command }
import /src/plan { Cue }
import ./stage { track }

with scenarios

// How a fake process stops, and what an error says of that if it still owed notes.
pub table Mishap      | words: Str {
  quits               | "exited before finishing its notes"
  crashes             | "exited with code 7"
  crashes_in_a_sample | "exited with code 7"
  crashes_before_done | "exited with code 7"
  miscounts           | "didn't write the samples that it was asked for, followed by `done`"
  babbles             | "didn't write the samples that it was asked for, followed by `done`"
  hangs               | "wrote nothing for 3s"
}

pub table Pause | time: Duration {
  instant       | 0s
  brief         | 3ms
  long          | 2s
}

pub fn note(number: Int, letters: Str) -> ScriptStep { :stdout("{track(letters)}done {number}\n") }

// A process that delivers `notes` and then stops. It pauses before each note, and before it stops.
// `owed` has the notes that it was to play next, for a mishap that writes some of them.
pub fn plays(
  notes: [Text],
  then: Mishap = :quits,
  owed: [Text] = [],
  pause: Pause = :instant,
) -> Script {
  wait: List<ScriptStep> = if pause is :instant { [] } else { [:sleep(pause.time)] }
  var steps: List<ScriptStep> = [:read_to_end]
  for index, letters in notes { steps += wait + [note(index + 1, letters)] }

  steps += wait
  match then {
    :quits => Script { steps }
    :crashes => Script { code: 7, steps }
    :crashes_in_a_sample => Script { code: 7, steps: steps + [:stdout("x")] }
    :crashes_before_done => Script { code: 7, steps: steps + [:stdout(track(owed[0]))] }
    :miscounts => {
      // It writes one sample too many, and plays on.
      for index, letters in owed {
        steps.push(note(notes.size + index + 1, if index == 0 { "{letters}x" } else { letters }))
      }

      Script { steps }
    }
    :babbles => Script { steps: steps + [:stdout("x".repeat(99)), :sleep(24h)] }
    :hangs => Script { steps: steps + [:sleep(24h)] }
  }
}

pub type NoteCount = Int where 0 <= it <= 3

// How a process behaves in a drawn test. Any mishap comes after so many notes, if more are owed.
pub data Conduct { pause: Pause, mishap: (Mishap, NoteCount)? }

pub fn Conduct.notes_delivered(self, asked: Int) -> Int {
  if @mishap is some((_, after)) { min(after, asked) } else { asked }
}

pub fn Conduct.script(self, asked: [Text]) -> Script {
  if @mishap is some((mishap, after)) and after < asked.size {
    plays(asked[..after], then: mishap, owed: asked[after..], pause: @pause)
  } else {
    plays(asked, pause: @pause)
  }
}

// Each sample depends on its process, its note and its place in the note, so a shift would show.
pub fn telltale_notes(process: Int, cues: [Cue]) -> List<Text> {
  List.filled_by(cues.size, index => {
    var letters = ""
    for offset in 0..cues[index].end - cues[index].note.start {
      letters.push(u8(1 + (5 * process + 3 * index + offset) % 13))
    }

    letters
  })
}

pub fn dawdle(notes: [ScriptStep], pauses: [Pause; 3]) -> Script {
  var steps: List<ScriptStep> = [:read_to_end]
  for i, step in notes { steps += [:sleep(pauses[i].time), step] }
  Script { steps }
}

pub fn cast(erhu: Script, pipa: Script) {
  Exec.register("erhu", erhu)
  Exec.register("pipa", pipa)
}

// Each process that's started with this command follows the next script.
pub fn cast_in_turn(command: Str, scripts: [Script]) {
  for script in scripts { Exec.register_once(command, script) }
}

// The erhu's first phrase in `stage.trio`. Each sample is its note's place in the phrase.
pub fn long_slide() -> List<ScriptStep> {
  [note(1, "11"), note(2, "22"), note(3, "33"), note(4, "44"), note(5, "5555")]
}

// The rest of this file plays `stage.duo`.

pub fn erhu_notes() -> List<ScriptStep> { [note(1, "AB"), note(2, "CD"), note(3, "EFGH")] }

// A space is 32, so it turns the erhu's letters to lower case where they overlap.
pub fn pipa_notes() -> List<ScriptStep> { [note(1, " . ."), note(2, "wxyz"), note(3, "..  ")] }

pub const whole_duo = "aBcD..wxyz..EFgh"

pub fn cast_duo() {
  cast(Script { steps: erhu_notes() }, Script { steps: pipa_notes() })
}

pub fn render_with_pipa(pipa: Script) -> CommandResult {
  cast(Script { steps: erhu_notes() }, pipa)
  run_command("render band tune --raw -o -")
}
