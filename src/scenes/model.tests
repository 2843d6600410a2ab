// Tests that draw a score, a choice from it and some failures, and compare the program with a slow
// model that goes a sample at a time.
import exec
import server/scenarios { read_file_bytes, run_command, write_file }
import /src/ensemble
import /src/excerpt { Choice }
import /src/helpers { Beat, full_plan, part_line }
import /src/plan { Cue, Plan, Player }
import /src/protocol
import /src/schedule
import /src/score
import ./fakes { Conduct, Mishap, plays, telltale_notes }
import ./stage { Inputs, duo, on_stage }

with scenarios

// Two parts for each instrument, in five measures of one beat.
fn quartet(parts: [[Beat; 5]; 4]) -> Text {
  var text = "meter 1/4"
  for number, instrument in ["erhu", "erhu", "pipa", "pipa"] {
    text += "\n{part_line(instrument, number, parts[number])}"
  }

  text
}

// A measure of a `quartet` is two samples, and a ring past the end is in the last.
fn measure_at(sample: Int) -> Int { min(sample / 2 + 1, 5) }

type Measure = Int where 1 <= it <= 5

// A choice from a `quartet`, in which each part has a pitch of its own.
data Pick { ends: [Measure; 2], parts: [Bool; 4] }

const everything = Pick { ends: [1, 5], parts: [false; 4] }

fn Pick.run(self) -> (Int, Int) { (min(@ends[0], @ends[1]), max(@ends[0], @ends[1])) }

fn Pick.has_sample(self, at: Int) -> Bool { @run().0 <= measure_at(at) <= @run().1 }

fn Pick.heard_samples(self, cue: Cue) -> List<Int> {
  if @parts.has(true) and not @parts[cue.note.pitch / 12 - 1] { return [] }
  List.filled_by(cue.end - cue.note.start, i => cue.note.start + i).filter(at => @has_sample(at))
}

fn Pick.is_heard(self, cue: Cue) -> Bool { not @heard_samples(cue).is_empty() }

fn Pick.phrases_sent(self, players: [Player]) -> List<List<Cue>> {
  phrases_of(players).filter(cues => cues.any(cue => @is_heard(cue)))
}

fn Pick.names(self) -> List<Text> {
  var names = List<Text>()
  for part, name in ["erhu.0", "erhu.1:", "pipa.2", "pipa.3:"] {
    if @parts[part] { names.push(name) }
  }

  names
}

fn Pick.options(self) -> Text {
  "--measures {@run().0}-{@run().1}" + @names().map(name => " --only {name}").join("")
}

// The plans for the full piece, and for this choice.
fn Pick.plans(self, inputs: Inputs) -> (Plan, Plan) {
  orchestra = ensemble.parse(inputs.band)
  piece = score.parse(inputs.tune, orchestra)
  whole = schedule.make(piece, orchestra)
  choice = Choice { measures: excerpt.Range { first: @run().0, last: @run().1 }, only: @names() }
  (full_plan(piece, orchestra), plan.make(whole, excerpt.choose(whole, choice)))
}

fn phrases_of(players: [Player]) -> List<List<Cue>> {
  var phrases = List<List<Cue>>()
  for cue in players.flat_map(player => player.cues) {
    if not cue.is_slid_into { phrases.push([]) }
    phrases[phrases.size - 1].push(cue)
  }

  phrases.sorted_by(cues => (cues[0].note.start, cues[0].note.pitch))
}

// What a render should come to, given the notes that were delivered and lost.
data Take {
  pick: Pick,
  levels: List<Int>,           // One for each sample of the full piece.
  audible: Set<Text> = Set(),  // The instruments that delivered a heard note.
  exit_code: Int = 0,
}

fn Take.new(full: Plan, pick: Pick) -> Take {
  Take { pick, levels: List.filled(full.passage.end, 0) }
}

// `notes` has the samples of the first few cues.
fn Take.deliver(edit self, instrument: Str, cues: [Cue], notes: [Text]) {
  for index, letters in notes {
    for at in @pick.heard_samples(cues[index]) {
      @levels[at] += letters[at - cues[index].note.start]
      @audible.add(instrument)
    }
  }
}

// Returns the report on a copy that lost these cues.
fn Take.lose(edit self, name: Str, mishap: Mishap, cues: [Cue]) -> Text {
  lost = cues.count(cue => @pick.is_heard(cue))
  if lost == 0 {
    return "warning: {name} {mishap.words}; no measures are affected"
  }

  @exit_code = 1
  var is_lost = [false; 5]
  for at in cues.flat_map(cue => @pick.heard_samples(cue)) { is_lost[measure_at(at) - 1] = true }
  "error: {name} {mishap.words}; {lost.with_noun("note", "notes")} lost in {name_measures(is_lost)}"
}

// Names measures as an error does, from whether each one lost sound.
fn name_measures(is_lost: [Bool]) -> Text {
  var names = List<Text>(), first = 1
  for run in is_lost.chunks_by(lost => lost) {
    if run[0] {
      names.push(if run.size == 1 { "{first}" } else { "{first}-{first + run.size - 1}" })
    }

    first += run.size
  }

  noun = if is_lost.count(lost => lost) == 1 { "measure" } else { "measures" }
  "{noun} {names.join(", ")}"
}

fn Take.samples(self) -> List<u8> {
  var bytes = List<u8>()
  for at, level in @levels {
    if @pick.has_sample(at) { bytes.put_le16(u16(level)) }
  }

  bytes
}

const old_track = "the old track"

// What becomes of a file that had `old_track`, once these players have been run.
fn Take.over_old_track(self, players: [Player]) -> List<u8> {
  has_mute = players.any(player => not @audible.has(player.instrument.name))
  if has_mute { copy old_track.bytes } else { @samples() }
}

test "just the phrases with a heard note are sent, as in the full piece, to as few copies as can be" (
  parts: [[Beat; 5]; 4],
  pick: Pick,
) {
  band = duo.band.replace("ring 1s", "ring 2.5s").replace("copies 2", "copies {each(2, 3, 9)}")
  tune = quartet(parts)
  (full, planned) = pick.plans(Inputs { band, tune })
  for index in 0..2 {
    sent = pick.phrases_sent(full.players.filter(player => player.instrument_index == index))
    players = planned.players.filter(player => player.instrument_index == index)
    expect phrases_of(players) == sent

    sounding = List.filled_by(full.passage.end, at => {
      sent.count(cues => cues.any(cue => cue.note.start <= at < cue.end))
    })

    expect players.size == sounding.max()
  }
}

test "whichever copies fail, the track lacks just their lost notes, and each error is exact" (
  parts: [[Beat; 5]; 4],
  conducts: [Conduct; 4],
) {
  tune = quartet(parts)
  (planned, _) = everything.plans(Inputs { ..duo, tune })
  on_stage(Inputs { ..duo, tune }, () => {
    var model = Take.new(planned, everything)
    var messages = planned.warnings().map(warning => "warning: {warning}")
    for index, player in planned.players {
      (name, conduct) = (player.instrument.name, conducts[index])
      notes = telltale_notes(index, player.cues)
      Exec.register_once(name, conduct.script(notes))

      delivered = conduct.notes_delivered(notes.size)
      model.deliver(name, player.cues, notes[..delivered])
      if conduct.mishap is some((mishap, _)) and delivered < notes.size {
        number = planned.players[..index].count(other => other.instrument.name == name) + 1
        messages.push(model.lose("{name} {number}", mishap, player.cues[delivered..]))
      }
    }

    ended = run_command("render band tune --raw -o out --timeout 3s")
    expect ended.exit_code == model.exit_code
    expect ended.stderr.lines().map(line => "{line}").sorted() == messages.sorted()
    expect read_file_bytes("out") == model.samples()
    expect Exec.calls == planned.players.map(player => player.instrument.command)
    for index, player in planned.players {
      expect Exec.stdin_of(index) == protocol.instructions(player)
    }
  })
}

type Delivered = Int where 0 <= it <= 5

test "a passage lacks just its lost notes, and each report is exact" (
  parts: [[Beat; 5]; 4],
  pick: Pick,
  delivered: [Delivered; 4],
) {
  tune = quartet(parts)
  (full, planned) = pick.plans(Inputs { ..duo, tune })
  var model = Take.new(full, pick), scripts = List<exec.Script>()
  var messages = planned.warnings().map(warning => "warning: {warning}")
  for index, player in planned.players {
    notes = telltale_notes(index, player.cues.first_items(delivered[index]))
    scripts.push(plays(notes, then: :crashes))
    model.deliver(player.instrument.name, player.cues, notes)
    messages.push(model.lose(player.name(), :crashes, player.cues[notes.size..]))
  }

  on_stage(Inputs { ..duo, tune }, () => {
    write_file("saved", old_track)
    [as_new, over_saved] = ["new", "saved"].map(out => {
      for index, player in planned.players {
        Exec.register_once(player.instrument.name, scripts[index])
      }

      run_command("render band tune {pick.options()} --raw -o {out}")
    }) else panic("there are two renders")

    expect as_new.exit_code == model.exit_code and over_saved.exit_code == model.exit_code
    expect as_new.stderr.lines().map(line => "{line}").sorted() == messages.sorted()
    expect read_file_bytes("new") == model.samples()
    expect read_file_bytes("saved") == model.over_old_track(planned.players)
  })
}

// Gives each part of a `quartet` an instrument of its own, so that a fake process gets the right
// script whichever copy is restarted first.
fn as_soloists(text: Str) -> Text { text.replace("erhu.1", "dizi.1").replace("pipa.3", "ruan.3") }

const soloists = "rate 2\ninstrument erhu\ncommand erhu\ninstrument dizi\ncommand dizi\n"
  + "instrument pipa\ncommand pipa\nring 1s\ncopies 1\n"
  + "instrument ruan\ncommand ruan\nring 2.5s\ncopies 1"

// Plays one copy of the full piece, whose processes behave as `conducts` say, and registers a
// script for each. Returns its messages, in order.
fn Take.play_with_restarts(
  edit self,
  player: Player,
  restarts: Int,
  conducts: [Conduct],
) -> List<Text> {
  var cues = @pick.phrases_sent([player]).flat_map(phrase => phrase), messages = List<Text>()
  if cues.is_empty() { return messages }
  for used, conduct in conducts {
    notes = telltale_notes(used, cues)
    Exec.register_once(player.instrument.name, conduct.script(notes))

    delivered = conduct.notes_delivered(notes.size)
    @deliver(player.instrument.name, cues, notes[..delivered])
    cues.remove_range(0, delivered)
    if cues.is_empty() { break }

    (mishap, _) = conduct.mishap else panic("only a mishap leaves notes unplayed")
    var lost: List<Cue> = [cues.remove(0)]
    while not cues.is_empty() and (used == restarts or cues[0].is_slid_into) {
      lost.push(cues.remove(0))
    }

    messages.push(@lose(player.name(), mishap, lost))
    if cues.is_empty() { break }
    messages.push(
      "warning: {player.name()} was restarted in measure {measure_at(cues[0].note.start)}"
    )
  }

  messages
}

type FewRestarts = Int where 0 <= it <= 3

test "with restarts, each heard note is on its sample once, or is lost in just one error" (
  parts: [[Beat; 5]; 4],
  excerpted: Pick?,
  restarts: FewRestarts,
  conducts: [[Conduct; 4]; 4],
) {
  pick = excerpted else everything
  tune = as_soloists(quartet(parts))
  (full, _) = everything.plans(Inputs { band: soloists, tune })
  on_stage(Inputs { band: soloists, tune }, () => {
    write_file("out", old_track)
    var model = Take.new(full, pick)
    messages = full.players.map(
      player => model.play_with_restarts(player, restarts, conducts[player.instrument_index])
    )

    options = "{as_soloists(pick.options())} --restarts {restarts} --timeout 3s"
    ended = run_command("render band tune {options} --raw -o out")
    expect ended.exit_code == model.exit_code
    for index, player in full.players {
      own = ended.stderr.lines().filter(line => line.cut(' ').1?.starts_with(player.name()) == true)
      expect own.map(line => "{line}") == messages[index]
    }

    started = full.players.filter(player => player.cues.any(cue => pick.is_heard(cue)))
    expect read_file_bytes("out") == model.over_old_track(started)
  })
}
