import ./helpers { Beat, full_plan, is_slid_into, part_line }
import ./schedule { Unplayable }

// At 4 samples a second, so that a beat is 4 samples.
fn plan_for(text: Str, pipa_settings: Str) -> Plan {
  orchestra = ensemble.parse(
    "rate 4\ninstrument erhu\ncommand erhu\ninstrument pipa\ncommand pipa\n{pipa_settings}"
  )
  full_plan(score.parse(text, orchestra), orchestra)
}

test "a slide stays with its copy, though another has come free" {
  expect plan_for("erhu.1: D4 r:3\nerhu.2: A4:2 ~ B4", "").listing() == """
    erhu 1: 1 note
      measure 1: D4 0..4
    erhu 2: 2 notes
      measure 1: A4 0..8
      measure 1: ~ B4 8..16

    """
}

test "a plucked note keeps its copy until it has faded, even past the last bar line" {
  plan = plan_for("pipa: D3 E3 G3 A3", "ring 1s")
  expect plan.passage.length() == 20 and plan.warnings().is_empty()
  expect plan.listing() == """
    pipa 1: 2 notes
      measure 1: D3 0..4, rings until 8
      measure 1: G3 8..12, rings until 16
    pipa 2: 2 notes
      measure 1: E3 4..8, rings until 12
      measure 1: A3 12..16, rings until 20

    """
}

test "a ring that's cut off gets a warning" {
  expect plan_for("pipa: D3:4 | r:1 E3:3", "ring 1.5s\ncopies 1").warnings()
    == ["measure 2: pipa 1 cuts off the ringing D3 from measure 1, 500 ms early"]
}

test "every instrument's cuts are warned of, on whichever copy" {
  settings = "ring 1s\ncopies 1\ninstrument ruan\ncommand ruan\nring 2s\ncopies 2"
  text = "erhu: A4:4\npipa: D3 E3:3\nruan.1: G2:4\nruan.2: A2 r B2:2"
  expect plan_for(text, settings).warnings() == [
    "measure 1: pipa 1 cuts off the ringing D3 from measure 1, 1000 ms early",
    "measure 1: ruan 2 cuts off the ringing A2 from measure 1, 1000 ms early",
  ]
}

test "a warning names where the note began and where it's cut, and rounds the loss up" {
  orchestra = ensemble.parse("rate 3\ninstrument pipa\ncommand pipa\nring 2.3s\ncopies 1")
  piece = score.parse("meter 1/4\npipa: r | D3 | r | r | E3", orchestra)
  expect full_plan(piece, orchestra).warnings()
    == ["measure 5: pipa 1 cuts off the ringing D3 from measure 2, 334 ms early"]
}

fn ring_in_samples(ring: Str) -> Int { plan_for("pipa: D3:4", "ring {ring}").passage.length() - 16 }

// A sample is 0.25s, and a ring that ends partway through one gets all of it.
test ring_in_samples {
  "0s"        => 0
  "0.000001s" => 1
  "0.25s"     => 1
  "0.250001s" => 2
  "0.499999s" => 2
}

type Places = Int where 10 <= it <= 30

test "every digit of a ring counts" (rate: Rate, samples: u16, places: Places, is_over: Bool) {
  // This is the last decimal that fits in so many samples, or else the first that doesn't.
  var scale: i128 = 1
  for _ in 0..places { scale *= 10 }
  units = i128(samples) * scale / rate + i128(is_over)
  ring = "{units / scale}.{"{units % scale}".pad_start(places, '0')}s"

  orchestra = ensemble.parse("rate {rate}\ninstrument pipa\ncommand pipa\nring {ring}")
  cue = full_plan(score.parse("pipa: D3:4", orchestra), orchestra).players[0].cues[0]
  expect cue.end - cue.note.release == samples + Int(is_over)
}

test "a ring that fades just in time leaves its copy free for the next note" {
  // At this tempo a beat is two thirds of a second, or 29,400 samples.
  orchestra = ensemble.parse("instrument pipa\ncommand pipa\nring 0.6666666s")
  expect full_plan(score.parse("tempo 90\npipa: A4 r A4 r", orchestra), orchestra).players.size == 1
}

test "a ring that loses only its last, partial sample is still warned of" {
  expect plan_for("pipa: D3 r E3:2", "ring 1.01s\ncopies 1").warnings()
    == ["measure 1: pipa 1 cuts off the ringing D3 from measure 1, 250 ms early"]
}

test "a ring that's too long to count is refused" {
  orchestra = ensemble.parse("rate 2000000000\ninstrument gong\ncommand gong\nring 99999999s")
  expect full_plan(score.parse("gong: C2:4", orchestra), orchestra) fails Unplayable {
    message: "gong rings for too many samples to count",
  }
}

test "a chord that's too large for the copies is refused" {
  expect plan_for("pipa: D3:4 | D3+A3+D4", "copies 2") fails Unplayable {
    message: "measure 2: pipa holds more notes at once than `copies 2` allows",
  }
}

test "a refusal names the measure in which the extra phrase begins" {
  expect plan_for("pipa.1: D3:4 | r\npipa.2: r:3 A3:1 ~ | B3:4", "copies 1") fails Unplayable {
    message: "measure 1: pipa holds more notes at once than `copies 1` allows",
  }
}

type Ring = Int where 0 <= it <= 3
type Copies = Int where 3 <= it <= 12

test "every note is cued once, slides stay together, and every cut is warned of" (
  beats: List<[Beat; 3]>,
  ring: Ring,
  copies: Copies,
) {
  // Each of the three parts has a pitch of its own.
  var text = "meter 1/4", scored = List<(Int, Int, Bool)>()
  for part in 0..3 {
    own = beats.map(row => row[part])
    text += "\n{part_line("pipa", part, own)}"
    for at, beat in own {
      if beat is not :rest { scored.push((12 * part + 12, 4 * at, is_slid_into(own, at))) }
    }
  }

  plan = plan_for(text, "ring {ring}s\ncopies {copies}")
  var cued = List<(Int, Int, Bool)>(), cuts = 0
  for player in plan.players {
    for index, cue in player.cues {
      cued.push((cue.note.pitch, cue.note.start, cue.is_slid_into))
      if cue.slides_to is none and cue.end != cue.note.start + 4 + 4 * ring { cuts += 1 }
      if index > 0 { expect player.cues[index - 1].end <= cue.note.start }
      if cue.is_slid_into {
        before = player.cues[index - 1]
        expect before.note.pitch == cue.note.pitch and before.slides_to == cue.note.pitch
        expect before.end == cue.note.start
      }
    }
  }

  expect cued.sorted() == scored.sorted()
  expect plan.warnings().size == cuts
}
