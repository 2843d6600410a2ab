import ./ensemble
import ./helpers { full_plan }
import ./score

// Has notes at samples 2, 3 and 7, which last for 1, 2 and 2 samples.
fn soloist() -> Player {
  orchestra = ensemble.parse("rate 1\ninstrument pipa\ncommand pipa\nring 1s\ngain 50")
  full_plan(score.parse("pipa: r:2 A4:1 ~ A5 | r:3 pp C4:1", orchestra), orchestra).players[0]
}

test "each note is a line" {
  expect instructions(soloist()).lines()
    == ["1 attack 440.000 65 1 0 880.000", "2 slide 880.000 65 1 1 -", "3 attack 261.626 20 1 1 -"]
}

test "a note whose ring is cut is asked only for the part that's left" {
  orchestra = ensemble.parse("rate 1\ninstrument pipa\ncommand pipa\nring 3s\ncopies 1")
  player = full_plan(score.parse("pipa: A4 r A4 A4", orchestra), orchestra).players[0]
  expect instructions(player).lines()
    == ["1 attack 440.000 65 1 1 -", "2 attack 440.000 65 1 0 -", "3 attack 440.000 65 1 3 -"]
}

test "each dynamic is sent as its level" {
  orchestra = ensemble.parse("instrument erhu\ncommand erhu")
  piece = score.parse("meter 6/4\nerhu: pp A4 p A4 mp A4 mf A4 f A4 ff A4", orchestra)
  lines = instructions(full_plan(piece, orchestra).players[0])
  expect lines.lines().map(line => line.words().get(3) else "")
    == ["20", "35", "50", "65", "80", "100"]
}

// Returns the notes that are in the output, when it arrives in pieces of this size.
fn receive_in_pieces(output: [u8], piece_size: Size) -> (List<Sound>, Violation?) {
  player = soloist()
  var receiver = Receiver.new(), sounds = List<Sound>()
  for piece in output.chunks(piece_size) {
    var completed = List<Sound>()
    receiver.receive(player, piece, edit completed) catch e { return (sounds + completed, e) }
    sounds.append(completed)
  }

  (sounds, none)
}

test "the notes are the same however the output is split, even if they look like a mark" {
  output = concat([[0xfe, 0xff], "done 1\n", "donedone 2\n", [1, 0, 0, 1], "done 3\n"])
  (sounds, violation) = receive_in_pieces(output, each(1..32))
  expect violation is none
  expect sounds == [
    Sound { start: 2, gain: 50, samples: [-2] },
    Sound { start: 3, gain: 50, samples: [0x6f64, 0x656e] },
    Sound { start: 7, gain: 50, samples: [1, 256] },
  ]
}

test "a long, short, skipped or unmarked note is caught before it's delivered" {
  second = each("bbbbbbdone 2\n", "bbbdone 2\n", "", "bbbb")
  (sounds, violation) = receive_in_pieces("aadone 1\n{second}ccccdone 3\n", each(1, 99))
  expect sounds.size == 1 and violation == :miscount
}

test "output after the last note costs no note" {
  (sounds, violation) = receive_in_pieces("aadone 1\nbbbbdone 2\nccccdone 3\n!", each(1, 99))
  expect sounds.size == 3 and violation == :surplus
}

test "a process that begins partway numbers its notes from 1, and they keep their samples" {
  player = soloist()
  expect instructions(player, 2) == "1 attack 261.626 20 1 1 -\n"

  var receiver = Receiver.new(2), sounds = List<Sound>()
  receiver.receive(player, "a\0b\0done 1\n", edit sounds)
  expect sounds == [Sound { start: 7, gain: 50, samples: [97, 98] }]
}

test "a process that begins partway can't use the numbers of the whole part" {
  var receiver = Receiver.new(2), sounds = List<Sound>()
  expect receiver.receive(soloist(), "a\0b\0done 3\n", edit sounds) fails :miscount
}
