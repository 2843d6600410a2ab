// When an instrument is mute, and that the render then replaces no saved track.
import exec { Script }
import file_details
import io
import sim
import server/scenarios { CommandResult, read_file, read_file_bytes, run_command, write_file }
import /src/ensemble
import /src/helpers { full_plan }
import /src/score
import ./fakes {
  Conduct, Mishap, cast, cast_duo, cast_in_turn, long_slide, note, pipa_notes, plays,
  telltale_notes, whole_duo,
}
import ./stage { damaged, duo, file_names, on_stage, solo, track, trio, wav_file }

with scenarios

test "a misspelled command leaves a saved track as it was, but not standard output" {
  on_stage(duo, () => {
    write_file("band", "rate 2\ninstrument pipa\ncommand pipa\ninstrument erhu\ncommand erho")
    write_file("tune", "pipa: D4:4 |\nerhu: A4:2 B4 |\n")
    write_file("take.wav", "old track")
    Exec.register("pipa", Script { steps: [note(1, "AAAAAAAA")] })
    Exec.register("erho", Script { runnable: false })

    loss = "erhu 1 couldn't start (erho: not a program); 2 notes lost in measure 1"
    out = each("take.wav", "./take.wav")
    ended = run_command("render band tune -o {out}")
    expect read_file_bytes("take.wav") == "old track".bytes
    expect file_names() == ["band", "take.wav", "tune"]
    expect ended == CommandResult {
      exit_code: 1,
      stderr: "error: {loss}\nerror: erhu played no notes, so {out} was left as it was\n",
    }

    expect run_command("render band tune --raw -o -") == damaged("AAAAAAAA", ["error: {loss}"])
  })
}

test "the mute instrument that's named is the first in the ensemble file that has notes" {
  on_stage(duo, () => {
    write_file(
      "band",
      "rate 2\ninstrument dizi\ncommand false\ninstrument ruan\ncommand true\n"
        + "instrument erhu\ncommand false",
    )
    write_file("tune", "erhu: A4:4 |\nruan: D3+A3:4 |\n")
    write_file("take.wav", "old track")
    Exec.register("false", Script { code: 1 })
    Exec.register("true", Script {})

    ended = run_command("render band tune --raw -o take.wav")
    expect read_file("take.wav") == "old track" and ended.exit_code == 1
    expect ended.stderr.ends_with("\nerror: ruan played no notes, so take.wav was left as it was\n")
  })
}

test "one delivered note, even a silent one, lets a damaged track replace the saved one" {
  on_stage(duo, () => {
    write_file("tune", "erhu: A4:2 B4 |\n")
    write_file("take.wav", "old track")
    letters = each("AAAA", "....")
    cast(Script { code: 7, steps: [note(1, letters)] }, Script { runnable: false })

    expect run_command("render band tune --raw -o take.wav")
      == damaged("", ["error: erhu 1 exited with code 7; 1 note lost in measure 1"])
    expect read_file("take.wav") == track("{letters}....")
  })
}

test "a saved track is replaced just when each instrument delivers a note on some copy" {
  // Each instrument has two copies, with two notes each.
  delivered = [each(0, 1), each(0, 2), each(0, 2), each(0, 1)]
  mishap = each(Mishap.all)
  chords = "erhu: A4+A5:2 B4+B5\npipa: D3+A3 r E3+B3 r"
  orchestra = ensemble.parse(duo.band)
  planned = full_plan(score.parse(chords, orchestra), orchestra)
  on_stage(duo, () => {
    write_file("tune", chords)
    write_file("saved", "the old track")
    [as_new, over_saved] = ["new", "saved"].map(out => {
      for index, player in planned.players {
        conduct = Conduct { pause: :brief, mishap: (mishap, delivered[index]) }
        script = conduct.script(telltale_notes(index, player.cues))
        Exec.register_once(player.instrument.name, script)
      }

      run_command("render band tune -o {out} --timeout 3s")
    }) else panic("there are two renders")

    expect as_new.exit_code == 1 and over_saved.exit_code == 1
    expect file_names() == ["band", "new", "saved", "tune"]
    totals = [("erhu", delivered[..2].sum()), ("pipa", delivered[2..].sum())]
    if totals.first_where(total => total.1 == 0) is some((mute, _)) {
      expect read_file_bytes("saved") == "the old track".bytes
      expect over_saved.stderr
        == as_new.stderr + "error: {mute} played no notes, so saved was left as it was\n"
    } else {
      expect read_file_bytes("saved") == read_file_bytes("new")
      expect over_saved.stderr == as_new.stderr
    }
  })
}

test "notes that lead into the passage don't keep an instrument from being mute" {
  on_stage(trio, () => {
    write_file("take.wav", "old track")
    Exec.register("erhu", Script { code: 7, steps: copy long_slide()[..2] })
    expect run_command("render band tune --only erhu: --measures 2 -o take.wav") == CommandResult {
      exit_code: 1,
      stderr: "error: erhu 1 exited with code 7; 2 notes lost in measure 2\n"
        + "error: erhu played no notes, so take.wav was left as it was\n",
    }

    expect read_file("take.wav") == "old track"
  })
}

test "an instrument with no heard notes isn't run, so it isn't mute" {
  on_stage(trio, () => {
    write_file("tune", "erhu: A4:4 | r\npipa: r:4 | D3")
    write_file("take.wav", "old track")
    cast(Script { steps: [note(1, "ABCD")] }, Script { runnable: false })
    expect run_command("render band tune --measures 1 --raw -o take.wav") == CommandResult {}
    expect read_file("take.wav") == track("ABCD")
  })
}

test "an instrument is mute only if none of its processes delivered a heard note" {
  // The first note only leads into the passage.
  (first, second, saved) = each(
    ("AAAA BB", "", track("BB..")),
    ("AAAA", "D", track("...D")),
    ("", "D", track("...D")),
    ("AAAA", "", "old track"),
  )
  on_stage(solo("pipa: A4:4 ~ | B4:2 ~ C5:1 D5 |"), () => {
    cast_in_turn("pipa", [first, second].map(notes => plays(notes.words().map(word => "{word}"))))
    write_file("take.wav", "old track")
    expect run_command("render band tune --restarts 1 --measures 2 --raw -o take.wav").exit_code
      == 1
    expect read_file("take.wav") == saved and Exec.calls.size == 2
  })
}

test "whichever file call fails, a mute instrument doesn't change a saved track" {
  on_stage(duo, () => {
    cast(Script { runnable: false }, Script { steps: pipa_notes() })
    write_file("saved", "the old track")
    file_details.make_symlink("saved", "link")
    out = each("saved", "link")
    calls_before = each(0..60)
    scenarios.main_host().edit_disk(disk => { disk.failing_calls = [calls_before] })
    expect run_command("render band tune -o {out}").exit_code != 0
    expect read_file_bytes("saved") == "the old track".bytes
  })
}

test "a mute render keeps a track that another render saves while it plays" {
  on_stage(duo, () => {
    write_file("broken", duo.band.replace("command erhu", "command erho"))
    Exec.register("erho", Script { code: 7, steps: [:sleep(5s)] })
    cast_duo()

    mute = scenarios.start_command("render broken tune -o out")
    scenarios.wait(1s)
    expect run_command("render band tune -o out") == CommandResult {}
    expect mute.wait_for_exit(1m) == 1
    expect read_file_bytes("out") == wav_file(whole_duo)
    expect file_names() == ["band", "broken", "out", "tune"]
  })
}

test "a mute render keeps a track whose folder is renamed while it plays" {
  on_stage(duo, () => {
    write_file("takes/a.wav", "the old track")
    cast(Script { code: 7, steps: [:sleep(2s)] }, Script { steps: pipa_notes() })

    mute = scenarios.start_command("render band tune -o takes/a.wav")
    scenarios.wait(1s)
    io.rename("takes", "keep")
    expect mute.wait_for_exit(1m) == 1
    expect read_file_bytes("keep/a.wav") == "the old track".bytes
    expect mute.stderr()
      .ends_with("error: erhu played no notes, so takes/a.wav was left as it was\n")
    expect file_names() == ["band", "keep/a.wav", "tune"]
  })
}

test "a mute render keeps a track that's saved while it syncs its own" {
  on_stage(duo, () => {
    cast(Script { code: 7 }, Script { steps: pipa_notes() })
    scenarios.set_disk_fault(:slow(10s))
    mute = scenarios.start_command("render band tune -o new.wav")
    scenarios.wait_for(10m, () => {
      file_names().any(name => read_file_bytes(name) == wav_file(" . ...wxyz....  "))
    })

    expect read_file_bytes("new.wav") is none
    write_file("new.wav", "the good track")
    expect mute.wait_for_exit(10m) == 1
    expect read_file_bytes("new.wav") == "the good track".bytes
    expect mute.stderr().ends_with("error: erhu played no notes, so new.wav was left as it was\n")
  })
}

test "a mute render and a good one to the same new name act as if they took turns" {
  on_stage(duo, () => {
    write_file("broken", duo.band.replace("command erhu", "command erho"))
    Exec.register("erho", Script { code: 7 })
    cast_duo()
    scenarios.check_concurrent("render broken tune -o out", "render band tune -o out")
  })
}

// What the composer or another program may do around takes/a.wav, which `latest` links to. `shelf`
// is a link to its folder.
type Meddling =
  | saves_track
  | moves_track
  | moves_folder
  | swaps_folder
  | removes_link
  | points_link_at_free_name
  | points_link_at_track
  | points_folder_link_elsewhere

fn Meddling.happen(self) {
  match self {
    :saves_track => {
      Meddling.moves_track.happen()  // So that a track which got there first is still counted.
      io.copy_file("others/a.wav", "takes/a.wav")
    }
    :moves_track => if io.exists("takes/a.wav") { io.rename("takes/a.wav", "takes/b.wav") }
    :moves_folder => io.rename("takes", "keep")
    :swaps_folder => expect io.swap("takes", "others")
    :removes_link => io.remove("latest")
    :points_link_at_free_name => repoint("latest", "free.wav")
    :points_link_at_track => repoint("latest", "others/a.wav")
    :points_folder_link_elsewhere => repoint("shelf", ".")
  }
}

fn repoint(link: Path, target: Path) {
  io.remove(link)
  file_details.make_symlink(target, link)
}

fn count_files(contents: [u8]) -> Int {
  file_names().count(name => read_file_bytes(name) == contents)
}

test "a mute render replaces no track, whatever is moved or saved at whichever moment" {
  (out, meddling) = (each("takes/a.wav", "latest", "shelf/a.wav"), each(Meddling.all))
  (is_saved, operation) = (each(false, true), each(1..=50))
  on_stage(duo, () => {
    io.make_folders("takes")
    write_file("others/a.wav", "a good track")
    if is_saved { write_file("takes/a.wav", "a good track") }
    file_details.make_symlink("takes/a.wav", "latest")
    file_details.make_symlink("takes", "shelf")
    cast(Script { code: 7 }, Script { steps: pipa_notes() })

    (ended, good_tracks) = sim.pause_at_file_operation(
      operation,
      1m,
      () => run_command("render band tune -o {out}"),
      _ => {
        meddling.happen() catch e { panic("{e}") }
        count_files("a good track")
      },
    )

    if operation == 50 { expect good_tracks is none }  // So no moment was left out.
    good = count_files("a good track")
    expect good == (good_tracks else if is_saved { 2 } else { 1 })

    // The damaged track is saved whole, or else the last error says why it isn't.
    saved = count_files(wav_file(" . ...wxyz....  "))
    expect file_names().size == ["band", "tune"].size + good + saved
    if good_tracks is none {
      expect saved == if is_saved { 0 } else { 1 }
    }

    if Exec.calls.is_empty() {
      expect ended.exit_code == 3 and saved == 0 and good_tracks is not none
      return
    }

    loss = "error: erhu 1 exited with code 7; 3 notes lost in measures 1, 4\n"
    kept = if saved == 0 {
      "error: erhu played no notes, so {out} was left as it was\n"
    } else {
      ""
    }

    expect ended == CommandResult { exit_code: 1, stderr: loss + kept }
  })
}
