#!/usr/bin/env python3
"""Runs the built program, $PROGRAM, with real processes and pipes. It starts in an empty folder."""
import array
import io
import os
import signal
import subprocess
import time
import wave
from pathlib import Path

PROGRAM = os.environ["PROGRAM"]

# Every sample of a note is its frequency, so the track shows just where each note landed.
INSTRUMENT = """
import os, struct, sys, time
habit = sys.argv[1]
assert os.environ["ORCHESTRA_RATE"] == "48000"
with open("pids", "a") as pids:
    pids.write(f"{os.getpid()}\\n")
for line in sys.stdin:
    number, onset, hertz, level, hold, ring, target = line.split()
    sound = struct.pack("<h", round(float(hertz))) * (int(hold) + int(ring))
    sys.stdout.buffer.write(sound[:101])
    if habit != "buffers":
        sys.stdout.buffer.flush()
    if habit == "dawdles":
        time.sleep(0.1)
    if habit == "hangs" and number == "3":
        time.sleep(60)
    while habit == "waits" and not os.path.exists("go"):
        time.sleep(0.02)
    if habit == "crashes" and number == "3":
        print("a string broke", file=sys.stderr, flush=True)
        os.kill(os.getpid(), 9)
    if habit.endswith("-high") and hertz == "880.000":
        if habit == "dies-high":
            os.kill(os.getpid(), 9)
        sound += b"xx"
    sys.stdout.buffer.write(sound[101:] + f"done {number}\\n".encode())
    if habit == "tallies":
        with open("tally", "a") as tally:
            tally.write(".")
"""

SONG = """meter 2/4
erhu: A4 ~ A5 | r:2  | A4 | r | A5
pipa: A2 A3   | r A2 | r:2 | r | r:1 A3
"""
ERHU_SECONDS = [440, 880, 0, 0, 440, 440, 0, 0, 880, 880, 0]
PIPA_SECONDS = [110, 330, 220, 110, 110, 0, 0, 0, 0, 220, 220]


def start(erhu_habit, *options, song=SONG, pipa_habit="buffers"):
    Path("pids").write_text("")
    Path("instrument.py").write_text(INSTRUMENT)
    Path("song").write_text(song)
    Path("duo").write_text(f"""
        rate 48000
        instrument erhu
          command sh -c 'python3 instrument.py {erhu_habit}; exit $?'
        instrument pipa
          command python3 instrument.py {pipa_habit}
          ring 1s
    """)
    command = [PROGRAM, "render", "duo", "song", "-o", "out.wav", *options]
    return subprocess.Popen(command, stderr=subprocess.PIPE, text=True)


def finish(process):
    _, errors = process.communicate(timeout=60)
    return process.returncode, errors


def started_pids():
    return Path("pids").read_text().split()


def wav_file(samples):
    """What Python's own writer makes of the samples, which checks the fields that its reader skips."""
    file = io.BytesIO()
    with wave.open(file, "wb") as track:
        track.setparams((1, 2, 48000, 0, "NONE", ""))
        track.writeframes(samples)
    return file.getvalue()


def expect_track(*parts):
    with wave.open("out.wav") as track:
        assert track.getparams()[:3] == (1, 2, 48000)
        samples = track.readframes(track.getnframes())
    assert Path("out.wav").read_bytes() == wav_file(samples)
    assert samples == b"".join(array.array("h", [sum(levels)]) * 48000 for levels in zip(*parts))


def test_notes_land_on_their_samples():
    for habit in ["buffers", "dawdles"]:
        assert finish(start(habit)) == (0, "")
        expect_track(ERHU_SECONDS, PIPA_SECONDS)
        assert len(started_pids()) == 3


def test_a_crash_loses_only_the_unfinished_notes():
    code, errors = finish(start("crashes"))
    assert code == 1
    assert errors.startswith("a string broke\n")
    assert errors.endswith("error: erhu 1 exited with code 137; 2 notes lost in measures 3, 5\n")
    expect_track([440, 880] + [0] * 9, PIPA_SECONDS)


def test_copies_that_fail_together_are_each_restarted_at_their_next_phrase():
    song = "meter 2/4\npipa: A5+A5 ~ A4+A4 | r:2 | A2+A3:1 r | A5+A5 r | A2+A3 r | A5+A5 r | A2+A3 r"
    for habit, fault in [
        ("dies-high", "was killed by signal 9"),
        ("miscounts-high", "didn't write the samples that it was asked for, followed by `done`"),
    ]:
        code, errors = finish(start("buffers", "--restarts", "2", song=song, pipa_habit=habit))
        assert code == 1
        for name in ["pipa 1", "pipa 2"]:
            assert [line for line in errors.splitlines() if name in line] == [
                f"error: {name} {fault}; 2 notes lost in measures 1-2",
                f"warning: {name} was restarted in measure 3",
                f"error: {name} {fault}; 1 note lost in measure 4",
                f"warning: {name} was restarted in measure 5",
                f"error: {name} {fault}; 2 notes lost in measures 6-7",
            ], errors
        expect_track([0, 0, 0, 0, 330, 330, 0, 0, 330, 330, 0, 0, 0, 0])
        assert len(started_pids()) == 6
        wait_until(lambda: not any(Path("/proc", pid).exists() for pid in started_pids()))


def test_a_part_that_overfills_both_pipes():
    assert finish(start("buffers", song="erhu: " + "A4:1/500*2000 | " * 50)) == (0, "")
    expect_track([440] * 200)


def wait_until(condition):
    deadline = time.monotonic() + 30
    while not condition():
        assert time.monotonic() < deadline
        time.sleep(0.02)


def test_a_signal_keeps_the_old_track_and_leaves_nothing_behind():
    Path("out.wav").write_text("the old track")
    for number in [signal.SIGINT, signal.SIGTERM, signal.SIGHUP]:
        signal.signal(number, signal.SIG_DFL)  # In case this script was started with it ignored.
        process = start("hangs")
        wait_until(lambda: len(started_pids()) == 3)
        process.send_signal(number)
        assert finish(process) == (-number, "error: interrupted\n")
        assert Path("out.wav").read_text() == "the old track"
        assert sorted(os.listdir()) == ["duo", "instrument.py", "out.wav", "pids", "song"]
        wait_until(lambda: not any(Path("/proc", pid).exists() for pid in started_pids()))


def test_a_render_that_is_paused_loses_no_notes():
    process = start("waits", "--timeout", "5s")
    wait_until(lambda: len(started_pids()) == 3)
    time.sleep(0.3)
    process.send_signal(signal.SIGSTOP)
    time.sleep(6)
    process.send_signal(signal.SIGCONT)
    time.sleep(0.3)
    Path("go").touch()  # The erhu has stood still too, as it would in a container that's paused.
    ended = finish(process)
    assert ended == (0, ""), ended
    expect_track(ERHU_SECONDS, PIPA_SECONDS)
    Path("go").unlink()


def test_a_fast_copy_is_held_back_for_a_slow_one():
    # The pipa has 1,000 notes of two seconds each, which would take 192 MB to keep.
    song = "meter 2/4\nerhu: A4:2 |" + " r |" * 999 + "\npipa:" + " A2:1 r |" * 1000
    tally = Path("tally")
    tally.write_text("")
    process = start("waits", song=song, pipa_habit="tallies")
    try:
        # Six notes reach past the 2^19 samples that a copy may lead by.
        wait_until(lambda: tally.stat().st_size >= 6)
        time.sleep(2)
        notes_ahead = tally.stat().st_size
    finally:
        Path("go").touch()
    assert finish(process) == (0, "")
    unmixed_bytes = 16 * os.sysconf("SC_PAGESIZE") + 65536  # A full pipe, and one read from it.
    assert notes_ahead <= 6 + unmixed_bytes // 192_000, f"the pipa got {notes_ahead} notes ahead"
    expect_track([440, 440] + [0] * 1998, [110] * 2000)
    tally.unlink()
    Path("go").unlink()


for name, test in list(globals().items()):
    if name.startswith("test_"):
        test()
