#!/usr/bin/env python3
"""Runs the built program, $PROGRAM, with real links, streams and folders as its output."""
import itertools
import os
import struct
import subprocess
from pathlib import Path

LOSS = b"error: erhu 1 exited with code 1; 1 note lost in measure 1\n"
NO_START = b"error: erhu 1 couldn't start (misspelled: no such file or folder); 1 note lost in measure 1\n"
OLD = b"the old track"

# When the erhu is mute, the track has just what this pipa plays.
PIPA = "sh -c 'yes pipa 2> /dev/null | head -c 352800; echo done 1'"
SAMPLES = b"pipa\n" * 70_560
HEADER = struct.pack(
    "<4sI8sIHHIIHH4sI", b"RIFF", 352_836, b"WAVEfmt ", 16, 1, 1, 44_100, 88_200, 2, 16, b"data", 352_800
)
DAMAGED = HEADER + SAMPLES


def render(out, command="false"):
    """Renders a note for the erhu, which runs `command`, and one for a pipa that works.

    A shell reads `out`, so it may end with a redirection.
    """
    Path("band").write_text(f"instrument erhu\ncommand {command}\ninstrument pipa\ncommand {PIPA}\n")
    Path("tune").write_text("erhu: A4:4\npipa: D3:4\n")
    line = f'set -o pipefail; "$PROGRAM" render band tune -o {out}'
    ended = subprocess.run(["bash", "-c", line], capture_output=True, timeout=60)
    return ended.returncode, ended.stderr


def kept(out):
    return f"error: erhu played no notes, so {out} was left as it was\n".encode()


def links_to(target):
    """Yields each chain of up to three links, which are absolute, relative or via a linked folder."""
    if not os.path.lexists("root"):
        os.symlink("/", "root")
    spellings = [os.path.abspath, os.path.relpath, lambda path: "root" + os.path.abspath(path)]
    for length in [1, 2, 3]:
        for chain in itertools.product(spellings, repeat=length):
            names = [target] + [f"link{number}" for number in range(length)]
            for spell, to, name in zip(chain, names, names[1:]):
                Path(name).unlink(missing_ok=True)
                os.symlink(spell(to), name)
            yield names[-1]


def test_a_free_name_and_each_kind_of_stream_get_all_of_a_mute_track():
    os.mkdir("takes")
    os.symlink("unborn", "dangling")
    os.mkfifo("pipe")
    for command, loss in [("false", LOSS), ("misspelled", NO_START)]:
        for out, saved in [
            ("takes/new", "takes/new"),
            ("dangling", "unborn"),
            ("- > take", "take"),
            ("/dev/fd/3 3> take", "take"),
            ("pipe & timeout 30 cat pipe > take; wait $!", "take"),
        ]:
            assert render(out, command) == (1, loss), out
            assert Path(saved).read_bytes() == DAMAGED, out
            os.remove(saved)
        assert render("/dev/null", command) == (1, loss)


def test_a_stream_gets_all_of_a_mute_track_however_links_lead_to_it():
    for stream, redirection, expected in [
        ("/dev/stdout", "> take", (DAMAGED, LOSS)),
        ("/dev/stdout", ">> take", (OLD + DAMAGED, LOSS)),
        ("/dev/stdout", "| cat > take", (DAMAGED, LOSS)),
        ("/dev/fd/1", ">> take", (OLD + DAMAGED, LOSS)),
        ("/proc/self/fd/1", ">> take", (OLD + DAMAGED, LOSS)),
        ("/dev/stderr", "--raw 2>> take", (OLD + LOSS + SAMPLES, b"")),
        ("/dev/fd/3", "3>&1 > /dev/null | cat > take", (DAMAGED, LOSS)),
    ]:
        for out in itertools.chain([stream, "/" + stream, os.path.relpath(stream)], links_to(stream)):
            Path("take").write_bytes(OLD)
            code, errors = render(f"{out} {redirection}")
            assert code == 1 and (Path("take").read_bytes(), errors) == expected, (stream, out, errors)


def test_a_file_gets_none_of_a_mute_track_however_links_lead_to_it():
    os.mkdir("takes")
    Path("takes/good").write_bytes(OLD)
    os.symlink("good", "takes/link")
    os.symlink("takes/link", "link-to-link")
    names = ["takes/good", "takes/link", "link-to-link", "/dev/.." + os.path.abspath("takes/good")]
    for out in itertools.chain(names, links_to("takes/good")):
        assert render(out) == (1, LOSS + kept(out)), out
        assert Path("takes/good").read_bytes() == OLD
        assert sorted(os.listdir("takes")) == ["good", "link"]


def test_the_file_behind_standard_output_is_a_stream_only_through_a_link():
    Path("take").write_bytes(OLD)
    assert render("take >> take") == (1, LOSS + kept("take"))
    assert Path("take").read_bytes() == OLD
    os.symlink("take", "link")
    assert render("link >> take") == (1, LOSS)
    assert Path("take").read_bytes() == OLD + DAMAGED


def test_a_saved_track_is_kept_when_its_folder_or_link_is_moved():
    for number, (out, command, saved) in enumerate([
        ("takes/a.wav", "mv takes keep", "keep/a.wav"),
        ("latest", "rm latest", "takes/a.wav"),
        ("latest", "ln -sf b.wav latest", "takes/a.wav"),
        ("latest", "rm latest; ln -s latest latest", "takes/a.wav"),
    ]):
        os.makedirs(f"{number}/takes")
        os.chdir(f"{number}")
        Path("takes/a.wav").write_bytes(OLD)
        os.symlink("takes/a.wav", "latest")
        ended = render(out, f"sh -c '{command}; false'")
        assert Path(saved).read_bytes() == OLD, command
        assert ended == (1, LOSS + kept(out)), ended
        assert os.listdir(Path(saved).parent) == ["a.wav"]
        os.chdir("..")


def test_an_instrument_is_not_overwritten():
    script = Path("erhu")
    script.write_text("#!/bin/sh\ntouch ran\n")
    script.chmod(0o755)
    os.link("erhu", "twin")
    for name in itertools.chain(["erhu", "twin", str(script.absolute())], links_to("erhu")):
        assert render(name, "./erhu") == (2, b"error: the track would overwrite ./erhu\n")
        assert render("erhu", f"sh {name}") == (2, f"error: the track would overwrite {name}\n".encode())
    assert script.read_text().startswith("#!") and not Path("ran").exists()


def test_a_stream_or_a_device_that_a_command_names_is_not_refused():
    os.symlink("/dev/stdout", "stream")
    os.mkfifo("pipe")
    command = "false /dev/null /dev/stdout /dev/fd/3 stream pipe take"
    for out in ["-", "/dev/stdout", "stream", "/dev/fd/3 3"]:
        assert render(f"{out}> take", command) == (1, LOSS), out
        assert Path("take").read_bytes() == DAMAGED
    assert render("/dev/null", command) == (1, LOSS)
    assert render("pipe & timeout 30 cat pipe > /dev/null; wait $!", command) == (1, LOSS)
    assert render("take >> take", "false /dev/stdout") == (1, LOSS + kept("take"))


def test_a_word_that_names_no_file_is_passed_over():
    Path("take").write_bytes(OLD)
    os.symlink("circle", "circle")
    words = f"'' . / circle take/ take/x take\0 {'x' * 300} {'x/' * 3000} /proc/self/mem /proc/self/fd/0"
    assert render("take", f"false\ninstrument unplayed\ncommand {words}") == (1, LOSS + kept("take"))


for name, test in list(globals().items()):
    if name.startswith("test_"):
        os.mkdir(name)
        os.chdir(name)
        test()
        os.chdir("..")
