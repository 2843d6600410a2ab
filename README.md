# orchestra

Plays a text score on synthesizer commands that can each sound one note at a time. It runs as few copies of each as the music needs, keeps slides and ringing tails with the right copy, and mixes their piped samples into one mono, 16-bit track. It's for Linux.

    stet build -o tmp/orchestra
    PATH=$PWD/tmp:$PATH
    orchestra plan examples/quartet.ensemble examples/jasmine.score
    orchestra render examples/quartet.ensemble examples/jasmine.score -o tmp/jasmine.wav

- `plan` lists each copy's notes and their samples, and runs nothing.
- `render` writes a WAV file. `-o -` writes to standard output, and `--raw` leaves out the header. It waits for a slow copy as long as that takes, unless you pass a limit on its silence, such as `--timeout 30s`.
- `synth erhu` (or `dizi`, `pipa`, `ruan`) is a simple stand-in instrument, which the example uses.

If a copy fails, the others play on, and the track is saved without the notes that it hadn't finished:

    error: pipa 2 exited with code 7; 9 notes lost in measures 4-6, 12

The exit code is 0 for a whole track, 1 if notes were lost, 2 for a mistake in the input, and 3 if the output couldn't be written.

## The ensemble file

    rate 44100      # samples a second (this is the default)

    instrument erhu
      command orchestra synth erhu

    instrument pipa
      command orchestra synth pipa
      ring 0.8s     # how long it sounds after a phrase's written end (default 0s)
      copies 4      # cut off rings, with a warning, rather than run more (default no limit)
      gain 80       # percent (default 100)

A command is quoted as in a shell, but no shell runs it. It starts in the current folder with your rights, so read an ensemble file that someone sends you. A score can't name a command.

## The score

    tempo 72        # quarter notes a minute (default 60)
    meter 2/4       # default 4/4

    erhu:   mf A4:1 B4:1/2 ~ D5 | E5:2 ~    |
    erhu.2: p F#4:2             | A4        |
    pipa:   D3+A3+D4:1 r        | A4:1/4*8  |

    erhu:   D5:2 |

Lines in one block play together, like a system on a printed page. A blank line, `tempo` or `meter` starts the next system, and a part that's left out of one rests. Every measure has to be full.

| Write | For |
|-|-|
| `erhu:`, `erhu.2:` | a part, and another part for the same instrument |
| `C4`, `F#4`, `Bb3`, `r` | a note (C4 is middle C), or a rest |
| `A4:3/2` | a length in quarter notes, which holds until the part gives another (at first 1) |
| `D3+A3` | a chord |
| `A4:1/4*8` | eight strokes, as in a tremolo |
| `A4 ~ B4` | a slide, or a tie if the pitch is the same |
| `pp p mp mf f ff` | a level of 20, 35, 50, 65, 80 or 100, from here on (at first `mf`) |

## Writing an instrument

A copy finds the sample rate in `ORCHESTRA_RATE`, and reads a line for each of its notes:

    NUMBER ONSET HERTZ LEVEL HOLD RING NEXT
    2 attack 493.883 65 18375 0 587.330
    3 slide 587.330 65 18375 0 -

ONSET is `slide` if the note carries on from the one before. NEXT is the frequency that it slides to, or `-`. The copy writes exactly HOLD + RING samples (signed, 16-bit, little-endian), then `done NUMBER` and a newline, and exits when its input ends. It never writes rests or keeps time. This is a whole instrument, which plays noise:

    #!/bin/sh
    while read number onset hertz level hold ring next; do
      head -c $((2 * (hold + ring))) /dev/urandom
      echo "done $number"
    done

## What's proved and what's tested

Proved, for any phrases that the scheduler seats:
- Each phrase gets one copy, and no copy gets two that overlap.
- A phrase always keeps its written length. It keeps its ring too, unless the instrument uses all the `copies` that it's allowed.
- No fewer copies could play everything uncut, since at some moment that many phrases sound together. With no limit on copies, the scheduler never refuses.

Also proved: before it's rounded to 16 bits, each block of the mix is the exact sum of the notes that it's given, each counted from its own starting sample.

Only tested: reading the files, and working out each note's sample; turning seated phrases into each copy's lines, with slides kept together; the warning for every cut ring; that a ring is cut or a score refused only when the limit forces it; that the processes' timing doesn't change the track; the measures named for a failure; and that a signal, a crash or a full disk never leaves half a file.

Checked at run time: no note arrives after its place in the track has been mixed.

An hour of music, with 500,000 notes on 101 copies of a trivial instrument, took about 17 seconds and 180 MB. Each copy's current note is kept whole in memory.
