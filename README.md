# orchestra

This Linux program turns a text score into a WAV file, using your own synthesizer commands as the instruments. It's meant for a composer for Chinese orchestra whose commands can each sound only one note at a time. It runs as few copies of each command as the music needs, and mixes their sound into one mono, 16-bit track. Every note begins on its scored sample, however slowly its command runs.

## A first piece

Build the program from the top of this project, and put it on your PATH:

    stet build -o tmp/orchestra
    PATH=$PWD/tmp:$PATH

A piece needs two files. The *ensemble file* says which command plays each instrument, and the *score* has the notes. This example uses `orchestra synth`, which is a simple stand-in for an `erhu`, a `dizi`, a `pipa` or a `ruan`.

    echo '
    instrument erhu
      command orchestra synth erhu
    instrument pipa
      command orchestra synth pipa
      ring 0.5s
    ' > tmp/duet.ensemble

    echo '
    meter 2/4
    erhu: A4 ~ B4 | D5:2 |
    pipa: D3   A3 | r:2  |
    ' > tmp/duet.score

    orchestra render tmp/duet.ensemble tmp/duet.score -o tmp/duet.wav
    orchestra plan tmp/duet.ensemble tmp/duet.score

`render` saves four seconds of music in tmp/duet.wav. `plan` runs nothing, and lists each copy's notes, with the samples at which they start and end:

    erhu 1: 3 notes
      measure 1: A4 0..44100
      measure 1: ~ B4 44100..88200
      measure 2: D5 88200..176400
    pipa 1: 1 note
      measure 1: D3 0..44100, rings until 66150
    pipa 2: 1 note
      measure 1: A3 44100..88200, rings until 110250

That listing shows three things that the rest of this page relies on.

- A *copy*, such as `pipa 2`, is one running instance of an instrument's command.
- A *phrase* is one note, or several that are joined by `~`, as the erhu's first two are. One copy plays the whole of it.
- A *ring* is the sound that goes on after a phrase's written end, as a plucked string's does. It keeps its copy busy, which is why this piece needs two pipas.

There's a longer piece in examples/:

    orchestra render examples/quartet.ensemble examples/jasmine.score -o tmp/jasmine.wav

## The score

A score has a line for each part, which begins with the name of its instrument:

    tempo 72        # quarter notes a minute (default 60)
    meter 2/4       # default 4/4

    erhu:   mf A4:1 B4:1/2 ~ D5 | E5:2 ~    |
    erhu.2: p F#4:2             | A4        |
    pipa:   D3+A3+D4:1 r        | A4:1/4*8  |

    erhu:   D5:2 |

Lines in one block play together, like a system on a printed page. A blank line, `tempo` or `meter` starts the next system, but a comment line doesn't. A part that's left out of a system rests. Every measure has to be full. A score with no measures is refused, while one of rests alone gives a silent track.

A `#` at the start of a word begins a comment. On a part's line, one that's followed at once by a capital A to G and a digit is refused, since `#F4` is likely to mean `F#4`. For a comment, put a space after the `#`.

| Write | For |
|-|-|
| `erhu:`, `erhu.2:` | a part, and another part for the same instrument |
| `C4`, `F#4`, `Bb3`, `r` | a note (C4 is middle C), or a rest |
| `A4:3/2` | a length in quarter notes, which holds until the part gives another (at first 1) |
| `D3+A3` | a chord |
| `A4:1/4*8` | eight strokes, as in a tremolo |
| `A4 ~ B4` | a slide, or a tie if the pitch is the same |
| `pp p mp mf f ff` | a level of 20, 35, 50, 65, 80 or 100, from here on (at first `mf`) |

## The ensemble file

Each instrument needs a `command`, and the other settings may be left out:

    rate 44100      # samples a second (this is the default)

    instrument erhu
      command orchestra synth erhu

    instrument pipa
      command orchestra synth pipa
      ring 0.8s     # how long it sounds after a phrase's written end (default 0s)
      copies 4      # cut off rings, with a warning, rather than run more (default no limit)
      gain 80       # percent (default 100)

`rate` may be given only once, and each of the other settings only once for an instrument. A ring lasts as long as you say here, and isn't measured from the sound.

A command is quoted as in a shell, but no shell runs it. It starts in the current folder with your rights, so read an ensemble file that someone sends you. A score can't name a command.

In both files, only LF or CRLF ends a line, so a comment runs on past a form feed or U+2028. Any other carriage return is refused, even in a comment.

## A passage, or some of the parts

This renders just the erhu, in four measures of the longer example:

    orchestra render examples/quartet.ensemble examples/jasmine.score --measures 5-8 --only erhu -o tmp/erhu.wav

`plan` and `render` take these options, alone or together:

| Write | For |
|-|-|
| `--measures 5-8` | a passage, with both ends included |
| `--measures 5`, `--measures 5-` | one measure, or from there to the last |
| `--only erhu` | all of an instrument's parts |
| `--only erhu:`, `--only erhu.2:`, `--only erhu.2` | one part |

Repeat `--only` for more parts. It never changes the track's length, so parts that are saved separately line up. The track runs from the passage's opening bar line to its closing one, with no fade, or to the end of the full track if the passage has the last measure. Clipping and a WAV file's limit go by this track.

A note is *heard* if its part is chosen, and it or its ring sounds in the passage. With neither option, every note is heard. Each phrase with a heard note is sent whole to a copy, and no other is. A ring ends where it does in the full piece, with a warning if it's cut, even by a note that isn't played. So if an instrument's sound depends only on the phrase, you get just the samples that those parts have in the full track.

The phrases that are sent get as few copies as they need, numbered from 1, and `plan` and all messages name those copies. Measures and samples keep their numbers from the full piece.

The whole of both files is still checked. A malformed range, a measure that the score doesn't have, and a name that matches none of its lines are refused too.

## Saving the track

`-o` names the WAV file, and `-o -` writes to standard output. With `--raw`, you get just the samples, with no header.

A render is refused before anything runs if its track would overwrite the score, the ensemble file, or an existing regular file that a whole word of any command names, even if that instrument isn't played:

    error: the track would overwrite ./erhu

A program that's found on the PATH, or a file that's named only inside a script, isn't protected. A stream or a device is never refused because a command names it.

The exit code is 0 for a whole track, 1 if notes were lost, 2 for a mistake in the input, and 3 if the output couldn't be written.

## When a copy fails

A copy fails if it can't start, exits too soon, is killed, or writes the wrong number of samples, which is a *miscount*. A slow copy is waited for as long as it takes, unless you put a limit on its silence, such as `--timeout 30s`.

If a copy fails, the others play on, and the track is saved without the notes that it hadn't finished:

    error: pipa 2 exited with code 7; 9 notes lost in measures 4-6, 12

Only heard notes count as lost, and only the passage's measures are named. If the copy had no heard note left, its failure is only a warning.

An instrument is *mute* if it has heard notes and all of them are lost, on all of its copies, as when its command is misspelled. If one is, and `-o` names a regular file that already exists, or a link to one, that file is kept. The last error names the first mute instrument in the ensemble file:

    error: erhu played no notes, so take.wav was left as it was

That holds whatever is moved or saved during the render. A name that stays free still gets the damaged track, and so do a device, a pipe and standard output, however links lead to the stream.

### Restarting a copy

With `render --restarts N`, each copy may be started again up to N times, from 0 (the default) to 100. A copy that fails by an exit, a signal, a miscount or `--timeout` then loses only the note that it failed on, and any that a slide or a tie joins on after it, since a phrase never changes process. The new process keeps the copy's name, and begins with its next phrase:

    error: pipa 1 exited with code 7; 1 note lost in measure 2
    warning: pipa 1 was restarted in measure 3

Each error has just what that failure lost, and the exit code is still 1. A copy isn't restarted if it has used up its restarts, its command couldn't start, or it would have no heard note to play. It then loses all of its remaining notes.

## Writing an instrument

A copy finds the sample rate in `ORCHESTRA_RATE`, and reads a line for each of its notes:

    NUMBER ONSET HERTZ LEVEL HOLD RING NEXT
    2 attack 493.883 65 18375 0 587.330
    3 slide 587.330 65 18375 0 -

HOLD is the note's written length in samples, and RING is how many more it rings for. ONSET is `slide` if the note carries on from the one before. NEXT is the frequency that it slides to, or `-`. The copy writes exactly HOLD + RING samples (signed, 16-bit, little-endian), then `done NUMBER` and a newline, and exits when its input ends. It never writes rests or keeps time. This is a whole instrument, which plays noise:

    #!/bin/sh
    while read number onset hertz level hold ring next; do
      head -c $((2 * (hold + ring))) /dev/urandom
      echo "done $number"
    done

Each process's notes are numbered from 1, even after a restart. Flush the output after each `done`: a process is taken to have failed on the first note that didn't arrive, so one that buffers can spend several restarts on one bad note.

When a command exits, any helpers that it started are killed. So a script with `synth > >(filter)` can lose its last notes, which is reported. `synth | filter` is safe.

Copies mustn't wait for each other, as on a shared lock. One that's ahead is held back for the others, so the render could hang.

A copy that's blocked on standard error, as under a pager, counts as silent, so `--timeout` can fail it.

A copy that's stopped, after a miscount, a timeout or a signal to the render, gets no chance to clean up.

## Large scores

A score isn't checked against the machine's limits, and all copies start at once. About 335 fit a hard limit of 1,024 open files. Any more fail to start, and their notes are reported lost. Running copies hold more files than new ones, so above about 200 a restart may fail to start in the same way.

An hour of music, with 500,000 notes on 101 copies of a trivial instrument, took about 17 seconds and 180 MB. Each copy's current note is kept whole in memory: 160 copies that ring for 10 seconds took 330 MB, and one note of an hour 610 MB.

## What's proved and what's tested

`stet prove` checks the proofs, and `stet test --scripts` runs the tests.

The proofs rely on three jobs that are only tested. The first is reading the two files and the options, which includes working out each note's sample. The second is connecting the steps, so that each process is started with its own copy's command and notes, and its output is credited to that copy. The third is keeping each copy's record of delivered notes and used restarts intact.

**Who plays what.** It's proved that the plan has exactly the phrases with a heard note. Each is planned once, whole and as scored, on one copy of its own instrument, and no copy has two notes at once. An instrument keeps to its `copies`, and has no more than its busiest moment needs. The listing, and the lines that are sent to each copy, are only tested.

**Rings.** It's proved that a ring is cut only when more phrases would sound than `copies` allows, and that a warning is written for each cut in the plan. The warning's words are only tested.

**Passages.** It's proved that a passage covers exactly the samples of its measures, and that each ring ends where it does in the full piece. It's only tested that a name picks the right parts, and that passages laid end to end give the full track.

**The mix.** It's proved that the mix waits for every note that a copy still owes, and that each accepted note goes in once, on its scored sample and with its instrument's gain. Each mixed sample is the sum of the notes that sound there, rounded and clipped. It's only tested that correct output is accepted and read as the right samples, and that the whole mix reaches the file with the right header.

**Failures.** It's proved that a copy which exits with notes unplayed counts as failed, and that nothing more from a failed process is mixed. The error for its lost notes names that copy, and exactly the measures of the passage in which they would have sounded. Noticing a miscount or a timeout, counting the lost notes and printing the error are only tested.

**Restarts.** It's proved that a restart comes after the old process has exited, and begins at the start of a later phrase. Each undelivered note goes either to the report or to the new process, and never to both. It's only tested that a restart which is due is made, at the very next phrase, and that a copy has no more than `--restarts` of them in all.

**Saved tracks.** It's proved that the search for a mute instrument finds one exactly when there is one, and that a render which is told of one never makes the call that replaces a file. It's only tested that the render is told, that a file isn't mistaken for a stream, that your other files aren't overwritten, and that a signal or a full disk never leaves half a track in place of the old one.

Take everything else on this page as tested at most, including the refusals and the exit codes. No proof says that a run ends, or that it can't crash on one of its own internal checks.

## Finding your way in the code

In the code a copy is a *player*, since `copy` is a keyword in Stet. src/main.stet takes a piece through these modules, in order:

1. `ensemble` and `score` read the two files. A `Score` is a list of phrases, with each note's samples.
2. `schedule` books every phrase of the full piece, which settles where each ring ends. It asks `seating` which of an instrument's players gets each phrase.
3. `excerpt` turns `--measures` and `--only` into a passage and a set of parts.
4. `plan` keeps the phrases with a heard note, and gives each `Player` its notes as cues. The `plan` command stops here.
5. `conductor` runs a process for each player. `protocol` is what passes through the pipes, `progress` records what each player has delivered or lost, and `mixer` adds the notes up.
6. `output` saves the track or streams it. Before anything runs, `overwrite` refuses an output that would destroy another file.

A module's own tests are beside it. Those in src/scenes/ run the whole program on a simulated machine, with a file for each subject, and the scripts in test/ run the built program with real files and processes. NOTES.md has the rules that must always hold, and the finer ones that this page leaves out.
