# orchestra

Plays a text score on synthesizer commands that can each sound one note at a time. It runs as few copies of each as the music needs, keeps slides and ringing tails with the right copy, and mixes their piped samples into one mono, 16-bit track. It's for Linux.

    stet build -o tmp/orchestra
    PATH=$PWD/tmp:$PATH
    orchestra plan examples/quartet.ensemble examples/jasmine.score
    orchestra render examples/quartet.ensemble examples/jasmine.score -o tmp/jasmine.wav

- `plan` lists each copy's notes and their samples, and runs nothing.
- `render` writes a WAV file. `-o -` writes to standard output, and `--raw` leaves out the header. It waits for a slow copy as long as that takes, unless you pass a limit on its silence, such as `--timeout 30s`.
- `synth erhu` (or `dizi`, `pipa`, `ruan`) is a simple stand-in instrument, which the example uses.

If a copy fails, the others play on, and the track is saved without the notes that it hadn't finished:

    error: pipa 2 exited with code 7; 9 notes lost in measures 4-6, 12

An instrument is *mute* if it has notes in the track and all of them are lost, on all of its copies. If one is, and `-o` names a regular file that already exists, or a link to one, that file is kept. The last error names the first mute instrument in the ensemble file:

    error: erhu played no notes, so take.wav was left as it was

That holds whatever is moved or saved during the render. A name that stays free still gets the damaged track, and so do a device, a pipe and standard output, however links lead to the stream.

A render is refused before anything runs if its track would overwrite the score, the ensemble file, or an existing regular file that a whole word of any command names, even if that instrument isn't played:

    error: the track would overwrite ./erhu

A program that's found on the PATH, or a file that's named only inside a script, isn't protected. A stream or a device is never refused because a command names it.

The exit code is 0 for a whole track, 1 if notes were lost, 2 for a mistake in the input, and 3 if the output couldn't be written.

In both of the files below, lines end with LF or CRLF. Any other carriage return is refused, even in a comment.

## Restarting a copy

With `render --restarts N`, each copy may be started again up to N times, from 0 (the default) to 100. A copy that fails by an exit, a signal, a miscount or `--timeout` then loses only the note that it failed on, and any that a slide or a tie joins on after it, since a phrase never changes process. The new process keeps the copy's name, and begins with its next phrase:

    error: pipa 1 exited with code 7; 1 note lost in measure 2
    warning: pipa 1 was restarted in measure 3

Each error has just what that failure lost, and the exit code is still 1. A copy isn't restarted if it has used up its restarts, its command couldn't start, or it would have no heard note to play. It then loses all of its remaining notes.

## A passage, or some of the parts

    orchestra render examples/quartet.ensemble examples/jasmine.score --measures 5-8 --only erhu -o tmp/erhu.wav

`plan` and `render` take these options, alone or together:

| Write | For |
|-|-|
| `--measures 5-8` | a passage, with both ends included |
| `--measures 5`, `--measures 5-` | one measure, or from there to the last |
| `--only erhu` | all of an instrument's parts |
| `--only erhu:`, `--only erhu.2:`, `--only erhu.2` | one part |

Repeat `--only` for more parts. It never changes the track's length, so parts that are saved separately line up. The track runs from the passage's opening bar line to its closing one, with no fade, or to the end of the full track if the passage has the last measure. Clipping and a WAV file's limit go by this track.

A note is *heard* if its part is chosen, and it or its ring sounds in the passage. Each phrase with a heard note is sent whole, and no other is. A ring ends where it does in the full piece, with a warning if it's cut, even by a note that isn't played. So if an instrument's sound depends only on the phrase, you get just the samples that those parts have in the full track.

The phrases that are sent get as few copies as they need, numbered from 1, and `plan` and all messages name those copies. Measures and samples keep their numbers from the full piece. If a copy fails, only heard notes count as lost, and only the passage's measures are named. If it had no heard note left, that's only a warning.

The whole of both files is still checked. A malformed range, a measure that the score doesn't have, and a name that matches none of its lines are refused too.

## The ensemble file

    rate 44100      # samples a second (this is the default)

    instrument erhu
      command orchestra synth erhu

    instrument pipa
      command orchestra synth pipa
      ring 0.8s     # how long it sounds after a phrase's written end (default 0s)
      copies 4      # cut off rings, with a warning, rather than run more (default no limit)
      gain 80       # percent (default 100)

`rate` may be given only once, and each of the other settings only once for an instrument.

A command is quoted as in a shell, but no shell runs it. It starts in the current folder with your rights, so read an ensemble file that someone sends you. A score can't name a command.

## The score

    tempo 72        # quarter notes a minute (default 60)
    meter 2/4       # default 4/4

    erhu:   mf A4:1 B4:1/2 ~ D5 | E5:2 ~    |
    erhu.2: p F#4:2             | A4        |
    pipa:   D3+A3+D4:1 r        | A4:1/4*8  |

    erhu:   D5:2 |

Lines in one block play together, like a system on a printed page. A blank line, `tempo` or `meter` starts the next system, but a comment line doesn't. A part that's left out of a system rests. Every measure has to be full. A score with no measures is refused, while one of rests alone gives a silent track.

A `#` at the start of a word begins a comment. On a part's line, one that's followed at once by a capital A to G and a digit is refused, since `#F4` is likely to mean `F#4`. For a comment, put a space after the `#`.

| Write | For |
|-|-|
| `erhu:`, `erhu.2:` | a part, and another part for the same instrument |
| `C4`, `F#4`, `Bb3`, `r` | a note (C4 is middle C), or a rest |
| `A4:3/2` | a length in quarter notes, which holds until the part gives another (at first 1) |
| `D3+A3` | a chord |
| `A4:1/4*8` | eight strokes, as in a tremolo |
| `A4 ~ B4` | a slide, or a tie if the pitch is the same |
| `pp p mp mf f ff` | a level of 20, 35, 50, 65, 80 or 100, from here on (at first `mf`) |

## Writing an instrument

A copy finds the sample rate in `ORCHESTRA_RATE`, and reads a line for each of its notes:

    NUMBER ONSET HERTZ LEVEL HOLD RING NEXT
    2 attack 493.883 65 18375 0 587.330
    3 slide 587.330 65 18375 0 -

ONSET is `slide` if the note carries on from the one before. NEXT is the frequency that it slides to, or `-`. The copy writes exactly HOLD + RING samples (signed, 16-bit, little-endian), then `done NUMBER` and a newline, and exits when its input ends. It never writes rests or keeps time. This is a whole instrument, which plays noise:

    #!/bin/sh
    while read number onset hertz level hold ring next; do
      head -c $((2 * (hold + ring))) /dev/urandom
      echo "done $number"
    done

Each process's notes are numbered from 1, even after a restart. Flush the output after each `done`: a process is taken to have failed on the first note that didn't arrive, so one that buffers can spend several restarts on one bad note.

When a command exits, any helpers that it started are killed. So a script with `synth > >(filter)` can lose its last notes, which is reported. `synth | filter` is safe.

Copies mustn't wait for each other, as on a shared lock. One that's ahead is held back for the others, so the render could hang.

A copy that's blocked on standard error, as under a pager, counts as silent, so `--timeout` can fail it.

A copy that's stopped, after a miscount, a timeout or a signal to the render, gets no chance to clean up.

## Large scores

A score isn't checked against the machine's limits, and all copies start at once. About 335 fit a hard limit of 1,024 open files. Any more fail to start, and their notes are reported lost. Running copies hold more files than new ones, so above about 200 a restart may fail to start in the same way.

An hour of music, with 500,000 notes on 101 copies of a trivial instrument, took about 17 seconds and 180 MB. Each copy's current note is kept whole in memory: 160 copies that ring for 10 seconds took 330 MB, and one note of an hour 610 MB.

## What's proved and what's tested

The proofs start from the phrases that were read from a score, and cover the plan that both commands use. They rely on three jobs that are only tested:
- **Reading the two files.** That includes refusing a lone carriage return, a sharp before its letter or a repeated setting, and working out each note's sample, which part it's in, which notes a slide joins, and the number that a `ring` spells.
- **Connecting the steps.** Each step has to get the options that you gave, each process its own copy's command and notes, and each copy its own process's output and exit.
- **Keeping each copy's record** of delivered notes and used restarts intact, when it exits or falls silent. What's proved of failures and restarts goes by that record.

**The full piece,** which is scheduled whatever the options. Proved:
- Every phrase is seated exactly once, on a copy of its own instrument.
- A phrase rings for its instrument's `ring`, rounded up to a whole sample. It's cut short only at a moment when, uncut, more phrases would sound than `copies` allows. The scheduler then cuts the ring that's closest to fading.
- The scheduler refuses a score only if it holds more notes at once than `copies` allows, or a ring has too many samples to count.

**The choice.** Proved:
- A passage has exactly the samples of the full track that are in its measures, whichever parts are chosen, and has at least one.
- The chosen parts are those that some name matches, or all if there's no name.
- A well-formed choice is refused exactly when it has a measure past the last, or a name that matches no part.

Only tested: reading a range, and which labels a name matches.

**The plan.** Proved:
- The phrases that are cued are exactly those of the chosen parts that sound in the passage. Each of their notes is cued once, on a copy of its own instrument, with its scored samples, pitch and level, and each ring ends where it does in the full piece.
- A phrase's notes follow one another on one copy, and both ends of each slide are marked.
- No copy's notes overlap, each gets its written length, and none runs past the end of the full track.
- Each cut in a cued phrase has a warning, which is written to standard error before the plan is used. The plan has no other warnings.
- An instrument keeps to its `copies`, and has no more than the cued phrases that sound together at some moment.

Only tested: that a score with measures isn't taken for an empty one; the words of a warning, a refusal or the listing; and the lines that are sent to each copy.

**The mix.** Proved:
- Each note that's accepted from a copy goes into the mix once, on its cued sample, with its cued length and its instrument's gain.
- However slow a copy is, the mix waits for each note that it still owes. After a failure, it owes only those that a restart is due to play.
- Each mixed sample is the sum of all the accepted notes that sound there, rounded and clipped to 16 bits. A note is kept until all that it has in the passage is mixed, and is let go once the mix has passed its end.

Only tested: that each copy is started; that correct output is accepted, and its bytes read as the right samples; that every block reaches the file, up to the end of the track; the WAV header; the warning for clipping; that a copy which is far ahead is held back; that notes outside the passage aren't kept; and that passages laid end to end give the full track.

**Failures.** Proved:
- A copy that exits before all of its notes are on record as delivered counts as failed. Once a process has failed, nothing more that it writes is mixed.
- A failed copy's report is an error that names it, or a warning if no notes are counted as lost.
- The error's measures are exactly those of the passage in which an unplayed note or its ring would have sounded, leaving out the notes that a restart takes over.
- The search for a mute instrument finds one exactly when some instrument has copies, and no heard note was accepted from any of them.
- A render that's told of one never makes the call that replaces a file. The program's only other calls that can rename a file are one that needs a free name, and the one that it uses for devices.

Only tested: counting the heard notes that were lost; that the search is made, and the render told; telling a file from a stream or a device; that a stream or a free name gets all of a mute render's track; that an output which "was left as it was" got no bytes, and has nothing left beside it; refusing to overwrite an input or an instrument's file; that mute instruments are taken in the ensemble file's order; noticing a miscount or a silence; that a copy which did nothing wrong isn't failed, even if the render is paused; spelling the measures as `4-6, 12`; that the error is printed; the exit code; and that a signal, a crash or a full disk never puts half a track in place of the old one.

**Restarts.** Proved:
- Each restart adds one to the copy's count, which never passes its limit.
- A copy isn't restarted before its old process has exited, or if its command couldn't start. An exit leads to at most one new process.
- A restart begins at the start of a phrase, after the note that failed.
- The search for that phrase finds the earliest. It finds none exactly when the restarts are used up, or no later phrase has a heard note.
- Each note that a failed process hadn't delivered goes either to its report or to the new process, and never to both.
- No note is accepted twice, or after a restart has passed over it. What's proved of the mix and of mute instruments holds across restarts too.

Only tested: that the count is never reset, so that no copy is restarted more than N times in all; that a restart which is due is made, at the phrase that the search found; that the new process's notes are numbered from 1; the warning; and that the printed errors count each lost note once.

Checked at run time: that each phrase's instrument is in the ensemble, and that each bar line comes after the one before, and before the end of the track. No proof says that a run ends, or that it can't panic.
