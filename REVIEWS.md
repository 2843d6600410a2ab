# Reviews

## 2027-01-08, at 9002b9b

One minor bug. None was found in seating, mixing, passages or restarts.

### Bug: a mute render cuts a stream short, and says that it was left as it was

    printf 'instrument erhu\ncommand false\n' > band
    echo 'erhu: A4:4' > tune
    ln -s /dev/stdout one
    ln -s one two
    orchestra render band tune -o two > take.wav

**Right:** all 352,844 bytes, and just the error for the lost note, as with `-o one`. README.md says that standard output "still gets the damaged track".

**Seen:** take.wav gets 327,724 bytes, fewer than its header says, and the last error is `erhu played no notes, so two was left as it was`. With `--raw` and `>> take.raw`, a saved track grew from 352,800 to 680,480 bytes under that same message. So if this link counts as a file instead, rule 7 of NOTES.md is broken.

A single relative link, such as one to `../../../dev/stdout`, does the same, though NOTES.md counts a link straight to `/dev/stdout` as a device. The exit code is 1 in every case.

### For the owner to decide

Each of these was seen. The first two aren't in README.md or NOTES.md, and the rest are.

1. **Copies that wait for each other can hang a render.** With `command flock lock orchestra synth erhu`, two measures of `A4+C4*4` render at once. Five print `still waiting for erhu 2 in measure 1`, and were still stuck when stopped after 35 s: the copy with the lock is held back for the one without it. With `--timeout 3s`, the waiting copy loses all 20 of its notes. Should such commands work, or be ruled out in README.md?
2. **A repeated setting replaces the first without a word.** Comment out only the line `instrument pipa`, and its `command` and `ring` go to the erhu above. The erhu's part is then played by the pipa, with exit code 0. Should a second `command` be refused?
3. **A command that buffers is blamed for the wrong note, and is sent the bad one again.** A Python instrument with no flush, which is killed on E5, played `A4 A4 A4 B4 | E5 A4 A4 A4 | A4:4` with `--restarts 1`. It lost the B4, was restarted on the E5, and lost the other five too. The ticket says that the failed note "isn't tried again".
4. **One delivered note lets a nearly empty track replace a good one.** A command that quit on the second note of `A4:2 E5 | A4:4 | A4` replaced the saved track, with exit code 1.
5. **One bad note silences the rest of its phrase, however long.** A failure in measure 1 of a 20-measure slide lost 20 notes, even with `--restarts 100`.
6. **A misspelled program inside a script uses up every restart.** `command sh -c missing` was restarted 100 times. The ticket rules out restarting a command that couldn't start.
7. **Running out of open files loses notes, and isn't refused beforehand.** Under a hard limit of 1,024, 9 of 345 copies couldn't start, nor could 1 of 300 restarts. The losses were reported.
8. **A script's helpers are killed when it exits.** `synth > >(filter)`, with a filter that was 0.2 s late, lost its note. That was reported.
9. **U+2028 in a comment hides the part that follows it,** without a word, though an editor may show it on a new line.

### What was tried

- 3,000 random renders with real processes, against a model written for this review. They mixed slides, chords, changes of tempo and meter, cut rings, clipping, `--measures`, `--only` and `--restarts`, with commands that exit, die, hang, miscount or skip a note. Every sample, lost count, measure, restart, kept track and exit code agreed.
- Odd options and text: the edges of `--restarts`, `--timeout`, rings and one-sample notes, Chinese names, names that are keywords, and file names that are very long or not UTF-8.
- Inputs and outputs: pipes, links, closed and full streams, a reader that stalls for 45 s, two renders to one name, a folder that's moved or removed during a render, and the program piped into itself.
- Processes: ones that stop, ignore SIGTERM, hold a lock across a restart, leave helpers or use the terminal; `nohup`; SIGKILL; and SIGTERM to the render and its copies together, which kept the saved track 200 times out of 200.
- Size: the longest WAV file, 776 copies, a slide of 160,000 notes, 160,000 cuts, 30,000 parts and 2,000 tempos. None took over 5 s to plan or render.

### What's called proved

In a scratch copy, each of these slips left all 115 claims proved. The tests caught all six, and README.md now calls those jobs only tested.

- Forgetting a copy's earlier restarts and losses at each exit, so that it can be restarted without limit.
- Taking an early exit with 0 to mean that every note was delivered.
- Restarting one phrase later than the one that was found.
- Restarting with the first copy's command and notes, whichever copy failed.
- Crediting one copy's output to another.
- Dropping `--only` before the choice is made.

## 2027-01-08, at a2a5dc7

A second review of the same code. Two bugs, in both of which a mute render destroys a saved track. They use these files:

    printf 'instrument erhu\ncommand orchestra synth erhu\n' > good
    printf 'instrument erhu\ncommand sleep 2\n' > slow-mute
    printf 'instrument erhu\ncommand false\n' > mute
    echo 'erhu: A4:4' > tune
    python3 -c "print('erhu:' + ' A4:4 |' * 900)" > hour

### Bug 1: renaming a folder during a mute render loses the track that's saved in it

    mkdir takes
    orchestra render good tune -o takes/a.wav
    orchestra render slow-mute tune -o takes/a.wav &
    sleep 1; mv takes keep; wait

**Right:** keep/a.wav is still the good track. By rule 7 of NOTES.md, a mute render "never changes a track that's already saved".

**Seen:** every sample of keep/a.wav is zero, 5 times out of 5. The exit code is 1, and the only message is the error for the lost note.

A link does the same. With `-o latest.wav`, a link to a saved take1.wav, either `rm latest.wav` or `ln -sf take2.wav latest.wav` (a take that doesn't exist yet) during the render leaves take1.wav silent. So does pointing a link to the folder at an empty one.

### Bug 2: a mute render replaces a track that's saved just before it ends

    orchestra render mute hour -o new.wav &
    # Once its hidden .saving~ file is within 70 kB of its full 317,520,044 bytes:
    orchestra render good hour --measures 1 -o new.wav

**Right:** new.wav is the good track of 352,844 bytes, whichever render ends first. That's rule 7 again, and NOTES.md adds that a track "that another render saved in the meantime is kept too".

**Seen:** the good render exits with 0, its track appears, and the silent hour then takes its place, with just the error for the lost notes. The good track was lost in 19 of 20 tries that were timed this way. The window was only about 0.1 s here. With a ten-minute score and starts spread over the mute render, it was lost in 2 of 60.

### For the owner to decide

Each of these was seen, and README.md and NOTES.md don't settle any of them.

1. **A sharp written before its letter hides the rest of the line.** `erhu: A4:4 | #F4:4 | G4:4 |`, alone in its system, is read as one measure. Two notes vanish, the next system comes two measures early, and the exit code is 0. Numbered notation puts the sharp first, so this composer could well type it. Should a comment that looks like a note be refused?
2. **A stalled reader of standard error gets a healthy copy blamed.** A script that logs a line for each note played all 2,000 with `--timeout 3s`. With `2>&1 | { sleep 12; cat; }`, as under a pager, it got `wrote nothing for 3s; 752 notes lost in measures 79-125`, and that track replaced the whole one. A slow reader of the track isn't counted as silence. Should this be?
3. **The track may overwrite an instrument's own program.** With `command ./erhu`, `-o erhu` replaced the script with a WAV file, with exit code 0. Should it be protected, as the score is?
4. **A copy that's stopped gets no chance to clean up.** After `--timeout`, or SIGTERM to the render, a script's `trap` didn't run, and its lock folder stayed. Its restart then failed on that lock, and lost the remaining notes. Should it get SIGTERM and a moment first?
5. **A comment line doesn't separate systems.** An erhu line, `# second verse` and a pipa line play together, without a word. README.md says only what does start a system.
6. **Ctrl-C takes 5 s if `-o` is a named pipe that nobody has opened,** and prints the runtime's `stopped: the grace period after a signal ran out`.

### What was tried

- Changes during a render: the output's folder renamed, the file moved, links removed or pointed elsewhere, a link to the score put in its place, and a second render at each moment of the first.
- Other ways to name the score or a saved track: hard links, `..` through a linked folder, a trailing slash, and descriptors opened to append. Also a limit on file size.
- What a render inherits: SIGCHLD ignored, signals blocked, non-blocking output and error pipes, and another `ORCHESTRA_RATE`.
- Commands that close either stream, enlarge their pipe and exit during a stall, leave a helper in a new session, signal their group or parent, never stop writing, print a banner, or write a sample at a time. Also quoting, and six that can't start.
- The stand-in instruments: pitch and peak level at four rates, and that a tie gives the same samples as one long note.
- Slides across empty systems, odd labels, Unicode blank lines, and tempos, rings and timeouts that are too large to count.
- Size: 160,000 notes under 1,000 unrelated fractional tempos, 3,000 instruments, 400 restarts among 512,000 notes, and an hour of clipping. None took over 8 s to plan or render.

What README.md calls proved wasn't checked again.
