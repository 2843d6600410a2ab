# Notes

## Open questions
None.

## Rules that must always hold
README.md explains *copy*, *phrase*, *ring*, *heard* and *mute*.

1. Every note begins on its scored sample, however slowly its process runs, and after any restart. None is played twice.
2. No copy of an instrument is asked to sound two notes at once.
3. Only phrases with a heard note are sent, each whole. A phrase never changes process, even at a restart.
4. A note that's sent always gets its written length. A ring is cut only when an instrument is at its limit of `copies` and none is free, and never without a warning. The one that's closest to fading is cut. If every copy is still holding a written note, the score is refused before anything runs.
5. No more copies of an instrument run than the phrases that are sent need at their busiest moment.
6. Each heard note is either in the track, or counted as lost in exactly one error. That error has exactly the measures of the passage that lost sound, rings included, and the rest of the track is unharmed.
7. The track never overwrites the score, the ensemble file, or a regular file that a word of a command names when the render starts. A render that's refused or mute never changes a saved track either, whatever is moved or saved meanwhile, and an output that "was left as it was" got no bytes.
8. No note or setting is dropped without a word because of how a line ends, and no setting of the ensemble file replaces an earlier one.
9. With instruments whose sound depends only on the phrase, a passage is sample for sample that stretch of the full track, with the parts that weren't chosen silent.
10. No copy is restarted more often than `--restarts` allows.

## Other rules

### The music
- A note's scored sample is the one nearest to its exact time, and a half goes to the later one. A note or rest shorter than one sample is refused.
- A ring is a plain decimal, with no sign or exponent, and every digit counts. It's rounded up to a whole sample, so it's never shorter than the ensemble file says.
- Tuning is equal temperament, with A4 at 440 Hz.
- A slide between chords joins their notes in the order that they're written, so the chords have to be the same size.
- The full track ends at the last bar line, or when the last ring has faded if that's later. In messages, a ring past the end belongs to the last measure.
- A mix that's too loud is clipped, with a warning that names the measures.
- An instrument whose phrases are all sent keeps the copies that it has in the full piece. Otherwise they're seated afresh, and a ring that's cut frees its copy at the cut.

### Files and options
- An instrument whose name has `~` or `|` can be declared, but a score can't use it.
- A repeated setting is refused as a repeat, whatever its value, even if the first was a `command` with no words.
- On a part's line, a comment that begins like `#F4` is refused before any other mistake on that line. Only the `#` that starts the comment counts.
- `--only` accepts a part whose lines have only rests, or only a label. It refuses an instrument that's in the ensemble file and not in the score.
- If `--measures` or `--restarts` is given twice, the later one counts.
- A track that's too long for a WAV file's 4 GiB needs `--raw`.
- A malformed range, and then a track that would overwrite the ensemble file or the score, are refused before the files are read. Then come mistakes in the files, a measure past the last, the first unknown name and a track that's too long. Last comes the first word of the ensemble file's commands that names the output.
- A word that can't be a path, or leads through a folder that you can't search, names no file. If a word can't be looked up for another reason, such as a failing disk, a render over an existing file stops with 2.

### Slow and failing copies
- A copy that has kept the mix waiting for 10 seconds is named on standard error. Silence is checked about once a second, or ten times in a `--timeout` if that's more often (but a millisecond apart at least). It leaves out time when the copy was held back, and a pause of the render, as by Ctrl-Z, counts for one check at most.
- A copy whose next note is more than 2^19 samples ahead of the mix is held back, so a slow copy doesn't fill memory with the others' sound. Notes outside the passage aren't kept, so no copy is held back for one.
- A copy is waited for until it has played all that it was sent, even after the passage has ended. `--timeout` applies to those notes too, and "still waiting" may name a measure outside the passage.
- A copy that hasn't exited 5 seconds after its last note gets only a warning, since the track is whole.
- An instrument's standard error is passed through. If standard error can't be written, warnings are lost and the run goes on.
- A note that's only partly written is dropped whole. So are any that a process wrote after a miscount or a timeout, and a new process is asked for those afresh.
- An exit with code 0 while notes are owed, a shell's 126 or 127, and a try at using the terminal are all failures that get a restart.
- A copy is restarted as soon as its old process has ended, and never sooner. The mix waits for it, and its silence is counted from zero.
- If a restart's command can't start, the warning of that restart is followed by an error for all of the copy's remaining notes, and it isn't tried again.

### The output
- A track is saved in the folder, and under the name, that `-o` led to when the render began, even if that folder or a link has been moved since.
- A mute render saves only if that name is free at the moment of saving, and `-o` hasn't come to lead to another regular file. Otherwise the output "was left as it was".
- If the output can't be written, as when its folder is removed meanwhile, the render stops with 3, mute or not. So does a mute render to a free name on a machine without /proc.
- `/dev/stdout`, `/dev/stderr` and `/dev/fd/N` are streams even if the shell has redirected them to a file. So is any link that leads to standard output or error, or to the file that one of those is redirected to. That file's own name isn't.
- Another descriptor that's redirected to a file can be written only as `/dev/fd/N`, and only if the file is empty. With a link to it, or to `/dev/null`, the render stops with 3 before anything runs.
- A render that's killed outright, as by SIGKILL, leaves a hidden `.saving~` file beside the old track. The next render to that name removes it.
