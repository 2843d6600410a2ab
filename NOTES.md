# Notes

## Open questions
SPEC.md is a brief, so these were decided without the owner.
- **How do the composer's synthesizers take their notes?** We assume that they can be wrapped to read a line for each note, and to write its samples and then `done N`. Without that mark, one sample too many would shift every later note, and nobody could say in which measure.
- **When has a note faded?** We take a fixed `ring` time for each instrument, counted from the phrase's written end. It isn't measured from the sound, so the seating is known before anything runs.
- **When may a ringing note be cut off?** Only when the composer has limited an instrument's copies, and none of them is free.
- **What follows a failure?** The other copies play on, and the track is saved with the lost notes silent. The copy isn't restarted.

## Rules that must always hold
1. Every note begins on its scored sample, however slowly its process runs.
2. No copy of an instrument is asked to sound two notes at once.
3. A connected phrase never changes process.
4. A note always gets its written length, and its ring is never cut off without a warning.
5. No more copies of an instrument run than the busiest moment of the score needs.
6. A failed instrument is reported with exactly the measures that lost sound, and the rest of the track is unharmed.
