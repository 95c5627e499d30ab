# Notes

## Open questions
- **How fast can a bend be and still be "smooth"?** The spec doesn't say, and a very fast bend
  sounds just like a hammer-on. We take a bend as smooth if it lasts at least 80 ms, and at least
  80 ms for each whole tone. A faster one may be taken for a jump.
- **What happens past the configured range?** We end the note and start the nearest one.
- **Is "how long each decision took" audio time or processor time?** We report audio time: the
  samples between what the player did and the event. The host can time its own calls.

## Rules that must always hold
1. Every note that starts ends exactly once, at the latest when I flush.
2. Only one note sounds at a time, and a bend always belongs to that note.
3. A smooth bend within my bend range stays one note.
4. Sound below my noise gate never starts a note.
5. The events don't depend on how my audio device cuts the sound into blocks.
6. Pushing a block never crashes, hangs or allocates on my audio thread, whatever is in it.

## Other rules
- The gate errs shut: a sound has to be a decibel or two over it, for a whole cycle. DC doesn't count.
- A note ends once it's about 6 dB below the gate, or has had no pitch for 90 ms.
- Notes start only from `lowest_note` up to MIDI 96, but a sounding note may bend beyond those.
- A jump or an overlong bend that can't start a note, as below the gate, still ends the old one.
- When a ringing string is picked, its note lasts until the next is decided, unless it falls silent.
- A leap of about an octave or more, with no pick, has to last 30 ms to be believed.
- A slow slide is a note for each fret, and a fast one may be a bend.
- A bend is sent only when the pitch has changed by a cent, and at most once in 2 ms.
- A flush drops a note that hasn't been decided yet. The clock and the note ids carry on after it.
- A refused block doesn't advance the clock.
- The C++ wrapper allocates only for a block that's larger than its `max_block_size`.
