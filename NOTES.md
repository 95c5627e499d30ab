# Notes

## Open questions
- **Is it a "clean change" if the old string is muted just as the new one is picked?** It still rings
  for some 20 ms, so we take it for an overlap. On the lowest strings, about 1 in 700 such changes
  starts later than it would if overlaps were ignored, by 2 to 22 ms.

## Rules that must always hold
1. Every note that starts ends exactly once, at the latest when I flush.
2. Only one note sounds at a time, and a bend always belongs to that note.
3. A smooth bend within my bend range stays one note.
4. Sound below my noise gate never starts a note.
5. The events don't depend on how my audio device cuts the sound into blocks.
6. Pushing a block never crashes, hangs or allocates on my audio thread, whatever is in it.
7. A brief overlap of two strings never starts a note that I didn't play.
8. Once one string rings alone, the note that sounds is that string's.

## Other rules
- A bend is smooth if it takes at least 80 ms, and 80 ms for each whole tone. A faster one may be a jump.
- A bend past the range ends the note, and starts the nearest one.
- A decision's time is audio time: the samples between what the player did and the event.
- The gate errs shut: a sound has to be a decibel or two over it, for a whole cycle. DC doesn't count.
- A note ends once it's about 6 dB below the gate, or has had no pitch for 90 ms.
- Notes start only from `lowest_note` up to MIDI 96, but a sounding note may bend beyond those.
- A jump or an overlong bend that can't start a note, as below the gate, still ends the old one.
- When a ringing string is picked, its note lasts until the next is decided, unless it falls silent.
- A second string's note usually starts at its pick, while the old one still rings. A much softer one
  may wait for the mute. Either way its cause is usually `pick`, and its strength is that of both.
- If the new string is muted and the old one rings on, the old one's note starts again.
- A string that's under the gate, or that swells slowly beside the note, doesn't take over while the
  note's own string rings.
- A jump or an overlong bend waits for a reading that's clear enough to start a note.
- A leap of about an octave or more, with no pick, has to last 30 ms to be believed.
- A slow slide is a note for each fret, and a fast one may be a bend.
- A bend is sent only when the pitch has changed by a cent, and at most once in 2 ms.
- A flush drops a note that hasn't been decided yet. The clock and the note ids carry on after it.
- A refused block doesn't advance the clock.
- The C++ wrapper allocates only for a block that's larger than its `max_block_size`.
