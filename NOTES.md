# Notes

## Open questions
- **How fast can a bend be and still be "smooth"?** The spec doesn't say, and a very fast bend
  sounds just like a hammer-on. We take any bend that lasts 80 ms or more as smooth.
- **What happens past the configured range?** We end the note and start the nearest one.
- **Is "how long each decision took" audio time or processor time?** We report audio time: the
  samples between what the player did and the event. The host can time its own calls.

## Rules that must always hold
1. Every note that starts ends exactly once, at the latest when I flush.
2. Only one note sounds at a time, and a bend always belongs to that note.
3. A smooth bend within my bend range stays one note.
4. Sound below my noise gate never starts a note.
5. The events don't depend on how my audio device cuts the sound into blocks.
6. Pushing a block never crashes, hangs or allocates on my audio thread, whatever is in it.
