# Notes

## Rules that must always hold
1. Every note that starts ends exactly once, at the latest when I flush.
2. Only one note sounds at a time, and a bend always belongs to that note.
3. A smooth bend within my bend range stays one note, also beside a quiet string or hum. A quick one that's muted
   gently on the way may be split, which is a known limit.
4. Sound below my noise gate never starts a note, even beside or just after a louder sound. Rumble or white
   hiss may open the gate, which is a known limit.
5. The events and MIDI messages don't depend on how my audio device cuts the sound into blocks.
6. Pushing a block or setting a transposition never crashes, hangs or allocates on my audio thread, whatever I give it.
7. A change of string ends on the note that I picked, and starts none that I didn't play, however brief the overlap.
   Once one string rings alone, the note that sounds is that string's. Beside a quiet string that's a harmonic of
   either, a change may go wrong, which is a known limit.
8. A quiet string never takes the note from the string that I'm playing.
9. A string that only fades is one note, even if it beats.
10. No note goes on sounding once the sound has been under my gate for 250 ms.
11. No key sticks. Each note-on gets exactly one note-off, at the latest when I flush.
12. The synthesizer plays the note that the events give plus my transposition, at their pitch plus as much to
    within a cent, as far as its bend range reaches. That holds from the moment that I set it.
13. Asking for MIDI changes no event, and a transposition changes only the keys.
14. The sample caller never destroys a recording.
15. Keeping a muted note in tune never delays or loses the next note that I play. Where the sound can't settle whether
    a string is being muted or played, following the playing comes first.

## Other rules

### Starting a note
- Notes start only from `lowest_note` up to MIDI 96, but a sounding note may bend beyond those.
- The gate errs shut: a sound has to be a decibel or two over it, for a whole cycle.
- A faint pick or a swell in noise may wait until its level stops rising.
- When a ringing string is picked, its note lasts until the next is decided, unless it falls silent.
- Close to the noise, a pick of the same note that's no louder may be missed.
- A string that rings on after a scratch or a chord has ended its note usually starts its new one as a `swell`.

### Bends and jumps
- A bend is sent only when the pitch has changed by a cent, and at most once in 2 ms.
- A jump or an overlong bend waits for a reading that's clear enough to start a note. If it can't start one, as below
  the gate, it still ends the old one.
- A leap of about an octave or more, with no pick, has to last 30 ms to be believed.
- A slow slide is a note for each fret, and a fast one may be a bend.
- While a note is being muted, a bend is followed only once it's more than the reading can be out. Until a mute is
  noticed the note may stray, and then it's bent back.

### Fades and beats
- A note has lost its pitch once it has had none for 90 ms. It has sunk into noise once hum or hiss has made its
  readings rough, and the whole sound has been 3 dB below the gate for 60 ms.
- A gradual rise of the same note is a beat while it's under the level of the half second before the dip,
  and within 15 dB of the dip's bottom.
- Where a string comes back from a dip that ended its note, rule 9 goes before rule 7. So a gentle swell of the same
  note, just after a fade, isn't heard until it outgrows a beat.
- After rule 10 or a clean fade has ended a note, a swell near its pitch has to outgrow that note's loudest by
  2 dB, or the lowest level since by 17 dB. That lasts until the sound has been under the gate for 3 s, falls
  16 dB under it, or has sunk into noise for 100 ms.
- For 3 s after a note has faded into noise, the next has to be about 5 dB over the gate, unless it's
  picked after 100 ms of the noise alone, or rule 10 ended the note and the pick doubles the level.
- Over hum or hiss, a swell that revives a faded note before it has ended is a new note, whose cause is
  `pick`. Without them, the old note may just carry on.

### Several strings
- A quiet string is brushed by "the same stroke" if it comes within about 20 ms after the pick.
- A note that started as the quiet string's, because mine is its harmonic, stays one note, and bends as far
  as my string does.
- A mute at the very instant of the next pick is an overlap.
- A second string that's much softer than the old one may wait for the mute. Whether it waits or not, its cause is
  usually `pick`, and its strength is that of both.
- If the new string is muted and the old one rings on, the old one's note starts again.
- A string that's under the gate, or that swells slowly beside the note, doesn't take over while the
  note's own string rings.

### Flushing, MIDI and the sample caller
- A flush drops a note that hasn't been decided yet. The clock and the note ids carry on after it.
- With legato, a jump or an overlong bend that starts no note gives its note-off at once.
- A start sends controller 11 even if its value hasn't changed, or it was sent less than 10 ms ago. The next
  change waits 10 ms from there.
- While a pick holds controller 11 back from rising, it may still fall.
- With a gate over -3 dB, a level that's under the gate but at full scale is 127, as it is for a strength.
- If a recording goes bad partway, the sample caller still writes its MIDI file, up to there and with the flush.
