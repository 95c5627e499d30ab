# Reviews

## 2027-01-09, of 02fa303

### What I tried
I played over 70,000 drawn, synthetic sounds into the released C library, through the C++ wrapper.

- **No fault found:** single notes at any rate, tuning and lowest note; notes out of range; bends of up to an octave,
  vibrato, jumps, trills and slides; clipping, DC, extreme gates and a note of 70 s; which of two strings is left after
  an overlap; stuck keys under random blocks, flushes and transpositions; controller 11's tracking, flutter and flares;
  and the time taken by subnormal, constant and wild input.
- **The sample caller** was right on a cut file, a pipe, a link to the recording, a full disk and bad transpositions.
- **Faults:** most come where a quiet string meets another rule. The tests have one quiet string beside one note.

All cases are at 48 kHz with the default settings, and end with a flush at 2,000 ms. "57 at 0.2" is a string as
TICKET.md defines it, picked at 0 ms unless a time is given. A string at 0.02 is 20 dB under one at 0.2.

### Bugs, worst first
1. **A quiet string keeps the note, and the next pick is never heard.**
   - Input: 64 at 0.02. 60 at 0.2, muted at 270 ms. 61 at 0.2, picked at 300 ms.
   - Right: 61 sounds soon after its pick, even if 64 has the gap (NOTES.md, rule 9). Without the 64, it starts at 316 ms.
   - Seen: 60, and then 64 from 294 ms until the flush. 61 never starts, though it's over 20 dB louder for 1.7 s.
   - Also: 55 at 0.02, 67 muted at 280 ms, and 66 picked at 300 ms give 67 and 55. With gaps of 0 to 60 ms before a pick
     within five frets, 65 of 4,000 draws stayed on the quiet string.
2. **Two quiet strings give a low note that nobody played, for the whole note.**
   - Input: 57 at 0.2, with 59 and 64 each at 0.02. That's an A, with the open B and E brushed.
   - Right: 57. Each is a quiet string by README.md, even their sum is 17 dB under, and either alone gives 57.
   - Seen: 45, from 34 ms until the flush. With 50 and 55 as the quiet strings, it's 57, and then 38 from 70 ms on.
   - Of 1,000 draws with two open strings, 49 were wrong at 20 dB under, 85 at 18 dB, and none at 23 dB.
3. **Beside a quiet string, a change of string starts a note that nobody played.**
   - Input: 55 at 0.02. 82 at 0.2, muted at 330 ms. 84 at 0.2, picked at 300 ms.
   - Right: 82 and 84, as without the 55 (rule 7, and "Changing strings" in README.md).
   - Seen: 82, and then 46 from 328 ms until the flush, long after the overlap is over.
   - More often it's brief: 45 at 0.02, 56 muted at 330 ms and 58 picked at 300 ms give 56, 46 and 58.
   - With an overlap of 30 ms, 164 of 1,000 draws were wrong, and 15 stayed wrong. With the mute at the pick, it was 25
     and 3. README.md excuses a run so fast that three strings ring, but this is one ordinary change.
4. **Hum that's under the gate starts a note beside a louder, high sound.**
   - Input: a sine of 120 Hz and amplitude 0.0022, which is 6 dB under the gate. From 300 to 800 ms, a whine of 8,000 Hz
     and amplitude 0.01.
   - Right: no note (SPEC.md, and rule 4: "even beside or just after a louder sound"). Neither gives one alone.
   - Seen: 47, the hum's pitch, starts at 322 ms as a `pick`, and lasts until 816 ms. So it does with a whine of 4,186 or
     12,000 Hz. With the first whine at 0.1, 88 starts five times.
   - A string 3 to 10 dB under the gate got a note in 298 of 300 draws beside a whine 3 to 10 dB over it, in all 300
     beside bright hiss, and in 31 beside white hiss.
5. **After a note has started as the quiet string's, a hammer-on starts a wrong one.**
   - Input: 59 at 0.03, and 83 at 0.2, whose pitch steps up by 300 cents at 300 ms.
   - Right: 83 or 59, and then 86. README.md allows either only if one is a harmonic of the other when the note starts.
   - Seen: 59, and then 58 from 318 ms until the flush. Likewise 64 at 0.03, with 76 stepping to 77, gives 64 and 65.
     Of 600 such draws, 53 ended on a wrong note.
6. **Beside a quiet string, a pull-off or a hammer-on passes for a bend.**
   - Input: 45 at 0.02, and 56 at 0.2, whose pitch steps down by 200 cents at 300 ms.
   - Right: 56, and then 54 as a `jump`, as without the 45. SPEC.md asks for the two to be told apart, and README.md's
     limits excuse this only near the gate in noise, or near drop D.
   - Seen: 56 alone, bent by -200 cents. Of 1,500 drawn steps of one to three frets, 34 were wrong.

### For the owner to decide
These are named limits, or look deliberate, but could hurt.

- **A bend that begins while the last string still rings is often split.** README.md allows that, but gives no rate. On the
  low strings it's about 1 in 20. 55 muted at 390 ms, and 54 picked at 300 ms and bent up a tone from 370 to 520 ms,
  give 55, 54 and 55. It can happen even if the bend begins just after the mute.
- **A footswitch strikes a faded note again at full force.** Without loudness, 57 at 0.2 has faded by 30 dB after
  3.5 s. Setting -12 then sends 90 2D 5E, the velocity of the pick.
- **A slow crossfade to the next fret may be a bend.** 74 fading out over 490 ms as 75 swells in leaves 74, bent by
  100 cents. The pitch is right, but rule 8 asks for the string's own note.
- **`follow --midi take.wav` destroys the recording.** With the MIDI file's name forgotten, it writes the demo
  phrase over take.wav, and succeeds.
- **The sample caller prints nothing, and succeeds,** if the guitar is on a stereo file's second channel, or if a
  recorder that was cut off left the data's size at 0. README.md doesn't say that only the first channel is read.
- **A C caller that doesn't zero its array of events can be aborted in `push`.** README.md says to zero it, but not why.
