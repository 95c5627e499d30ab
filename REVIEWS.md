# Reviews

## 2027-01-09, of 02fa303

### What I tried
I played over 70,000 drawn, synthetic sounds into the released C library, through the C++ wrapper.

- **No fault found:** single notes at any rate, tuning and lowest note; notes out of range; bends of up to an octave,
  vibrato, jumps, trills and slides; clipping, DC, extreme gates and a note of 70 s; which of two strings is left after
  an overlap; stuck keys under random blocks, flushes and transpositions; controller 11's tracking, flutter and flares;
  and the time taken by subnormal, constant and wild input.
- **The sample caller** was right on a cut file, a pipe, a link to the recording, a full disk and bad transpositions.
- **Faults:** most come where a quiet string meets another rule. The tests have one quiet string beside one note.

All cases are at 48 kHz with the default settings, and end with a flush at 2,000 ms. "57 at 0.2" is a string as
TICKET.md defines it, picked at 0 ms unless a time is given. A string at 0.02 is 20 dB under one at 0.2.

### Bugs, worst first
1. **A quiet string keeps the note, and the next pick is never heard.**
   - Input: 64 at 0.02. 60 at 0.2, muted at 270 ms. 61 at 0.2, picked at 300 ms.
   - Right: 61 sounds soon after its pick, even if 64 has the gap (NOTES.md, rule 9). Without the 64, it starts at 316 ms.
   - Seen: 60, and then 64 from 294 ms until the flush. 61 never starts, though it's over 20 dB louder for 1.7 s.
   - Also: 55 at 0.02, 67 muted at 280 ms, and 66 picked at 300 ms give 67 and 55. With gaps of 0 to 60 ms before a pick
     within five frets, 65 of 4,000 draws stayed on the quiet string.
2. **Two quiet strings give a low note that nobody played, for the whole note.**
   - Input: 57 at 0.2, with 59 and 64 each at 0.02. That's an A, with the open B and E brushed.
   - Right: 57. Each is a quiet string by README.md, even their sum is 17 dB under, and either alone gives 57.
   - Seen: 45, from 34 ms until the flush. With 50 and 55 as the quiet strings, it's 57, and then 38 from 70 ms on.
   - Of 1,000 draws with two open strings, 49 were wrong at 20 dB under, 85 at 18 dB, and none at 23 dB.
3. **Beside a quiet string, a change of string starts a note that nobody played.**
   - Input: 55 at 0.02. 82 at 0.2, muted at 330 ms. 84 at 0.2, picked at 300 ms.
   - Right: 82 and 84, as without the 55 (rule 7, and "Changing strings" in README.md).
   - Seen: 82, and then 46 from 328 ms until the flush, long after the overlap is over.
   - More often it's brief: 45 at 0.02, 56 muted at 330 ms and 58 picked at 300 ms give 56, 46 and 58.
   - With an overlap of 30 ms, 164 of 1,000 draws were wrong, and 15 stayed wrong. With the mute at the pick, it was 25
     and 3. README.md excuses a run so fast that three strings ring, but this is one ordinary change.
4. **Hum that's under the gate starts a note beside a louder, high sound.**
   - Input: a sine of 120 Hz and amplitude 0.0022, which is 6 dB under the gate. From 300 to 800 ms, a whine of 8,000 Hz
     and amplitude 0.01.
   - Right: no note (SPEC.md, and rule 4: "even beside or just after a louder sound"). Neither gives one alone.
   - Seen: 47, the hum's pitch, starts at 322 ms as a `pick`, and lasts until 816 ms. So it does with a whine of 4,186 or
     12,000 Hz. With the first whine at 0.1, 88 starts five times.
   - A string 3 to 10 dB under the gate got a note in 298 of 300 draws beside a whine 3 to 10 dB over it, in all 300
     beside bright hiss, and in 31 beside white hiss.
5. **After a note has started as the quiet string's, a hammer-on starts a wrong one.**
   - Input: 59 at 0.03, and 83 at 0.2, whose pitch steps up by 300 cents at 300 ms.
   - Right: 83 or 59, and then 86. README.md allows either only if one is a harmonic of the other when the note starts.
   - Seen: 59, and then 58 from 318 ms until the flush. Likewise 64 at 0.03, with 76 stepping to 77, gives 64 and 65.
     Of 600 such draws, 53 ended on a wrong note.
6. **Beside a quiet string, a pull-off or a hammer-on passes for a bend.**
   - Input: 45 at 0.02, and 56 at 0.2, whose pitch steps down by 200 cents at 300 ms.
   - Right: 56, and then 54 as a `jump`, as without the 45. SPEC.md asks for the two to be told apart, and README.md's
     limits excuse this only near the gate in noise, or near drop D.
   - Seen: 56 alone, bent by -200 cents. Of 1,500 drawn steps of one to three frets, 34 were wrong.

### For the owner to decide
These are named limits, or look deliberate, but could hurt.

- **A bend that begins while the last string still rings is often split.** README.md allows that, but gives no rate. On the
  low strings it's about 1 in 20. 55 muted at 390 ms, and 54 picked at 300 ms and bent up a tone from 370 to 520 ms,
  give 55, 54 and 55. It can happen even if the bend begins just after the mute.
- **A footswitch strikes a faded note again at full force.** Without loudness, 57 at 0.2 has faded by 30 dB after
  3.5 s. Setting -12 then sends 90 2D 5E, the velocity of the pick.
- **A slow crossfade to the next fret may be a bend.** 74 fading out over 490 ms as 75 swells in leaves 74, bent by
  100 cents. The pitch is right, but rule 8 asks for the string's own note.
- **`follow --midi take.wav` destroys the recording.** With the MIDI file's name forgotten, it writes the demo
  phrase over take.wav, and succeeds.
- **The sample caller prints nothing, and succeeds,** if the guitar is on a stereo file's second channel, or if a
  recorder that was cut off left the data's size at 0. README.md doesn't say that only the first channel is read.
- **A C caller that doesn't zero its array of events can be aborted in `push`.** README.md says to zero it, but not why.

## 2027-01-09, second review, of 2c21b8d

### What I tried
The first review's faults were mostly beside a quiet string. I left those, and looked at mutes, repeated picks, pedals,
one technique straight after another, strengths and delays. I played over 100,000 drawn, synthetic sounds into the
released C library, and read the wrapper and the sample caller.

**No fault found:** palm mutes; bends that begin at the pick, go past the range, have vibrato or are out of tune; a bend
range of 0; dives below the lowest note; octave jumps; distortion; gates down to -120 dB; DC; clicks on a fading note;
alternating strings; and changes of string with stiff strings, or at 22,050 to 192,000 Hz.

Cases are written as in the first review. None has a quiet string or noise, and a mute is TICKET.md's unless it says
otherwise.

### Bugs, worst first
1. **After a gentler mute, a change of string up an octave keeps the old note for good.**
   - Input: 45 at 0.2, muted at 330 ms, but by a factor of e each 30 ms and not each 10. 57 at 0.2, picked at 300 ms.
   - Right: 57, once it rings alone (rule 8). "Changing strings" in README.md promises that for harmonics too. The 45 is
     under the gate by 450 ms, and 100 dB down by 700.
   - Seen: 45, and 45 again from 326 ms until the flush. 57 never starts. It's the same with 64 in its place, but 59 is
     right.
   - Of 500 changes up by 12 or 19 semitones, none stayed wrong with a mute of 25 ms, 440 with 30 ms, and all with 40 ms.
     The owner also wants a fading fundamental to keep its octave, but this note has a fresh pick.
2. **Muting a low note bends it by up to a semitone, and the synthesizer's release stays there.**
   - Input: 43 at 0.2, muted at 350 ms.
   - Right: no bend to speak of, since the pitch never moves. README.md says that "the release keeps its pitch".
   - Seen: bends of 22, 77 and 97 cents, and an end at 97. The last messages are E0 59 54 and 80 2B 40, so a G rings out as
     a G sharp.
   - Of 2,000 mutes of notes from 40 to 49, 538 ended 25 cents or more out, and 230 ended 50 or more out, either sharp or
     flat. The project's own modeled string does it too: 205 of 1,000 from 40 to 54 ended 25 or more out. From 55 up
     it's rare.
3. **Picking a note again while the last string rings gives the note to that string, for good.**
   - Input: 51 at 0.2, left ringing. 49 at 0.2, picked at 300 ms, muted at 590 ms, and picked again at 620 ms.
   - Right: 49 after its second pick. It's the latest string, and the louder by 5 dB. NOTES.md lets the old string's note
     come back during a mute, but also has a second string's note start at its pick.
   - Seen: 51, 49, and then 51 from 644 ms, which is after the pick, until the flush.
   - Also: 72 left ringing, with 65 picked at 300 ms, muted at 630 ms and picked again at 650 ms, gives 72, 65 and 72.
   - Of 600 draws, 184 stayed wrong with a gap of 20 ms before the pick, 88 with 30 ms, and none with 50 ms or more.
4. **A ringing note that's picked again just as hard, or harder, is missed.**
   - Input: five picks of 57 at 0.2, 118 ms apart. Each but the last is muted 6 ms before the next.
   - Right: five notes. README.md excuses a miss only "if the stroke is softer and barely stops the string".
   - Seen: one note. So it is for 65 at 0.2, muted at 120 ms and picked there at 0.25.
   - With the mute up to 5 ms before the pick, 65 of 600 equal strokes were missed, and 11 of 600 at 0.25.
   - A soft stroke is also missed when the string has been well stopped: 43 at 0.2, muted at 270 ms and picked at 0.02 at
     300 ms, is one note. With that gap and those levels, 147 of 300 were missed.
5. **A hammer-on soon after a change of string passes for a bend.**
   - Input: 72 at 0.2, muted at 330 ms. 67 at 0.2, picked at 300 ms, whose pitch steps up by 100 cents at 390 ms.
   - Right: 72, 67, and 68 as a `jump`. Without the 72, the 68 starts at 406 ms. SPEC.md asks for the two to be told apart.
   - Seen: 72, and then 67, bent by 100 cents until the flush.
   - With the hammer-on 40 or 60 ms after the mute, 82 of 2,000 draws were wrong, and none at 120 ms. During a vibrato
     of 10 to 30 cents on a lone string, 7 of 2,000 steps of two or three frets passed for bends too.
6. **A swell's `delay` can be seconds, for a decision that took milliseconds.**
   - Input: 57, held 3 dB under the gate for 2,000 ms, and then raised evenly by a pedal to 38 dB louder in 500 ms.
     The flush is at 3,000 ms.
   - Right: a delay of 46 ms at most, since NOTES.md counts it from what the player did.
   - Seen: a start at 2,046 ms with a delay of 2,038 ms. All of 100 draws were like that. A host that subtracts the delay
     puts the note two seconds early.
7. **Two strings that are left to fade can strike the note again.**
   - Input: 55 at 0.2, and 53 at 0.2 picked at 400 ms. The flush is at 6,000 ms.
   - Right: 55 and 53, and then nothing (rule 10).
   - Seen: 53 ends at 4,734 ms, and starts again at 4,740 ms, with a strength of 2 and a delay of 4,332 ms. It's rare: 3 of
     900 draws.

### For the owner to decide
These are named limits, or could fairly be wanted, but could hurt.

- **A melody over one ringing string is often lost.** README.md's limit on chords may cover it, but gives no rate. 73 left
  ringing, 69 from 300 to 550 ms, and then 67, give 73, 69 and a 55 that stays. In 608 of 1,500 draws, the third note
  wasn't the one sounding 390 ms after its pick.
- **A quick swell is struck twice.** A pedal that raises 57 evenly by 60 dB in 150 ms gives two starts, at 90 and 138 ms,
  both as `pick`. It did so on all 49 notes from 40 to 88, and on none if it took 300 ms.
- **An amplifier's tremolo strikes the note on each pulse,** so the follower has to come before any effects, which
  README.md doesn't say. At 6 Hz and 15 dB deep, 45 starts 13 times in 2 s. Through a wah, about 1 note in 3 went wrong.
- **A soft note just after a loud one is far too strong.** NOTES.md says that its strength is that of both. 86 at 0.0158,
  picked 8 ms after 81 at 0.2 is muted, has 60, and alone it has 32.
- **Rumble that nobody can hear opens the gate too,** as the whine does in the first review's bug 4. 40 at 0.002, which is
  5 dB under the gate, gets a note from 66 to 162 ms beside a sine of 8 Hz and amplitude 0.03.
- **The sample caller takes an option as a file's name.** `follow --midi --legato` writes a file called `--legato`. And
  `--transposition +7` gets only the usage.
