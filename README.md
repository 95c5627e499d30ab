# Guitar Note Follower

This library lets a guitar play a synthesizer. Your C++ program keeps the audio devices, and pushes blocks of samples
into a follower. The follower listens to one string at a time, and tells you as you play when a note starts, bends and
ends. It can also give you those as MIDI messages that are ready to send. A note usually starts 15 to 30 ms after you
pick it.

It has never heard a real guitar. All of its tests use synthetic sounds, so expect to
[tune it](#finding-your-way-around).

## Build it

You need Stet, and gcc or clang with C++20. These commands build the library and a sample caller, and run that on a demo
phrase of two picks, a hammer-on and a bend.

```sh
stet release follower.stet --lib c -o dist/c
c++ -std=c++20 -O2 -Idist/c cpp/follow.cpp dist/c/libfollower.a -pthread -o dist/follow
dist/follow
```

```text
    32 ms  start A2    +0 cents  strength  90  took 24 ms  pick
   242 ms  end   A2    +0 cents  strength  90  took 26 ms  pick
   242 ms  start C4    +0 cents  strength  98  took 26 ms  pick
   382 ms  end   C4    +4 cents  strength  98  took 16 ms  jump
   382 ms  start D4    +0 cents  strength  87  took 16 ms  jump
   564 ms  bend  D4   +56 cents  strength  87  took  6 ms  push
   584 ms  bend  D4  +106 cents  strength  87  took  6 ms  push
   606 ms  bend  D4  +159 cents  strength  87  took  6 ms  push
   824 ms  end   D4  +200 cents  strength  87  took 16 ms  silence
```

To hear what it makes of your own playing, run `dist/follow --midi take.mid take.wav`, and play the MIDI file.

## Play a synthesizer

This program follows half a second of the note A, and prints the messages that you would send to a MIDI port. Save it as
`play.cpp`.

```cpp
#include <cmath>
#include <cstdio>
#include <numbers>

#include "note_follower.hpp"

void show(const guitar::Event& event) {
  if (event.kind == follower_Kind_start) std::printf("note %d starts\n", int(event.note));
}

void send(const guitar::Message& message) {
  const uint8_t* bytes = message.bytes.data;
  std::printf("%02X %02X %02X\n", bytes[0], bytes[1], bytes[2]);
}

int main() {
  guitar::MidiFollower follower(guitar::default_settings(48000), guitar::default_midi_settings());

  // This loop stands in for your audio callback. The samples are mono, and full scale is 1.
  float block[480];
  for (int now = 0; now < 24000;) {
    for (float& sample : block) sample = 0.2 * std::sin(2 * std::numbers::pi * 220 * now++ / 48000);
    if (!follower.push(block, show, send)) return 1;
  }

  // Flush when the stream stops, to release any key that's still down.
  follower.flush(show, send);
}
```

```sh
c++ -std=c++20 -O2 -Icpp -Idist/c play.cpp dist/c/libfollower.a -pthread -o dist/play
dist/play
```

The first six messages set the synthesizer's bend range. Then come a pitch bend, the note-on, and a few bends as the
pitch settles. The last three release the key and silence the synthesizer.

```text
note 57 starts
B0 65 00
B0 64 00
B0 06 03
B0 26 00
B0 65 7F
B0 64 7F
E0 1B 40
90 39 59
E0 49 3F
E0 37 40
E0 65 3F
E0 00 40
80 39 40
B0 78 00
E0 00 40
```

Tune the synthesizer to the same A as the follower, which is 440 Hz unless you change it. Put the follower ahead of any
effects, and use it from one thread at a time. If you want only the events, use a `guitar::NoteFollower`, which takes no
MIDI settings and no `send`.

## What's proved

Stet proves the following for any samples, in any blocks. The claims are in `follower.stet`, `laws.stet` and
`midi_follower.stet`.

- **Notes are whole.** They come one at a time, each as a start, its bends and one end. A flush ends any note that's
  sounding. Every event's numbers are within [their ranges](#events).
- **Blocks make no difference.** However a sound of good samples is cut up, it gives the same events and messages.
- **It's safe on an audio thread.** Pushing, flushing and transposing always return, never allocate or free, and can't
  panic in under 5,900 years of sound.
- **It refuses only what it should.** A block is refused only for a bad sample or too little room for the answers, and a
  setting or a transposition only for being out of range. A refusal changes nothing. Otherwise a follower has the
  settings that you gave.
- **The gate holds.** No note starts while the whole sound is below the gate, or goes on sounding once it has stayed
  there, as [the gate's rules](#the-gate) say exactly.
- **Its decisions follow from what it hears.** A smooth bend stays one note, a pick or a jump starts one, and none
  starts without a reason, as [the rules for deciding](#deciding-on-a-note) say exactly.
- **No key sticks.** The synthesizer never gets a note-on for a key that's down, or a note-off for one that's up, and a
  flush leaves none down. Every message is well formed, and on your channel.
- **The synthesizer plays the events' note.** After every push or transposition, the only key that's down is the
  sounding note plus the transposition. While that sounds, the synthesizer's bend range has been set, and its bend is
  within a cent of the latest event's, as far as that range reaches.
- **MIDI changes no event of a push, and nor does transposing.** The transposition changes only when you set it. That
  sends a note-off and a note-on if a key has to move, and otherwise nothing.

The claims on MIDI are about a model of a synthesizer, in `core/synth.stet`, that gets every message in order. It has
keys and a pitch wheel but no volume, so they don't say how loud a note is.

## What's only tested

**It isn't proved that the follower hears a guitar rightly.** Finding pitches, octaves, picks and mutes is only tested.
So are the accuracy of strengths and delays, the causes of ends, and that a sound over the gate gets a note at all and
isn't cut short.

The gate's proofs go by the whole sound, with any DC. So it's only tested that hum or a faint string gets no note beside
a louder sound, that DC and what's above 4 kHz don't count, and that cycles and times are worked out rightly.

Of MIDI, the messages' exact order and times are only tested, as are the velocities, legato, how controller 11 follows
the level, and that a transposition changes nothing but the keys. So are what a flush sends after its note-off, and that
it gives the same ending as it does without MIDI. All of the C++ is only tested.

To check everything, run `stet prove --thorough` and then `stet test --thorough --scripts`. That takes 10 to 15
minutes.

## The exact rules

Those that are marked as proved belong to the list above, and the rest are tested. They hold but for the [known
limits](#known-limits). NOTES.md has the finer points.

### Settings

| Setting | Default | Range | Meaning |
|-|-|-|-|
| `sample_rate` | | 22,050 to 384,000 | In hertz |
| `gate_db` | -50 | -120 to 0 | The RMS level below which no note starts. Set it above your hum, by 6 dB if you can |
| `bend_range_cents` | 200 | 0 to 1200 | How far a note may bend, up or down. 0 gives a note per semitone |
| `lowest_note` | 38 (drop D) | 30 to 64 | The lowest string's MIDI number. Higher is quicker |
| `tuning_hz` | 440 | 400 to 480 | The A above middle C, which notes and bends are measured from |

| MIDI setting | Default | Range | Meaning |
|-|-|-|-|
| `channel` | 1 | 1 to 16 | |
| `synth_bend_range` | Not set | 1 to 24 | S, in semitones, and no less than your bend range. Set it as `{true, 12}`. Otherwise it's the least that covers your range plus 70 cents |
| `legato` | Off | | When a jump or a bend past the range goes to another key, the old note-off comes right after the new note-on |
| `loudness` | Off | | Controller 11 follows your level, and every note-on's velocity is 100 |

A constructor throws if a setting is out of range. `push` returns false if a sample is NaN or beyond 1000. The C++
wrapper allocates only for a block that's larger than its constructor's last argument, `max_block_size`, which is 8,192
by default. To do without the wrapper, see `dist/c/follower.h`, and zero the array of events that you give it, since
junk in it can abort your program.

### Events

| Field | Meaning |
|-|-|
| `kind` | `start`, `bend` or `end` |
| `cause` | A start's is `pick`, `swell`, `jump` or `out_of_range`, and a bend's is `push`. An end has the cause of the note that replaces it, or `silence`, `lost_pitch` or `flush` |
| `note_id` | Counts the notes from 1 |
| `note` | The MIDI note, from 30 to 96, which never changes |
| `bend_cents` | How far the pitch is from that now. It's within 50 at a start, and can later be 70 past the bend range |
| `strength` | How hard the note began, from 1 at the gate to 127 at full scale |
| `decided_at` | How many samples had been pushed when it was decided |
| `delay` | An estimate of how long the decision took, in samples since its cause. It's capped at `decided_at` |

### MIDI messages

The messages are MIDI 1.0, and each has a `time` in samples, like an event's `decided_at`.

| When | Messages |
|-|-|
| Before the first note, and the first after each flush | Controllers 101, 100, 6, 38, 101 and 100 get 0, 0, S, 0, 127 and 127, which sets the bend range. If your synthesizer ignores that, set it to S by hand |
| A start | A pitch bend, with loudness the strength on controller 11, and a note-on whose velocity is otherwise the strength |
| A bend | A pitch bend of 8192 + cents × 8192 / (100 × S), rounded, and kept within 0 to 16383 |
| An end | A note-off of velocity 64. The bend stays, so the release keeps its pitch |
| A new transposition, during a note | A note-off for the old key, and then a note-on for the new one at the note's velocity, even with legato. The note keeps its bend and its loudness |
| A flush | Any note-off. Then, if a note has played since the last flush, 0 on controller 120, a bend of 8192, and with loudness 127 on controller 11 |

**Transposing.** Between any two blocks, `follower.set_transposition(-12, send)` sets how many semitones the key is
above the note that you play. It's 0 at first, and the call returns false unless it's from -24 to 24. A new value
replaces the old one at once, and outlasts a flush. You can set it from a footswitch in every callback, but debounce the
switch, since each change strikes the note again.

**Loudness.** Controller 11 is on the strength's scale. While a note sounds, it follows the whole sound's RMS level
without DC, to within 2 dB and at most 60 ms behind. On a steady tone it stops changing within 150 ms. Each value that
follows the level differs from the last, and comes at least 10 ms after it, which is proved only of
`core/expression.stet`.

So that a pick doesn't make the old note flare up, every rise waits 30 ms, or as little as 16 on a note under drop D. If
the wave was jolted, the rise then waits until the note's own pitch is followed again, or the note is replaced or lost.
That takes at most 90 ms from the last time that it was followed.

### The gate

These three are proved.

- A note starts only if the RMS level reaches the gate over a stretch that ends at the start, and lasts from one cycle
  of the lowest note to 64 ms. One sample in the last 25 ms has to reach it too. Sound from before a flush doesn't
  count.
- A single click isn't enough. The level also has to reach the gate in the new note's latest cycle, and in the cycle
  that ended 2 ms before that one began.
- Once the level, taken over 40 ms, has stayed no more than 1 dB over the gate for 248 ms, no note that's 210 ms old or
  more is still sounding. The extra decibel allows for the ripple of hum.

The last of those ends a note with the cause `silence` and a `delay` of 248 ms, however clear its pitch is, and goes
before all that's said below of how long a fade lasts. A quick fade may end up to 40 ms early, and a note that stays
2 dB over the gate is never ended this way. Afterward the string and its beats start nothing, and a fresh pick of it is
heard. A note ends sooner if it falls about 6 dB under the gate, sinks into noise or loses its pitch.

A note also has to reach the gate, to within 1.5 dB, by what it has under about 3 kHz. So a sound that's 3 dB or more
under the gate starts no note beside a whine or hiss that lies above 4 kHz, and is up to 30 dB over the gate. A note
that's 4 dB over the gate starts no later for this.

### Deciding on a note

Every 2 ms the follower hears a pitch reading, the loudness, any pick and any mute. These are proved of what it then
does.

- While the readings are smooth, the only events are bends of the sounding note, and they keep it at the reading's
  pitch, or where it stood before a mute. Smooth means within the range, and under 70 cents from the pitches of about
  the last two cycles (at least 16 ms), with no pick suspected, no fast move under way, and sound still there.
- A pick starts a note once it has lasted two cycles of the lowest note, and the reading has held for 6 ms. With no
  pick, a fast move starts one once it has rested for 10 to 34 ms, 70 cents or more away (farther in noise). Both need a
  clear reading of a playable note that has been over the gate for a cycle, and in the gate's two cycles. Which readings
  count as clear, and as loud enough under 4 kHz, is only tested. Neither waits for a mute that's holding the bend.
- Every start is at the reading's pitch, and its cause is one that was heard: a pick, a swell when no note was sounding,
  a jump that has come to rest, or a bend past the range.

Three more are proved only of `core/tracker.stet`. While a pick is suspected, the old note doesn't bend. While a mute
holds it at a pitch in its range, it bends nowhere else. And if its readings have held still for 128 ms, a clean step of
85 cents or more (farther in noise) to a steady reading that could start a note is a jump within 34 ms, even during a
mute.

### Bends and mutes

A bend stays one note if it takes at least 80 ms, and 80 ms for each whole tone. Below drop D, both times are 160 ms. A
faster one may be a jump. A bend past the range ends the note, and starts the nearest one.

A note that's held steady and then muted, bent or not, ends within 15 cents of where it stood at the mute. A bend of a
palm-muted note is still followed. A hammer-on or a soft pick can sound like a mute at first, so a mute holds only the
note's bend, and has no say in when your next note starts.

### Changing strings

The old string may ring on after you pick the next. If both are well above the gate, these rules hold.

- If you mute it within 100 ms of the pick, the change starts just the new note, no later than 80 ms after the mute. It
  usually starts about 30 ms after the pick. This doesn't hold if the two are in unison, or one is a harmonic of the
  other.
- However long they overlap, from 80 ms after the mute the note is that of the string that's left.
- Those times are for a quick mute, of about a factor of e each 10 ms. A mute may be as gentle as a factor of e each
  60 ms. If that begins within 100 ms of the pick, the new string's note sounds from 80 ms after the old string is 30 dB
  under it, even if it's the old one's harmonic. Until then a harmonic pair may be either.

All of that also holds beside one quiet string, as long as no two of the three are in unison or harmonics of each other.
The new note may then come a cycle of the quiet string later, and so may a hammer-on or a second pick. That wait ends
soon after the quiet string has gone. Hum, or a string that was muted as the note began, seldom causes it.

A lone note whose odd harmonics fade keeps its octave. That sounds just like a string that's muted under its octave, so
a note goes up only if something was picked while a string was sounding, and the rest of the sound then fades faster
than about a factor of e each 100 ms.

After a scratch or a chord, once one string rings alone again, its pitch sounds.

### Quiet strings, hum and beats

A quiet string is one whose RMS level stays at least 15 dB under that of the note's string, and that was ringing already
or was brushed by the same stroke. A string that's picked later is a change of string, however soft it is.

- The note starts as its own number, within 80 ms of its pick, and the quiet string doesn't replace it, split it or
  start it again. Its bends and vibrato follow your string.
- If one of the two is a harmonic of the other when the note starts, it may start as either.
- Once you mute the note, a quiet string that's well above the gate takes over within 80 ms.

Over steady hum or hiss at least 6 dB under the gate, a fading string is one note. It lasts at least until the string is
within 2 dB of the gate, and starts nothing more. A fresh pick or a swell still starts a note.

A real string is stiff, and it beats, so its level dips and comes back as it fades. With dips of up to 15 dB, up to
three times a second, it's still one note. If a dip takes it far enough under the gate to end the note, its return
starts nothing. The same goes for a warble, where the other harmonics beat at their own rates.

### The sample caller

Every option can be left out. With no WAV file, it follows the demo phrase.

```sh
dist/follow --midi take.mid --channel 2 --synth-bend-range 12 --legato --loudness --transposition -12 take.wav
```

The MIDI file is of format 0, with a tick to a millisecond. It replaces a regular file only if that's empty or begins
with a MIDI file's header, whatever its name. Otherwise the caller fails, names the file, and leaves it untouched. It
reads only a recording's first channel, and nothing if the header gives the data's size as 0.

## Known limits

These are grouped by what you'd notice, with the commonest first. The rates are from drawn, synthetic sounds. The
scripts count those marked † on fixed draws, and fail if a count rises by more than a few.

### A note is missed

- A pick can be lost to another string that's left ringing, so a melody over a ringing string often goes wrong.
- On a bright low string that's up to five times as stiff as usual, about 1 run of six picks of one note in 3 loses a
  pick.† A note is lost or stray in about 1 palm-muted riff in 8, and 1 melody of six notes in 50.† A soft pick of the
  next fret goes wrong about 1 time in 20.†
- Picking a ringing note again can be missed if the stroke barely stops the string, even if it's no softer than the
  last.† So can a stroke that's 20 dB softer, after a short mute.
- Over hum that's less than 6 dB under the gate, a pick within 8 dB of the gate is missed or late about half the time,
  though seldom after the last note was ended for staying under the gate. Of notes that start within 16 dB of the gate,
  about 1 in 16 is missed, has the wrong number, or starts again after it has sunk into the hum.
- A whine or hiss that's nearly as loud as a note, or louder, can hide it or spoil its pitch.†
- A note with over 40% of its energy above 3 kHz, as on the top frets, has to be louder than others to start.

### The wrong note sounds

- A chord gives one note, which may be a wrong one, or none. So does a run so fast that three strings ring at once. A
  scratch may end the note or start a wrong one, and a wah gives wrong notes.
- Beside a quiet string, as many as 1 change of string in 3 goes wrong if two of the three are in unison or harmonics of
  each other, and the wrong note may stay. Otherwise it's 1 in 100 if the new string is much softer, 1 in 200 if the old
  one is muted gently before the pick, 1 in 400 if the strings are stiff,† and 1 in 1,000 for the rest.
- Over hum or hiss, 1 swell in 4 and 1 pick in 30 that follow a fade have the wrong number if the fundamental is weak.†
  Otherwise it's about 1 in 100, usually an octave low, as it is for notes that start within 10 dB of the gate.
- Two quiet strings at once can give a low note that nobody played.
- A note whose odd harmonics fade may go up an octave. About 1 in 100 that has a vibrato does.† So may one that fades
  quickly straight after another note, one whose odd harmonics die as fast as in a quick mute, and one beside another
  string once they're down to about 1% of its energy.
- A change of string gives a stray note, or a bend in place of the new note, about 1 time in 250 if the new string is 10
  to 20 dB softer or a neighbor is cut off dead. Between neighbors on the low strings it's 1 in 1,000.
- A mute that sounds like a pick or a hammer-on starts a note. Over hum, that's about 1 mute in 300 of a low note that's
  bent to the top of its range.
- Loud rumble, or hiss that reaches under 4 kHz, opens the gate for a faint string or hum.

### A bend is split in two

- A quick bend that's muted gently on the way sounds like a change to the next fret. On a plain low string it's split
  about half the time.
- A bend that takes only 80 to 100 ms passes for a jump about 1 time in 7 near an eighth string's low F#, 1 in 25 near a
  seventh's low B, and 1 in 1,000 from drop D to F.†
- A bend can be split soon after a change of string, or by a string that's less than 15 dB under it.
- Beside a quiet string, about 1 bend in 120 with a weak fundamental is split, has the wrong number or strays by more
  than 25 cents for a moment.† So does 1 note in 150 on a string that's stiff and beats.† On a plain string, 1 in 1,000
  strays, and 1 in 2,000 is split or has the wrong number.
- About 1 bend in 700 is split on a string that warbles,† and 1 in 1,000 on one that's stiff and beats. Over hum or
  hiss, no more than about 1 in 2,000 was, on a plain string or a stiff one.

### A new fret comes out as a bend

- Within about 20 dB of the gate, over hum or hiss, about 1 hammer-on in 7 is missed or misread, usually as a bend.†
- A hammer-on may pass for a bend soon after a change of string, or beside a quiet one. It may get the wrong number if
  the note started as the quiet string's.
- A slow crossfade to the next fret may be a bend. A note that started during a chord or a scratch may be bent to the
  string that's left.
- Near drop D, about 1 hammer-on or pull-off in 400 is missed or misread.†

### A note ends out of tune

- Beside a quiet string, a muted note may end bent toward it, above all if it's a close neighbor. That's about 1 gentle
  mute in 10, and a few quick ones in 100.
- Over hum or hiss, about 1 mute in 100 ends more than 15 cents out, since a soft note's pitch wobbles anyway.†
- The bend of a palm-muted note can stray by as much, above all on a low string that dies faster than a factor of e in
  90 ms.†
- Before a jump or a pick is recognized, the old note may bend toward it for a few milliseconds, even during a mute.

### A note is struck again, or cut short

- An amplifier's tremolo strikes the note on each pulse, and a very quick swell is struck twice.
- Over hum or hiss, a note with a weak fundamental ends too soon about 1 time in 100.† About 1 fade in 100 is split if
  the string warbles, and 1 in 200 if it's stiff and beats.† On a plain string it's fewer than 1 in 2,000.
- A fast, deep warble of a low string, as when a pickup is too close, can pass for a pick or a jump. About 1 in 300
  starts again if it has dozens of harmonics, if they all dip at once, or if it's under drop D.† So may any beat that's
  well over 15 dB deep.
- Two strings that fade together may strike the note again near the gate.

### The loudness or an event's details are off

- A soft note just after a loud one is too strong, and a footswitch strikes a faded note at its pick's velocity.
- Controller 11 starts at the note's strength, which may be about 2 dB out, and it can take 40 ms to leave that.
- A level that creeps by less than about 5 dB a second is followed in steps of 1 dB. About 3 times in 1,000, the last of
  those comes more than 150 ms after the level has come to rest.
- A new string that's no louder than the old one may not be noticed at once, above all if it's a close neighbor. Their
  sum then lifts the old note by up to 3 dB, and by more than 3 steps in about 1 change in 500. A pick that isn't heard
  as a new note is followed like any other rise.
- Controller 11 may be more than 60 ms behind a rise that passes for a pick: a sudden jump in level, a second string
  that swells in fast, or about 1 pedal move in 1,000. So it may be after a sudden change on a note that's bent under
  33 Hz.
- A hammer-on that adds much treble of its own is a new note, but its cause is `pick`.
- A swell's `delay` counts from when the string was first heard, so it can be seconds.

## Time and memory

On a modeled string at 48 kHz, a note out of silence takes about 29 ms on the low E string and 15 ms on the high one. A
pick of a ringing string takes about 25 ms, and a hammer-on 15 to 30 ms. In melodies on a bright, stiff string, a note
takes 29 ms on average from drop D to the D above, and 47 ms under drop D.

One string takes about 1.3% of an x86-64 core, overlapping strings 2%, and chords 3%. With the costliest settings, one
string takes 15% and chords 27%. A follower is about 110 KB.

## Finding your way around

The library is `follower.stet`, `midi_follower.stet` and `core/`. In `cpp/`, `note_follower.hpp` is the C++ wrapper, and
the rest is the sample caller. Nothing in `test/` ships.

`core/listener.stet` runs the following every 2 ms. Most of the constants to tune are at the top of each file.

| Files in `core/` | Their job |
|-|-|
| `meter`, `band` | Measure the level, with and without what's above 4 kHz, for the gate and the strength |
| `sound`, `periods`, `readings` | Keep the latest sound, find the lags at which it repeats, and choose one as the pitch |
| `picks`, `breaks`, `jolts` | Find a pick, by a rise in treble or a wave that restarts out of step, and tell it from a warble |
| `ensemble`, `clues` | Decide which strings are in the sound, using the next four rows |
| `overlaps`, `lookalikes` | Follow a change of string, and recognize one string that passes for two |
| `quiet`, `trios` | Find a quiet string and cancel it, even during a change of string |
| `surroundings`, `background` | Say whether a second string has any claim to the note |
| `pairs`, `waves` | Take two strings apart, by canceling one's wave |
| `noise` | Keeps hum and hiss from passing for a pick, a jump or a lower note |
| `fades`, `beats` | Keep a string that dips and comes back from passing for a pick or a swell |
| `mutes` | Keeps the note's bend where it stood while a muted string dies away |
| `motion` | Calls a move a jump if it covers a fret in about two cycles and then rests, and otherwise a bend |
| `tracker`, `voice` | Decide on starts, bends and ends, and make them into events |
| `midi`, `expression` | Make the events into MIDI messages, and the level into controller 11 |

The script `test/readme.sh` checks the example above. Each other script there runs the suite of the same name in
`test/suites/`, whose first line says what it plays into the built library. Run one from the project's top, as in
`test/mutes.sh`. The suites' made-up strings, hum and checks are in `test/support/`.
