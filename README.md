# Guitar Note Follower

A library for C++ programs that turns a single guitar line into note starts, bends and endings as
it is played. Your program keeps the audio devices, and pushes blocks of samples.

## Build it and try it

It needs Stet, and gcc or clang with C++20.

```sh
stet release follower.stet --lib c -o dist/c
c++ -std=c++20 -O2 -Idist/c cpp/follow.cpp dist/c/libfollower.a -pthread -o dist/follow
dist/follow
```

That follows a demo phrase: two picks, a hammer-on and a bend. To follow a recording of your own,
give it a WAV file's path.

```text
    32 ms  start A2    +0 cents  strength  90  took 24 ms  pick
   242 ms  end   A2   -19 cents  strength  90  took 26 ms  pick
   242 ms  start C4    +0 cents  strength  98  took 26 ms  pick
   382 ms  end   C4    +4 cents  strength  98  took 16 ms  jump
   382 ms  start D4    +0 cents  strength  87  took 16 ms  jump
   564 ms  bend  D4   +56 cents  strength  87  took  6 ms  push
   584 ms  bend  D4  +106 cents  strength  87  took  6 ms  push
   606 ms  bend  D4  +159 cents  strength  87  took  6 ms  push
   812 ms  bend  D4  +210 cents  strength  87  took  4 ms  push
   824 ms  end   D4  +199 cents  strength  87  took 16 ms  silence
```

## Call it

Add `cpp/` and `dist/c/` to your include path, and link `dist/c/libfollower.a`.

```cpp
#include <cstdio>
#include "note_follower.hpp"

void play(const guitar::Event& event) {
  const double pitch = event.note + event.bend_cents / 100.0;
  if (event.kind == follower_Kind_start) std::printf("on %g, strength %d\n", pitch, int(event.strength));
  if (event.kind == follower_Kind_bend) std::printf("bend to %g\n", pitch);
  if (event.kind == follower_Kind_end) std::printf("off\n");
}

int main() {
  guitar::Settings settings = guitar::default_settings(48000);
  settings.bend_range_cents = 300;
  guitar::NoteFollower follower(settings, /* max_block_size */ 512);

  // In the audio callback: mono floats, where full scale is 1.
  float block[512] = {};
  const bool is_accepted = follower.push(block, play);  // False if a sample is NaN or beyond 1000.

  // When the stream stops. This ends any note that's still sounding.
  follower.flush(play);
  return is_accepted ? 0 : 1;
}
```

Use a follower from one thread at a time. To do without the wrapper, see `dist/c/follower.h`, and
zero the array of events that you give it.

| Setting | Default | Range | Meaning |
|-|-|-|-|
| `sample_rate` | | 22,050 to 384,000 | In hertz |
| `gate_db` | -50 | -120 to 0 | The RMS level below which no note starts. Set it above your hum |
| `bend_range_cents` | 200 | 0 to 1200 | How far a note may bend, up or down. 0 gives a note per semitone |
| `lowest_note` | 38 (drop D) | 30 to 64 | The lowest string's MIDI number. Higher is quicker |
| `tuning_hz` | 440 | 400 to 480 | The A above middle C |

| An event's field | Meaning |
|-|-|
| `kind` | `start`, `bend` or `end` |
| `cause` | A start's is `pick`, `swell`, `jump` or `out_of_range`, and a bend's is `push`. An end has the cause of the note that replaces it, or `silence`, `lost_pitch` or `flush` |
| `note_id` | Counts the notes from 1 |
| `note`, `bend_cents` | The MIDI note, which never changes, and how far the pitch is from it now. That can be 70 cents past the range, so give the synthesizer a semitone to spare |
| `strength` | How hard the note began, from 1 at the gate to 127 at full scale |
| `decided_at` | How many samples had been pushed when it was decided |
| `delay` | How long the decision took, in samples since its cause. It's an estimate |

## How it decides

Every 2 ms it does the following, each in its own file in `core/`.

| File | Its job |
|-|-|
| `meter` | Measures the level, for the gate and the strength |
| `periods` | Finds the lags at which the waveform repeats |
| `readings` | Chooses one as the pitch. A sounding note keeps its octave through gradual changes |
| `picks`, `breaks` | Find a fresh pick, by a rise in treble that lasts, or by a wave that restarts out of step |
| `overlaps`, `pairs`, `waves` | Follow a new string while the old one rings on, by canceling the old one's wave |
| `quiet` | Finds a quiet string beside the note, and cancels it |
| `noise` | Keeps hum and hiss from passing for a pick, a jump or a lower note |
| `beats` | Keeps a string that dips and comes back from passing for a pick or a swell |
| `motion` | Calls a move a jump if it covers a fret in about two cycles and then rests, and otherwise a bend |
| `tracker`, `voice` | Decide on starts, bends and ends, and make them into events |

On a modeled string at 48 kHz, a note out of silence takes about 29 ms on the low E string and
15 ms on the high one. A pick of a ringing string takes about 25 ms, and a hammer-on 15 to 30 ms. It
used about 1.3% of one x86-64 core, and 15% with the costliest settings. Overlapping strings take
about 2%, and chords 3%, or 27% with those settings. A follower is 100 KB.

## Changing strings

The old string may ring on after you pick the next. If both are well above the gate:

- Mute it within 100 ms of the pick, and the change starts just the new note, no later than 80 ms after
  the mute. It usually starts about 30 ms after the pick.
- However long they overlap, from 80 ms after the mute the note is that of the string that's left.
- Two notes in unison, or of which one is a harmonic of the other, may be impossible to tell apart while
  both ring. For those only the second point holds.

## Quiet strings, hum and hiss

A quiet string is one whose RMS level stays at least 15 dB under that of the note's string, and that
was ringing already or was brushed by the same stroke. A string that's picked later is a change of string.

- The note starts as its own number, within 80 ms of its pick, and the quiet string doesn't replace it,
  split it or start it again. Its bends and vibrato follow your string.
- If one of the two is a harmonic of the other when the note starts, it may start as either.
- Once you mute the note, a quiet string that's well above the gate takes over within 80 ms.

Over steady hum or hiss at least 6 dB under the gate, a fading string is one note. It lasts at least until
the string is within 2 dB of the gate, and starts nothing more. A fresh pick or a swell still starts a note.

## What's proved

For any samples, in any blocks:

- Notes come one at a time, each as a start, its bends and one end. A flush ends the sounding note,
  if there is one, and leaves none.
- No note starts unless some sample in the last 25 ms, since any flush, reached the gate's amplitude.
- The library's push and flush always return, and never allocate or free. They can't panic on
  arguments of the right types, short of 2^56 samples (5,900 years at the highest rate).
- A block is refused only for a bad sample or too little room for events, and then nothing changes.
- The tracker answers a smooth pitch reading with a bend of the same note, frame after frame. Smooth
  means within the range, and under 70 cents from the pitches that it has on record for about the
  last two cycles (at least 16 ms), with no pick suspected, no fast move under way, and sound still
  there. That a real bend gives such readings is only tested, and so are faster bends.

## What's only tested

All that depends on hearing: pitches, octaves, picks, jumps, strengths and delays, and that the gate
goes by the RMS level in decibels. So are the C++ files, and that block sizes don't change the events.
`test/hosts.sh` plays a modeled string into the built library, over the whole neck. Changing strings is
only tested too: `test/string_changes.sh` follows every note with every other, and draws overlaps,
levels, settings and runs of notes. So is all that's said above of quiet strings, hum and hiss, by
`test/quiet_strings.sh` and `test/noise.sh`.

**The tests' sounds are all synthetic.** No real guitar has been recorded for them, so expect to tune
the constants in `picks`, `breaks`, `motion`, `pairs`, `overlaps`, `quiet` and `noise`. These are the
known limits. `test/rates.sh` counts those marked † on fixed draws, and fails if a count rises by more
than two or three.

- It follows one string at a time. A chord gives one note, which may be a wrong one, or none. So does a
  run so fast that three strings ring at once.
- A change of string can still give a stray note, or a bend in place of the new note. In drawn tests
  that happened in about 1 in 1,000 changes between neighboring notes on the low strings, and about 1 in
  250 where the new string was 10 to 20 dB softer, or a neighbor was cut off dead.
- A bend can be split in two by a string that's less than 15 dB under it. In drawn tests with a quiet
  string, about 1 note in 2,000 was split or had the wrong number, and 1 in 1,000 had a bend that was more
  than 25 cents out for a moment. With a weak fundamental, about 1 bend in 150 has one of those faults.†
- Over hum or hiss, fewer than 1 fade or bend in 2,000 was split. A note with a weak fundamental ends too
  soon about 1 time in 200.†
- Over hum or hiss, about 1 in 100 picks and swells that follow a fade have the wrong number, usually an
  octave low, and so do as many notes that start within 10 dB of the gate. With a weak fundamental it's 1
  pick in 50, and 1 swell in 5.†
- Within about 20 dB of the gate, over hum or hiss, about 1 hammer-on in 8 is missed or misread, usually
  as a bend.†
- Picking a ringing note again can be missed if the stroke is softer and barely stops the string.
- A hammer-on that adds much treble of its own is a new note, but its cause is `pick`.
- Before a jump is recognized, the old note may bend toward it for a few milliseconds.
