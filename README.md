# Guitar Note Follower

A library for C++ programs that turns a single guitar line into note starts, bends and endings as
it is played, and into MIDI messages if you like. Your program keeps the audio devices, and pushes blocks of samples.

## Build it and try it

It needs Stet, and gcc or clang with C++20.

```sh
stet release follower.stet --lib c -o dist/c
c++ -std=c++20 -O2 -Idist/c cpp/follow.cpp dist/c/libfollower.a -pthread -o dist/follow
dist/follow
```

That follows a demo phrase: two picks, a hammer-on and a bend. To follow a recording of your own,
give it a WAV file's path.

```text
    32 ms  start A2    +0 cents  strength  90  took 24 ms  pick
   242 ms  end   A2    +0 cents  strength  90  took 26 ms  pick
   242 ms  start C4    +0 cents  strength  98  took 26 ms  pick
   382 ms  end   C4    +4 cents  strength  98  took 16 ms  jump
   382 ms  start D4    +0 cents  strength  87  took 16 ms  jump
   564 ms  bend  D4   +56 cents  strength  87  took  6 ms  push
   584 ms  bend  D4  +106 cents  strength  87  took  6 ms  push
   606 ms  bend  D4  +159 cents  strength  87  took  6 ms  push
   824 ms  end   D4  +200 cents  strength  87  took 16 ms  silence
```

## Call it

Add `cpp/` and `dist/c/` to your include path, and link `dist/c/libfollower.a`.

```cpp
#include <cstdio>
#include "note_follower.hpp"

void play(const guitar::Event& event) {
  const double pitch = event.note + event.bend_cents / 100.0;
  if (event.kind == follower_Kind_start) std::printf("on %g, strength %d\n", pitch, int(event.strength));
  if (event.kind == follower_Kind_bend) std::printf("bend to %g\n", pitch);
  if (event.kind == follower_Kind_end) std::printf("off\n");
}

int main() {
  guitar::Settings settings = guitar::default_settings(48000);
  settings.bend_range_cents = 300;
  guitar::NoteFollower follower(settings, /* max_block_size */ 512);

  // In the audio callback: mono floats, where full scale is 1.
  float block[512] = {};
  const bool is_accepted = follower.push(block, play);  // False if a sample is NaN or beyond 1000.

  // When the stream stops. This ends any note that's still sounding.
  follower.flush(play);
  return is_accepted ? 0 : 1;
}
```

Use a follower from one thread at a time. To do without the wrapper, see `dist/c/follower.h`, and
zero the array of events that you give it.

| Setting | Default | Range | Meaning |
|-|-|-|-|
| `sample_rate` | | 22,050 to 384,000 | In hertz |
| `gate_db` | -50 | -120 to 0 | The RMS level below which no note starts. Set it above your hum, by 6 dB if you can |
| `bend_range_cents` | 200 | 0 to 1200 | How far a note may bend, up or down. 0 gives a note per semitone |
| `lowest_note` | 38 (drop D) | 30 to 64 | The lowest string's MIDI number. Higher is quicker |
| `tuning_hz` | 440 | 400 to 480 | The A above middle C |

| An event's field | Meaning |
|-|-|
| `kind` | `start`, `bend` or `end` |
| `cause` | A start's is `pick`, `swell`, `jump` or `out_of_range`, and a bend's is `push`. An end has the cause of the note that replaces it, or `silence`, `lost_pitch` or `flush` |
| `note_id` | Counts the notes from 1 |
| `note`, `bend_cents` | The MIDI note, which never changes, and how far the pitch is from it now. That can be 70 cents past the range, so give the synthesizer a semitone to spare |
| `strength` | How hard the note began, from 1 at the gate to 127 at full scale |
| `decided_at` | How many samples had been pushed when it was decided |
| `delay` | How long the decision took, in samples since its cause. It's an estimate |

## Play a synthesizer

A `MidiFollower` gives the same events, and MIDI 1.0 messages that are ready to send. **Tune the synthesizer to
your A,** `tuning_hz`, since the notes and bends are measured from that.

```cpp
#include <cstdio>
#include "note_follower.hpp"

// Send these three bytes to your MIDI port. `time` is in samples, like an event's `decided_at`.
void send(const guitar::Message& message) {
  const uint8_t* bytes = message.bytes.data;
  std::printf("%02X %02X %02X at %ld\n", bytes[0], bytes[1], bytes[2], long(message.time));
}

int main() {
  guitar::MidiSettings midi = guitar::default_midi_settings();
  midi.synth_bend_range = {true, 12};
  midi.loudness = true;
  guitar::MidiFollower follower(guitar::default_settings(48000), midi, /* max_block_size */ 512);
  auto ignore = [](const guitar::Event&) {};

  // In the audio callback.
  float block[512] = {};
  const bool is_accepted = follower.push(block, ignore, send);

  // When the stream stops. This releases any key, and silences the synthesizer.
  follower.flush(ignore, send);
  return is_accepted ? 0 : 1;
}
```

| Setting | Default | Range | Meaning |
|-|-|-|-|
| `channel` | 1 | 1 to 16 | |
| `synth_bend_range` | Not set | 1 to 24 | S, in semitones, and no less than your bend range. If it isn't set, it's the least that covers your range plus 70 cents |
| `legato` | Off | | When a jump or a bend past the range goes to another key, the old note-off comes right after the new note-on |
| `loudness` | Off | | Controller 11 follows your level, and every note-on's velocity is 100 |

| When | Messages |
|-|-|
| Before the first note, and the first after each flush | Controllers 101, 100, 6, 38, 101 and 100 get 0, 0, S, 0, 127 and 127, which sets the bend range. If your synthesizer ignores that, set it to S by hand |
| A start | A pitch bend, with loudness the strength on controller 11, and a note-on whose velocity is otherwise the strength |
| A bend | A pitch bend of 8192 + cents × 8192 / (100 × S), rounded, and kept within 0 to 16383 |
| An end | A note-off of velocity 64. The bend stays, so the release keeps its pitch |
| A new transposition, during a note | A note-off for the old key, and then a note-on for the new one, at the note's velocity |
| A flush | Any note-off. Then, if a note has played since the last flush, 0 on controller 120, a bend of 8192, and with loudness 127 on controller 11 |

To audition a recording, have the sample caller write a standard MIDI file, of format 0 with a tick to a
millisecond. Every option can be left out.

```sh
dist/follow --midi take.mid --channel 2 --synth-bend-range 12 --legato --loudness --transposition -12 take.wav
```

It replaces a regular file only if that's empty or begins with a MIDI file's header, whatever its name. Otherwise it
fails, names the file, and leaves it untouched.

### Transpose from a footswitch

Between any two blocks, you can set how many semitones the synthesizer's key is above the note that you play. It's
from -24 to 24, and 0 at first. A new value replaces the old one, and a flush leaves it as it is. The events, pitch
bends, velocities and controllers don't change.

```cpp
// With `send` and the follower from above.
bool audio_callback(guitar::MidiFollower& follower, std::span<const float> block, bool is_switch_down) {
  // False, with nothing changed, if it's out of range. It never throws or allocates.
  const bool is_in_range = follower.set_transposition(is_switch_down ? -12 : 0, send);
  const bool is_accepted = follower.push(block, [](const guitar::Event&) {}, send);
  return is_in_range && is_accepted;
}
```

It takes effect at once, so **send its messages too.** A note that's sounding is struck again on its new key, even with
legato, and keeps its bend and its loudness. The messages' time is the number of samples pushed so far. Setting the
value that's already in force sends nothing, so you can set it in every callback, but debounce the switch, since each
change strikes the note again.

### Loudness

Controller 11 is on the strength's scale, from 1 at or under the gate to 127 at full scale. While a note sounds, it
follows the whole sound's RMS level without DC, to within 2 dB and at most 60 ms behind. It's sent only when it
changes, and at least 10 ms after the last time. On a steady tone it stops changing within 150 ms.

So that a pick doesn't make the old note flare up, every rise waits 30 ms, or as little as 16 on a note under drop
D. If the wave was jolted, the rise then waits until the note's own pitch is followed again, or the note is replaced
or lost. That takes at most 90 ms from the last time it was followed. These are the limits:

- A new string that's about as loud as the old one, or softer, may not be noticed at once, above all if it's a
  close neighbor. Their sum then lifts the old note by up to 3 dB. In drawn tests it rose by more than 3 steps in
  about 1 change in 500. A pick that isn't heard as a new note is followed like any other rise.
- What passes for a pick is held back like one, so it may be more than 60 ms behind. That's a sudden jump in
  level, about 1 in 1,000 drawn pedal moves, or a second string that swells in fast.
- A note starts at its strength, which may be about 2 dB out, and it can take 40 ms to leave that.
- A level that creeps by less than about 5 dB a second is followed in steps of 1 dB. About 3 times in 1,000, the
  last of those comes more than 150 ms after the level has come to rest.
- On a note that's bent under 33 Hz, a sudden change may be more than 60 ms behind, since a cycle is so long.

## How it decides

Every 2 ms it does the following, each in its own file in `core/`.

| File | Its job |
|-|-|
| `meter` | Measures the level, for the gate and the strength, and times how long it has been under the gate |
| `band` | Measures it again without what's above 4 kHz, which mustn't open the gate |
| `periods` | Finds the lags at which the waveform repeats |
| `readings` | Chooses one as the pitch. Once a note has been heard cleanly, it keeps its octave through gradual changes |
| `picks`, `breaks` | Find a fresh pick, by a rise in treble that lasts, or by a wave that restarts out of step |
| `jolts` | Keeps a warble from passing for a pick, which makes the wave stop repeating suddenly |
| `overlaps`, `pairs`, `waves` | Follow a new string while the old one rings on, by canceling the old one's wave |
| `quiet` | Finds a quiet string beside the note, and cancels it. It tells one that rings from hum, a muted string or the note's own sharp harmonics |
| `trios` | Leaves the quiet string out of the sound during a change of string |
| `noise` | Keeps hum and hiss from passing for a pick, a jump or a lower note |
| `beats` | Keeps a string that dips and comes back from passing for a pick or a swell |
| `mutes` | Keeps the note's bend where it stood while a muted string dies away |
| `motion` | Calls a move a jump if it covers a fret in about two cycles and then rests, and otherwise a bend |
| `tracker`, `voice` | Decide on starts, bends and ends, and make them into events |
| `midi`, `expression` | Make the events into MIDI messages, and the level into controller 11 |

On a modeled string at 48 kHz, a note out of silence takes about 29 ms on the low E string and
15 ms on the high one. A pick of a ringing string takes about 25 ms, and a hammer-on 15 to 30 ms. In melodies on
a bright, stiff string, a note takes 29 ms on average from drop D to the D above, and 47 ms under drop D. It
used about 1.3% of one x86-64 core, and 15% with the costliest settings. Overlapping strings take
about 2%, and chords 3%, or 27% with those settings. A follower is 120 KB.

## Bends

A bend is smooth, and stays one note, if it takes at least 80 ms, and 80 ms for each whole tone. On a note
below 38 (drop D) that's 160 ms, and 160 ms for each whole tone. A faster one may be a jump.

A mute doesn't change the pitch. A note that's held steady and then muted, bent or not, ends within 15 cents of where
it stood at the mute, so the synthesizer's release stays in tune. A bend of a palm-muted note is still followed.

A hammer-on or a soft pick can sound like a mute at first, so the rule is this: **a mute holds only the note's bend.**
Picks, hammer-ons and pull-offs are decided on the sound as it is, just when they would be anyway. The limit is that a
mute which sounds like one of those is taken for it, and starts a note. That's rare on a steady note: over hum, it's
about 1 mute in 300 of a low note that's bent to the top of its range. But a quick bend that's muted gently on the way
sounds like a change to the next fret, and on a plain low string it's split about half the time.

## When a note ends

Once the whole sound has stayed under the gate for 250 ms, the note ends with the cause `silence`, whatever its
pitch and however clear that is. That cuts short a string that sustains under the gate, and goes before all
that's said below of how long a fade lasts. A note ends sooner if it falls about 6 dB under the gate, sinks
into noise or loses its pitch.

For this rule, the level is the RMS of the last 40 ms without any DC, taken every 2 ms. It counts as under the
gate until it's 1 dB over, since hum ripples by nearly that much. The note ends once every such stretch in the
last 248 ms has been under, if it has sounded for 210 ms. So a note that stays 2 dB or more over the gate is
never ended this way, and a quick fade may end up to 40 ms early. The event's `delay` is 248 ms.

Afterward the string and its beats start nothing, and a fresh pick of the same note is heard.

## Changing strings

The old string may ring on after you pick the next. If both are well above the gate:

- Mute it within 100 ms of the pick, and the change starts just the new note, no later than 80 ms after
  the mute. It usually starts about 30 ms after the pick.
- However long they overlap, from 80 ms after the mute the note is that of the string that's left.
- Two notes in unison, or of which one is a harmonic of the other, may be impossible to tell apart while
  both ring. For those only the second point holds.

All of that also holds beside one quiet string (see below), as long as no two of the three are in unison or harmonics
of each other. The new note may then come a cycle of the quiet string later than usual, and so may a hammer-on or a
second pick. That wait ends soon after the quiet string has gone. Hum, or a string that was muted as the note began,
seldom causes it.

Those times are for a quick mute, of about a factor of e each 10 ms. A mute may be as gentle as a factor of e each
60 ms. If it begins within 100 ms of the pick, the new string's note sounds from 80 ms after the old string is 30 dB
under it, even if it's the old one's harmonic. Until then a harmonic pair may be either.

A lone note whose odd harmonics fade keeps its octave. That sounds just like a string that's muted under its octave, so
the rule is this: a note goes up only if something was picked while a string was sounding, and the rest of the sound
then fades faster than about a factor of e each 100 ms. A note that does so of itself, straight after another, may
go up too. So may any whose odd harmonics die as fast as in a quick mute.

A scratch or a chord may end the note, or start a wrong one. Once one string rings alone again, its pitch sounds.

## Quiet strings, hum and hiss

A quiet string is one whose RMS level stays at least 15 dB under that of the note's string, and that
was ringing already or was brushed by the same stroke. A string that's picked later is a change of string.

- The note starts as its own number, within 80 ms of its pick, and the quiet string doesn't replace it,
  split it or start it again. Its bends and vibrato follow your string.
- If one of the two is a harmonic of the other when the note starts, it may start as either.
- Once you mute the note, a quiet string that's well above the gate takes over within 80 ms.

Over steady hum or hiss at least 6 dB under the gate, a fading string is one note. It lasts at least until
the string is within 2 dB of the gate, and starts nothing more. A fresh pick or a swell still starts a note.

A sound that's 3 dB or more under the gate starts no note beside a whine or hiss that lies above 4 kHz, and is up
to 30 dB over the gate. That's because a note has to reach the gate, to within 1.5 dB, by what it has under about
3 kHz. A note that's 4 dB over the gate starts no later for that, unless over 40% of its energy is higher up, as it can be
on the top frets. Its own treble can't be told from a whine, so such a note has to be louder.

A real string is stiff, and it beats, so its level dips and comes back as it fades. With dips of up to 15 dB,
up to three times a second, it's still one note, but for the limits listed below. If a dip takes it far enough
under the gate to end the note, its return starts nothing. The same goes for a warble, where the fundamental
beats up to three times a second and the other harmonics beat at their own rates.

## What's proved

The claims are on `push` and `flush` in `follower.stet`, and the laws that span several calls are in
`laws.stet`. For any samples, in any blocks:

- Notes come one at a time, each as a start, its bends and one end. A flush ends the sounding note,
  if there is one, and leaves none.
- However a sound of good samples is cut into blocks, it gives the same events, and leaves the same follower.
- A follower has the settings that you gave, and is refused only if one is out of range.
- `note` is from 30 to 96. `bend_cents` is within the bend range plus 70, and within 50 at a start. `strength` is
  from 1 to 127. `delay` is from 0 to `decided_at`, because it's capped there.
- A block is refused only for a bad sample or too little room for events, and then nothing changes.
- The library's push and flush always return, never allocate or free, and can't panic in under 5,900 years of sound.
  If you do without the wrapper, zero your array of events first, since junk in it can abort your program.

Of the gate:

- No note starts while the whole sound is below the gate. Its RMS level has to reach the gate over a stretch that ends
  at the start, and lasts from one cycle of the lowest note to 64 ms. One sample in the last 25 ms has to reach it too.
  Sound from before a flush doesn't count.
- A single click isn't enough. The level also has to reach the gate in the new note's latest cycle, and in the cycle
  that ended 2 ms before that one began.
- No note goes on sounding under the gate. Once the level, taken over 40 ms, has stayed no more than 1 dB over the gate
  for 248 ms, no note that's 210 ms old or more is still sounding.

**Those three go by the level of the whole sound, with any DC.** So it isn't proved that hum or a faint string gets no
note beside a louder sound. It's only tested that DC and what's above 4 kHz don't count, that a note that's over the
gate isn't cut short, and that cycles and times are worked out rightly.

The next rules start from what the analysis hears every 2 ms: a pitch reading, the loudness, and any pick.
Noticing a mute, and where the note stood before it, is part of the hearing.
**That it hears a guitar rightly isn't proved,** and REVIEWS.md has cases where it doesn't.

- While the readings are smooth, the only events are bends of the sounding note, and they keep it at the reading's
  pitch, or where it stood before a mute. Smooth means within the range, and under 70 cents from the pitches of about
  the last two cycles (at least 16 ms), with no pick suspected, no fast move under way, and sound still there. Faster
  bends are only tested.
- A pick starts a note once it has lasted two cycles of the lowest note, and the reading has held for 6 ms. With no
  pick, a fast move starts one once it has rested for 10 to 34 ms, 70 cents or more away (farther in noise). Both need a
  clear reading of a playable note that has been over the gate for a cycle, and in the two cycles above. Which readings
  count as clear, and as loud enough under 4 kHz, is only tested. Neither waits for a mute that's holding the bend.
- Every start is at the reading's pitch, and its cause is one that was heard: a pick, a swell when no note was
  sounding, a jump that has come to rest, or a bend past the range.

Three more are proved only of `core/tracker.stet`, and not of push. While a pick is suspected, the old note doesn't bend.
While a mute holds it at a pitch in its range, it bends nowhere else. And if its readings have held still for 128 ms, a
clean step of 85 cents or more (farther in noise) to a steady reading that could start a note is a jump, within 34 ms,
even while a mute holds its bend.

The claims on MIDI are in `midi_follower.stet`. They're about a model of a synthesizer, in `core/synth.stet`,
that gets every message in order. It has keys and a pitch wheel, but no volume, so they don't say how loud a note is.

- No key sticks. It never gets a note-on for a key that's down, or a note-off for one that's up, and a flush leaves
  none down. Every message is well formed, and on your channel.
- After every push, and as soon as a transposition is set, the only key that's down is the events' sounding note plus
  the transposition, if there is such a note. While it sounds, the bend range is S, and the bend is within a cent of the
  latest event's, as far as S reaches.
- A push gives the same events as one without MIDI. That a flush gives the same ending is only tested.
- How the sound is cut into blocks doesn't change the messages.
- Push and flush are as safe on an audio thread as those above. A block is refused only for a bad sample or too
  little room for events or messages, and then nothing changes.
- A follower has the MIDI settings that you gave, or the default S, and is refused only if a setting is out of range.
- The transposition is 0 at first, and only setting it changes it. Setting it changes no event, and sends a note-off and
  a note-on if a key has to move, and otherwise nothing. It's refused only if it's out of range, and then nothing changes.
  Either way it returns, and never panics, allocates or frees.

One more is proved only of `core/expression.stet`: each value of controller 11 that follows the level differs from the
one before, and comes at least 10 ms after it.

## What's only tested

All that depends on hearing: pitches, octaves, finding picks, and how accurate strengths and delays are. So are the
causes of ends, any earlier end than the gate's rule asks for, that a sound over the gate gets a note at all, and the
C++ files, including that the wrapper doesn't allocate. Of MIDI, so are the messages' exact order and times, the
velocities, legato, what a flush sends after its note-off, how controller 11 follows the level, and that a
transposition leaves all but the keys just as they would have been.

| Script in `test/` | What it plays into the built library |
|-|-|
| `neck.sh` | A modeled string, over the whole neck |
| `string_changes.sh` | Every note after every other, and drawn overlaps, levels, settings and runs of notes |
| `quiet_strings.sh`, `noise.sh` | All that's said above of quiet strings, hum and hiss |
| `gate.sh` | Hum and strings that are under the gate, beside phrases, clicks, DC steps and dead stops |
| `whines.sh` | Sounds that are under the gate, and soft notes, beside a whine or hiss above 4 kHz |
| `interruptions.sh` | A string that's picked after a scratch, or rings through a scratch or a chord |
| `real_strings.sh` | Strings that are stiff and that beat, alone, in noise and beside a quiet string |
| `warbles.sh` | Strings whose harmonics beat at their own rates, and picks of them |
| `endings.sh` | Notes that stay under the gate or just over it, and the beats and picks that follow |
| `mutes.sh` | Quick and gentle mutes of steady notes, and bends of palm-muted ones |
| `gentle_mutes.sh` | Changes of string with a gentle mute, and lone notes whose odd harmonics fade |
| `three_strings.sh` | Changes of string beside a quiet one |
| `midi.sh` | Drawn phrases, settings and transpositions, whose messages have to be just those that a plain model gives |
| `loudness.sh`, `flares.sh` | Pedal moves, swells, tremolos, steady tones and hard picks, for controller 11 |
| `low_notes.sh` | Smooth bends under drop D |
| `bright_bends.sh` | Quick bends of low notes on a bright, stiff string |
| `bright_phrases.sh` | Repeated picks, melodies and palm-muted riffs on that string, and notes that follow a dip in level. It counts those that are lost, and times the rest |
| `rates.sh` | Weak fundamentals, quick bends of the lowest notes, and the other cases in noise that often go wrong |

**The tests' sounds are all synthetic.** No real guitar has been recorded for them, so expect to tune
the constants in `picks`, `breaks`, `jolts`, `motion`, `pairs`, `overlaps`, `quiet`, `trios`, `mutes`, `noise` and `beats`.

## Known limits

The scripts count those marked † on fixed draws, and fail if a count rises by more than a few.

- It follows one string at a time. A chord gives one note, which may be a wrong one, or none. So does a
  run so fast that three strings ring at once.
- A change of string can still give a stray note, or a bend in place of the new note. In drawn tests
  that happened in about 1 in 1,000 changes between neighboring notes on the low strings, and about 1 in
  250 where the new string was 10 to 20 dB softer, or a neighbor was cut off dead.
- Beside a quiet string, about 1 change of string in 1,000 goes wrong, and 1 in 400 if the strings are stiff.† It's
  1 in 200 if the old one is muted gently before the pick, and 1 in 100 if the new one is much softer. If two of the
  three are in unison or harmonics of each other, it's as many as 1 in 3, and the wrong note may stay.
- From drop D to F, about 1 in 1,000 bends that take 80 to 100 ms passes for a jump.† Below that they're too
  quick to count as smooth, and it's 1 in 25 near a seventh string's low B, and 1 in 7 near an eighth's low F#.†
  Near drop D, about 1 hammer-on or pull-off in 400 is missed or misread.†
- A note that started during a chord or a scratch may be bent to the string that's left, and not replaced by it.
- Hum that's less than 6 dB under the gate beats with a faint string. Of notes that start within 16 dB of the
  gate, about 1 in 16 is then missed, has the wrong number, or starts again after it has sunk into the hum. A
  pick that's within 8 dB of the gate is missed or late about half the time, though seldom after the 250 ms rule.
- Beside another string, one whose odd harmonics fade to about 1% of its energy may go up an octave. So does about
  1 in 100 that has a vibrato.†
- A bend can be split in two by a string that's less than 15 dB under it. In drawn tests with a quiet
  string, about 1 note in 2,000 was split or had the wrong number, and 1 in 1,000 had a bend that was more
  than 25 cents out for a moment. With a weak fundamental, about 1 bend in 120 has one of those faults.†
- Over hum or hiss, fewer than 1 fade or bend in 2,000 was split. A note with a weak fundamental ends too
  soon about 1 time in 100.†
- Over hum or hiss, about 1 in 100 picks and swells that follow a fade have the wrong number, usually an
  octave low. With a weak fundamental it's 1 pick in 30, and 1 swell in 4.† About 1 in 100 notes that start
  within 10 dB of the gate has the wrong number too.
- Within about 20 dB of the gate, over hum or hiss, about 1 hammer-on in 7 is missed or misread, usually
  as a bend.†
- A whine or hiss that's nearly as loud as a note, or louder, can spoil its pitch or hide it.†
- A string that's stiff and beats does worse. Over hum or hiss about 1 fade in 200 is split, and 1 bend in 2,000.
  Beside a quiet string, about 1 note in 150 is split, has the wrong number or has a bend that strays.† Alone,
  about 1 bend in 1,000 is split.
- A beat that can't be told from a pick or a jump is taken for one. That's a fast, deep warble of a low string,
  as when a pickup is too close. About 1 in 300 of those starts again if it has dozens of harmonics, if they
  all dip at once, or if it's under drop D, where its pitch swings by a fret.† About 1 warbling bend in 700 is
  split, and 1 warbling fade in 100 over hum or hiss.† A beat that's well over 15 dB deep may start its note again.
- Picking a ringing note again can be missed if the stroke barely stops the string, even if it's no softer than the
  last.† So can a stroke that's 20 dB softer, after a short mute.
- On a bright low string that's up to five times as stiff as usual, about 1 run of six picks of one note in 3 loses a
  pick.† A note is lost or stray in about 1 melody of six notes in 50, and 1 palm-muted riff in 8.† A soft pick of the
  next fret goes wrong about 1 time in 20.†
- A hammer-on that adds much treble of its own is a new note, but its cause is `pick`.
- Before a jump or a pick is recognized, the old note may bend toward it for a few milliseconds, even during a mute.
- Over hum or hiss, about 1 mute in 100 ends more than 15 cents out, since a soft note's pitch wobbles anyway.† The bend
  of a palm-muted note can stray by as much, above all on a low string that dies faster than a factor of e in 90 ms.†
- Beside a quiet string, a muted note may end bent toward it, above all if it's a close neighbor. That's a few in 100
  quick mutes, and about 1 in 10 gentle ones.

REVIEWS.md has cases of these, which are accepted for now:

- A pick can be lost to another string that's left ringing, which then keeps the note. So a melody over a ringing
  string often goes wrong. Two strings that fade together may strike the note again near the gate.
- Two quiet strings at once can give a low note that nobody played.
- Soon after a change of string, a hammer-on may pass for a bend, and a bend may be split. Beside a quiet string a
  hammer-on may be a bend too, or get the wrong number if the note started as the quiet string's.
- A slow crossfade to the next fret may be a bend.
- A swell's `delay` counts from when the string was first heard, so it can be seconds. A very quick swell is struck twice.
- Put the follower ahead of any effects. A tremolo strikes the note on each pulse, and a wah gives wrong notes.
- A soft note just after a loud one is too strong, and a footswitch strikes a faded note at its pick's velocity.
- Loud rumble, or hiss that reaches under 4 kHz, opens the gate for a faint string or hum.
- The sample caller reads only a recording's first channel, and nothing if its header gives the data's size as 0.
