// Decides, frame by frame, when notes start, bend and end.

import ./events { Cause }
import ./meter { Loudness }
import ./motion { Motion }
import ./picks { Attack }
import ./readings { Reading }
import ./settings { Config, frame_ms }
import ./units { Frames, Note, Pitch, Strength, is_within, nearest_note, older, oldest }
import ./voice { Action, Decision }

// What was heard in one frame.
pub data Frame {
  loudness: Loudness,
  strength: Strength,
  // How much sound the loudness was measured on, which is a cycle of the lowest note to expect,
  // or longer for a sound that's silent only because it has stayed under the gate.
  cycle: Frames,
  reading: Reading?,
  // The reading's own cycles are over the gate, even without what's above 4 kHz.
  is_reading_loud: Bool,
  // How long it is since the attack, or else since the sound began.
  age: Frames,
  attack: Attack?,
  // Where a mute keeps the note's bend, since it has spoiled the reading.
  kept_at: Pitch? = none,
}

// Whether a pitch is the reading's, or the one that a mute keeps the note at.
pub spec fn Frame.gives(self, pitch: Int) -> Bool { @reading?.pitch == pitch or @kept_at == pitch }

// A high E string at its 24th fret is 88, and harmonics go higher.
const highest_pitch = 9649

// A pitch has settled once it has stayed this close to one value for long enough.
const settled_cents = 12
const start_frames = 6 / frame_ms

// A string may start up to 50 cents from its note, so a bend of the whole range may go that far
// past it. The rest allows for error in the reading.
pub const range_slack = 70

// A note that has had no pitch to follow for this long is over.
const lost_frames = 90 / frame_ms

// In frames. It may be an age and part of a span together.
type Delay = Int where 0 <= it <= 2 * oldest

// The latest readings, which have all been close to the first of them.
type Run { first: Pitch, frames: Frames }

// The note that's sounding.
type Held {
  note: Note,
  motion: Motion,
  // How long it is since a reading was taken as this note's.
  unheard: Frames = 0,
}

pub type Tracker {
  pub readonly config: Config,
  run: Run? = none,
  held: Held? = none,
  above_gate_for: Frames = 0,
}

pub fn Tracker.new(config: Config) -> Tracker { Tracker { config } }

// The pitch of the note that's sounding.
pub fn Tracker.pitch(self) -> Pitch? { @held.map(held => held.motion.pitch()) }

// How long that note has had no reading of its own, as it doesn't while a pick is suspected.
pub fn Tracker.unheard(self) -> Frames { @held?.unheard else 0 }

pub spec fn Tracker.note(self) -> Note? { @held?.note }

// The lowest pitch to listen for. The sounding note may be bent below the lowest string.
pub fn Tracker.floor(self) -> Int {
  held = @held else return @config.lowest_pitch()
  min(@config.lowest_pitch(), 100 * held.note - @config.bend_range - 2 * range_slack)
}

// Whether `note` is sounding, with no fast move of its pitch under way.
pub spec fn Tracker.holds_steadily(self, note: Int) -> Bool {
  @held is some(held) and held.note == note and held.motion.is_steady()
}

// Whether a frame's reading has moved smoothly from the sounding note's, and stayed in its range.
pub spec fn Tracker.finds_smooth(self, frame: Frame) -> Bool {
  held = @held else return false
  reading = frame.reading else return false
  held.motion.is_smooth(reading)
    and (reading.pitch - 100 * held.note).abs() <= @config.bend_range + 50
    and frame.attack is none
    and frame.loudness is not :silent
}

// Whether a reading is clear, from the lowest note up to MIDI 96, and over the gate, as the whole
// sound has been for a cycle.
spec fn Tracker.can_start(self, frame: Frame, reading: Reading) -> Bool {
  reading.is_clear()
    and 100 * @config.lowest_note - 50 <= reading.pitch < 9650
    and frame.loudness is :above_gate
    and frame.is_reading_loud
    and @above_gate_for >= reading.span / 2
}

// Why a frame has to start a note, if it does. Its reading has held for 6 ms after a pick that has
// lasted two cycles, or has come to rest after a jump.
pub spec fn Tracker.finds_due(self, frame: Frame) -> Cause? {
  reading = frame.reading else return none
  if not @can_start(frame, reading) { return none }

  rested = @rest_with(reading)
  if frame.attack is some(attack) {
    is_due = attack.has_lasted and frame.age >= 2 * frame.cycle and frame_ms * rested >= 6
    return if is_due { :pick } else { none }
  }

  if @held is some(held) and held.motion.has_landed(reading, rested) { :jump } else { none }
}

// Whether a frame gives some reason to start a note at `pitch`, for `cause`.
pub spec fn Tracker.finds_reason(self, frame: Frame, pitch: Int, cause: Cause) -> Bool {
  reading = frame.reading else return false
  is_own = reading.pitch == pitch and reading.trust is not :doubted
  is_playable = 100 * @config.lowest_note - 50 <= pitch < 9650
  is_own and is_playable and match cause {
    :pick => frame.attack is some(attack) and (attack.has_lasted or @held is none)
    :swell => frame.attack is none and @held is none
    :jump => @held is some(held) and held.motion.has_landed(reading, @rest_with(reading))
    :out_of_range => @note() is some(note) and (pitch - 100 * note).abs() > @config.bend_range + 70
    :push | :silence | :lost_pitch | :flush => false
  }
}

// How long the readings will have stayed within 12 cents of one pitch, counting this one.
spec fn Tracker.rest_with(self, reading: Reading) -> Frames {
  if @run is some(run) and (reading.pitch - run.first).abs() <= 12 { older(run.frames) } else { 1 }
}

pub fn Tracker.step(edit self, frame: Frame) -> Decision? {
  // **A smooth bend stays one note.** This leaves the note steady, so it holds frame after frame.
  claim if (old self).note() is some(note) and frame.reading is some(reading) {
    if (old self).holds_steadily(note) and (old self).finds_smooth(frame) {
      result?.action is some(:bend(pitch))
        and frame.gives(pitch)
        and @holds_steadily(note)
        and @pitch() == reading.pitch
    }
  }

  claim if result is some(decision) and decision.action is :start(pitch, _) {
    decision.cause is :out_of_range or @holds_steadily(nearest_note(pitch))
  }

  // **A pick or a jump starts a note,** and no note starts without a reason.
  claim if (old self).finds_due(frame) is some(cause) {
    result is some(decision) and decision.action is :start(_, _) and decision.cause == cause
  }

  claim if result is some(decision) and decision.action is :start(pitch, _) {
    (old self).finds_reason(frame, pitch, decision.cause)
  }

  // The sound of a pick never bends the note before it.
  claim if frame.attack is not none and result is some(decision) { decision.action is not :bend(_) }

  // Any bend goes to where a mute keeps the note, if that's in its range.
  claim if result?.action is some(:bend(pitch)) and frame.kept_at is some(kept) {
    pitch == kept or (@note() is some(note) and (kept - 100 * note).abs() > @config.bend_range + 70)
  }

  // Its decisions say all that happens to its note.
  claim match result {
    some(decision) => decision.leads((old self).note(), @note(), @config.bend_range)
    none => @note() == (old self).note()
  }

  // **The gate.**
  claim if result is some(decision) and decision.action is :start(_, _) {
    frame.loudness is :above_gate and frame.is_reading_loud
  }

  claim if frame.loudness is :silent { @note() is none }

  @run = extended(@run, frame.reading)
  @above_gate_for = if frame.loudness is :above_gate { older(@above_gate_for) } else { 0 }
  if @held is not none and frame.loudness is :silent { return @end(:silence, frame.cycle) }
  if @held is none or frame.attack?.has_lasted == true {
    if @begin(frame) is some(start) { return start }
  }

  decision = @follow(frame)
  @kept_in_tune(decision, frame)
}

// **Keeping a muted note in tune changes only its bend.** The motion goes on following the
// readings, so it finds a jump just when it would have.
fn Tracker.kept_in_tune(self, decision: Decision?, frame: Frame) -> Decision? {
  pitch = frame.kept_at else return decision
  held = @held else return decision
  is_start = decision?.action is some(:start(_, _))
  if is_start or frame.attack is not none or not is_in_range(pitch, held.note, @config) {
    return decision
  }

  Decision { action: :bend(pitch), cause: :push, delay: decision?.delay else 0 }
}

fn is_in_range(pitch: Pitch, note: Note, config: Config) -> Bool {
  is_within(config.bend_range + range_slack, pitch, 100 * note)
}

fn extended(run: Run?, reading: Reading?) -> Run? {
  pitch = try reading?.pitch
  if run is some(so_far) and is_within(settled_cents, pitch, so_far.first) {
    Run { ..so_far, frames: older(so_far.frames) }
  } else {
    Run { first: pitch, frames: 1 }
  }
}

fn Tracker.settled_for(self) -> Frames { @run?.frames else 0 }

fn Tracker.begin(edit self, frame: Frame) -> Decision? {
  reading = try frame.reading

  // It takes two cycles of the lowest note to be sure that this isn't one of its harmonics.
  is_sure = reading.is_exact() or frame.age >= 2 * frame.cycle
  is_ready = match reading.trust {
    :doubted => false
    :usual => is_sure and @settled_for() >= start_frames
    :settled => true
  }

  if not is_ready or not @may_start(frame, reading) { return none }
  if frame.attack is not none { return @start(frame, reading, :pick, frame.age) }
  @start(frame, reading, :swell, min(frame.age, reading.span + @settled_for()))
}

fn Tracker.follow(edit self, frame: Frame) -> Decision? {
  rested = @settled_for()
  edit held = @held else return none

  // During an attack the readings may be of the next note, so they mustn't bend this one.
  verdict = held.motion.step(if frame.attack is none { frame.reading } else { none }, rested)
  if verdict is :undecided or (verdict is :jumped and frame.reading?.is_clear() == false) {
    held.unheard = older(held.unheard)
    return if held.unheard >= lost_frames { @end(:lost_pitch, held.unheard) } else { none }
  }

  reading = try frame.reading
  unheard = replace(edit held.unheard, 0)
  if verdict is :jumped {
    // The readings stay with the old fret until the new one fills a good part of their span.
    delay = unheard + reading.span / 3
    return if @may_start(frame, reading) {
      @start(frame, reading, :jump, delay)
    } else {
      @end(:jump, delay)
    }
  }

  // A reading is of the middle of its span.
  delay = reading.span / 2
  if is_in_range(reading.pitch, held.note, @config) {
    return @decision(:bend(reading.pitch), :push, delay)
  }

  // Another string's pick pulls the reading about, but leaves it unclear.
  if not reading.is_clear() { return none }

  // The string is still moving, so the new note carries on the same motion.
  held.note = nearest_note(reading.pitch)
  if not @may_start(frame, reading) { return @end(:out_of_range, delay) }
  @decision(:start(reading.pitch, frame.strength), :out_of_range, delay)
}

fn Tracker.may_start(self, frame: Frame, reading: Reading) -> Bool {
  // A spiky wave's level ripples, so it has to stay above the gate for a whole cycle.
  is_loud = frame.loudness is :above_gate and @above_gate_for >= reading.span / 2
  is_loud and frame.is_reading_loud and @config.lowest_pitch() <= reading.pitch <= highest_pitch
}

fn Tracker.start(
  edit self,
  frame: Frame,
  reading: Reading,
  cause: Cause,
  delay: Delay,
) -> Decision {
  @held = Held { note: nearest_note(reading.pitch), motion: Motion.new(reading.pitch) }
  @decision(:start(reading.pitch, frame.strength), cause, delay)
}

fn Tracker.end(edit self, cause: Cause, delay: Delay) -> Decision {
  @held = none
  @decision(:end, cause, delay)
}

fn Tracker.decision(self, action: Action, cause: Cause, delay: Delay) -> Decision {
  Decision { action, cause, delay: delay * @config.frame_size() }
}

// **A step to another fret is a jump,** within 34 ms, and the old note doesn't bend toward it. This
// gives a note that's at rest the same frame over and over, until something is decided, other than
// to keep it where a mute does.
pub fn a_step_is_a_jump(tracker: Tracker, frame: Frame) -> Decision? {
  claim if frame.reading is some(reading) and tracker.is_a_step(frame, reading) {
    result is some(decision)
      and decision.cause is :jump
      and decision.action == :start(reading.pitch, frame.strength)
  }

  var stepped = copy tracker
  for count in 0..34 / frame_ms {
    invariant if frame.reading is some(reading) and tracker.is_a_step(frame, reading) {
      identical(stepped.config, tracker.config)
        and stepped.above_gate_for >= tracker.above_gate_for
        and if count == 0 {
          identical(stepped, tracker)
        } else {
          count < 17 and stepped.has_waited(reading, count)
        }
    }

    decision = stepped.step(frame) else continue
    is_kept = decision.action is :bend(pitch) and frame.kept_at == pitch
    if not is_kept { return decision }
  }

  none
}

spec fn Tracker.is_a_step(self, frame: Frame, reading: Reading) -> Bool {
  held = @held else return false
  from = held.motion.pitch()
  held.motion.rests_at(from)
    and held.unheard == 0
    and (@run is some(run) and (run.first - from).abs() <= 12)
    and (reading.pitch - from).abs() >= 85 + reading.blur
    and frame.attack is none
    and @can_start(frame, reading)
}

spec fn Tracker.has_waited(self, reading: Reading, count: Int) -> Bool {
  held = @held else return false
  from = held.motion.origin() else return false
  (reading.pitch - from).abs() >= 70 + reading.blur
    and held.unheard == count
    and held.motion.unbroken() < count
    and (@run is some(run) and run.first == reading.pitch and run.frames == count)
}
