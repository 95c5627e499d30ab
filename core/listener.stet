// Runs the analysis: samples go in, and at the end of each frame a decision may come out.

import ./breaks { Breaks }
import ./meter { Meter, frames_per_cycle, loudness_of, strength_of }
import ./overlaps { Clues, Heard, Overlaps }
import ./periods { Periods }
import ./picks { Picks }
import ./readings { History, Reading, fresh_reading }
import ./settings { Config }
import ./tracker { Frame, Tracker }
import ./units { Frames, older }
import ./voice { Decision }

pub type Listener {
  config: Config,
  meter: Meter,
  periods: Periods,
  picks: Picks,
  breaks: Breaks,
  history: History,
  overlaps: Overlaps,
  tracker: Tracker,
  // How long it is since the sound began.
  age: Frames = 0,
}

pub fn Listener.new(config: Config) -> Listener {
  Listener {
    config,
    meter: Meter.new(config),
    periods: Periods.new(config),
    picks: Picks.new(config),
    breaks: Breaks.new(),
    history: History.new(),
    overlaps: Overlaps.new(config),
    tracker: Tracker.new(config),
  }
}

pub fn Listener.add(edit self, sample: F32) {
  @meter.add(F64(sample))
  @periods.add(F64(sample))
  @picks.add(F64(sample))
}

// No note starts unless `has_peaked`, which says that a recent sample reached the gate.
pub fn Listener.end_frame(edit self, has_peaked: Bool) -> Decision? {
  claim if result is some(decision) and decision.action is :start(_, _) { has_peaked }

  frame = @describe_frame(has_peaked)
  decision = try @tracker.step(frame)
  if decision.action is :start(pitch, _) {
    @overlaps.start(pitch)
    @history = History.new()
    @breaks = Breaks.new()
    @picks.spend()
  }

  decision
}

fn Listener.describe_frame(edit self, has_peaked: Bool) -> Frame {
  claim if result.loudness is :above_gate { has_peaked }

  own_cycle = frames_per_cycle(@config, @tracker.pitch() else @config.lowest_pitch())
  cycle = max(own_cycle, frames_per_cycle(@config, @config.lowest_pitch()))
  @meter.end_frame()

  loudness = loudness_of(@meter.cautious_level(cycle), @config.gate, has_peaked)
  @picks.end_frame(own_cycle, cycle, loudness)
  @age = if loudness is :silent { 0 } else { older(@age) }
  if loudness is :silent { @overlaps.clear() }
  heard: Heard = if loudness is :silent { :one(none) } else { @hear() }
  reading = @take_in(heard, @meter.level(own_cycle))

  strength = strength_of(@meter.level(cycle), @config.gate)
  Frame { loudness, strength, cycle, reading, age: @note_age(), attack: @picks.attack }
}

fn Listener.note_age(self) -> Frames { @picks.attack?.age else @age }

fn Listener.hear(edit self) -> Heard {
  @periods.scan(@tracker.floor())
  fresh = fresh_reading(@periods.candidates(), @note_age())
  reading = if @picks.attack is none and @tracker.pitch() is some(held) {
    @history.read(@periods.candidates(), held)
  } else {
    fresh
  }

  clues = Clues {
    fresh,
    reading,
    held: @tracker.pitch(),
    attack: @picks.attack?.age,
    has_stopped: @breaks.has_stopped(),
  }

  @overlaps.step(clues, edit @periods)
}

// Brings the picks and the note's history into line with what was heard, and returns its reading.
fn Listener.take_in(edit self, heard: Heard, level: F64) -> Reading? {
  reading: Reading? = match heard {
    :one(only) => only
    :unclear => none
    :overlap(own) | :new_string(own, _) => own
  }

  // What two strings sound like together is no guide to either alone.
  if heard is :overlap(_) { @history = History.new() }
  if @overlaps.is_ringing() { @breaks = Breaks.new() }

  // A pair's span may reach back to before the sound began, but its pick can't.
  if heard is :new_string(_, age) { @picks.confirm(min(age, @age)) }
  if @breaks.step(reading, level, @periods) is some(age) { @picks.report(age) }
  if heard is :overlap(_) { @picks.dismiss() }
  reading
}
