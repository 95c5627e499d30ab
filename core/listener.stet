// Runs the analysis: samples go in, and at the end of each frame a decision may come out.

import ./breaks { Breaks }
import ./meter { Meter, frames_per_cycle, loudness_of, strength_of }
import ./periods { Periods }
import ./picks { Picks }
import ./readings { History, Reading, fresh_reading }
import ./settings { Config }
import ./tracker { Frame, Tracker }
import ./units { Frames, older }
import ./voice { Decision }

pub type Listener {
  config: Config,
  meter: Meter,
  periods: Periods,
  picks: Picks,
  breaks: Breaks,
  history: History,
  tracker: Tracker,
  // How long it is since the sound began.
  age: Frames = 0,
}

pub fn Listener.new(config: Config) -> Listener {
  Listener {
    config,
    meter: Meter.new(config),
    periods: Periods.new(config),
    picks: Picks.new(config),
    breaks: Breaks.new(),
    history: History.new(),
    tracker: Tracker.new(config),
  }
}

pub fn Listener.add(edit self, sample: F32) {
  @meter.add(F64(sample))
  @periods.add(F64(sample))
  @picks.add(F64(sample))
}

// No note starts unless `has_peaked`, which says that a recent sample reached the gate.
pub fn Listener.end_frame(edit self, has_peaked: Bool) -> Decision? {
  claim if result is some(decision) and decision.action is :start(_, _) { has_peaked }

  frame = @describe_frame(has_peaked)
  decision = try @tracker.step(frame)
  if decision.action is :start(_, _) {
    @history = History.new()
    @breaks = Breaks.new()
    @picks.spend()
  }

  decision
}

fn Listener.describe_frame(edit self, has_peaked: Bool) -> Frame {
  claim if result.loudness is :above_gate { has_peaked }

  own_cycle = frames_per_cycle(@config, @tracker.pitch() else @config.lowest_pitch())
  cycle = max(own_cycle, frames_per_cycle(@config, @config.lowest_pitch()))
  @meter.end_frame()

  loudness = loudness_of(@meter.cautious_level(cycle), @config.gate, has_peaked)
  @picks.end_frame(own_cycle, cycle, loudness)
  @age = if loudness is :silent { 0 } else { older(@age) }
  reading = if loudness is :silent { none } else { @read_pitch() }
  if @breaks.step(reading, @meter.level(own_cycle), @periods) is some(age) { @picks.report(age) }

  strength = strength_of(@meter.level(cycle), @config.gate)
  Frame { loudness, strength, cycle, reading, age: @note_age(), attack: @picks.attack }
}

fn Listener.note_age(self) -> Frames { @picks.attack?.age else @age }

fn Listener.read_pitch(edit self) -> Reading? {
  @periods.scan(@tracker.floor())
  if @picks.attack is none and @tracker.pitch() is some(held) {
    @history.read(@periods.candidates(), held)
  } else {
    fresh_reading(@periods.candidates(), @note_age())
  }
}
