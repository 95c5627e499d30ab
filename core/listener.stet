// Runs the analysis: samples go in, and at the end of each frame a decision may come out.

import ./meter { Meter, frames_per_cycle, loudness_of, strength_of }
import ./periods { Periods }
import ./readings { History, Reading, fresh_reading }
import ./settings { Config }
import ./tracker { Frame, Tracker }
import ./units { Frames }
import ./voice { Decision }

pub type Listener {
  config: Config,
  meter: Meter,
  periods: Periods,
  history: History,
  tracker: Tracker,
  // How long it is since the sound began.
  age: Frames = 0,
}

pub fn Listener.new(config: Config) -> Listener {
  Listener {
    config,
    meter: Meter.new(config),
    periods: Periods.new(config),
    history: History.new(),
    tracker: Tracker.new(config),
  }
}

pub fn Listener.add(edit self, sample: F32) {
  @meter.add(F64(sample))
  @periods.add(F64(sample))
}

// No note starts unless `has_peaked`, which says that a recent sample reached the gate.
pub fn Listener.end_frame(edit self, has_peaked: Bool) -> Decision? {
  claim if result is some(decision) and decision.action is :start(_, _) { has_peaked }

  @meter.end_frame()
  lowest = @config.lowest_pitch()
  cycle = frames_per_cycle(@config, min(lowest, @tracker.pitch() else lowest))
  level = @meter.level(cycle)
  loudness = loudness_of(level, @config.gate, has_peaked)
  @age = if loudness is :silent { 0 } else { @age + 1 }

  reading = if loudness is :silent { none } else { @read_pitch() }
  strength = strength_of(level, @config.gate)
  decision = try @tracker.step(Frame { loudness, strength, cycle, reading, age: @age })
  if decision.action is :start(_, _) { @history = History.new() }
  decision
}

fn Listener.read_pitch(edit self) -> Reading? {
  @periods.scan(@tracker.floor())
  held = @tracker.pitch() else return fresh_reading(@periods.candidates(), @age)
  @history.read(@periods.candidates(), held)
}
