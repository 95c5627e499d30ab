// Keeps a whine or hiss that's too high to be a note from opening the gate for a faint sound.
//
// It meters just the band under 4 kHz, which has all that a pitch is read from.

import ./filters { SteepFilter }
import ./meter { FrameCount, Meter }
import ./settings { Config }

const edge_hz = 4000.0

// The band is given 1.5 dB, so that a high note isn't held back for the harmonics that it loses.
const allowance = 1.19

pub type Band { filter: SteepFilter, pub readonly meter: Meter }

pub fn Band.new(config: Config) -> Band {
  claim identical(result.meter.config, config) and result.meter.unfinished.size == 0

  Band { filter: SteepFilter.new(edge_hz, config.sample_rate), meter: Meter.new(config) }
}

pub fn Band.add(edit self, sample: F32) {
  claim @meter.unfinished.size == old @meter.unfinished.size + 1

  @meter.add(F32(allowance * @filter.next(F64(sample))))
}

pub fn Band.end_frame(edit self) {
  proved require @meter.unfinished.size == @meter.config.frame_size()
  claim @meter.unfinished.size == 0

  @meter.end_frame()
}

// Whether the band is over the gate, both in the latest `cycle` and in the cycles of `pitch`.
pub fn Band.is_loud_at(self, pitch: Int, cycle: FrameCount) -> Bool {
  @meter.cautious_level(cycle) >= @meter.config.gate and @meter.is_loud_at(pitch)
}
