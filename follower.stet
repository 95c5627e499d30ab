// Turns a single guitar line into note starts, bends and endings as it is played.

import ./core/events { Event }
import ./core/listener { Listener }
import ./core/settings { BadSetting, Config, Settings, defaults, max_frame_size, min_frame_size }
import ./core/units { Samples }
import ./core/voice { Voice, max_events_per_decision }

// Full scale is 1. A sample that's 60 dB beyond it is corrupt data, and not a loud guitar.
export const max_sample: F32 = 1000.0

// Why a block was refused. `bad_sample` has the position of the first sample that's NaN or beyond
// `max_sample`, and `no_room` has the number of events that there has to be room for.
pub type BadBlock = bad_sample(Size) | no_room(Size)

// How long the gate remembers a sample that reached it, which is over a cycle of the lowest note.
const gate_hold_ms = 25

// Follows one guitar. It holds all of its memory in itself.
pub type Follower {
  config: Config,
  listener: Listener,
  voice: Voice,
  // How many samples have been pushed.
  now: Samples = 0,
  until_frame_ends: Int where 1 <= it <= max_frame_size,
  // A note can start only before this time.
  gate_closes_at: Samples = 0,
}
  claim if @voice.last is some(event) { event.decided_at <= @now }

// Settings for a guitar in standard or drop D tuning, with a gate at -50 dB and bends of a tone.
export fn default_settings(sample_rate: Int) -> Settings { defaults(sample_rate) }

export fn Follower.new(settings: Settings) -> Follower fails BadSetting {
  config = settings.checked()
  Follower {
    config,
    listener: Listener.new(config),
    voice: Voice.new(),
    until_frame_ends: config.frame_size(),
  }
}

// The most events that a block of this many samples can cause, whatever the settings.
export fn max_events(sample_count: Size) -> Size {
  max_events_per_decision * sample_count.ceil_div(min_frame_size)
}

// Listens to the next block of mono samples, which may be of any size. It writes the events at the
// front of `events`, which needs room for `max_events`, and returns how many there are.
export fn Follower.push(edit self, samples: [F32], edit events: [Event]) -> Size fails BadBlock {
  if events.size < max_events(samples.size) { fail :no_room(max_events(samples.size)) }
  if samples.find_where(sample => not sample.abs() <= max_sample) is some(at) {
    fail :bad_sample(at)
  }

  var count: Size = 0
  for sample in samples {
    @now += 1
    @listener.add(sample)
    if F64(sample).abs() >= @config.gate {
      @gate_closes_at = @now + @config.sample_rate * gate_hold_ms / 1000
    }

    if @until_frame_ends > 1 {
      @until_frame_ends -= 1
      continue
    }

    @until_frame_ends = @config.frame_size()
    if @listener.end_frame(@now < @gate_closes_at) is some(decision) {
      count += @voice.play(decision, @now, edit events[count..])
    }
  }

  count
}

// Ends the note that's sounding, if there is one, and forgets the sound so far. The follower can
// then be used again, and its clock and note numbers carry on.
export fn Follower.flush(edit self) -> Event? {
  @listener = Listener.new(@config)
  @until_frame_ends = @config.frame_size()
  @gate_closes_at = 0
  @voice.end(:flush, @now, 0)
}
