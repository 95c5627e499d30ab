// Turns a single guitar line into note starts, bends and endings as it is played.

// A panic would take the host's audio thread, and the whole program, down with it.
must only panic explicitly

import ./core/events { Cause, Event, continues, is_open, may_follow }
import ./core/listener { Listener }
import ./core/meter { frames_under_gate, reaches_gate, repeats_over_gate }
import ./core/midi { Batch, Message, Sender, max_batch_size }
import ./core/settings {
  BadSetting, Config, MidiSettings, Settings, Transposition, defaults, max_frame_size,
  min_frame_size,
}
import ./core/synth { Synth, hears_in_turn }
import ./core/tracker { Frame, Tracker }
import ./core/units { Samples, count_is_full, next_count }
import ./core/voice { Played, Voice, max_events_per_decision }

part laws, midi_follower

// Full scale is 1. A sample that's 60 dB beyond it is corrupt data, and not a loud guitar.
export const max_sample: F32 = 1000.0

// Why a block was refused. `bad_sample` has the position of the first sample that's NaN or beyond
// `max_sample`, and `no_room` has the number of events that there has to be room for.
pub type BadBlock = bad_sample(Size) | no_room(Size)

// How long the gate remembers a sample that reached it, which is over a cycle of the lowest note.
const gate_hold_ms = 25

// Follows one guitar. It holds all of its memory in itself.
pub type Follower {
  config: Config,
  listener: Listener,
  voice: Voice,
  // How many samples have been pushed.
  now: Samples = 0,
  until_frame_ends: Int where 1 <= it <= max_frame_size,
  // A note can start only before this time.
  gate_closes_at: Int = 0,
  // For proofs, when the latest note started.
  started_at: ProofOnly<Samples> = proof_only(0),
}
  claim if @voice.last is some(event) {
    event.decided_at <= @now and event.is_within(@config.bend_range)
  }
  // The note that the analysis follows is the one that the caller was told of.
  claim @listener.tracker.note() == @voice.note() and identical(@listener.config, @config)
  claim @listener.meter.unfinished.size + @until_frame_ends == @config.frame_size()
  claim @gate_closes_at <= @now + @config.sample_rate * gate_hold_ms / 1000
  // The analysis counts the frames since the note started, and ends it when that count says to.
  claim if is_open(@voice.last) and @listener.held_for < 105 {
    @now - @started_at
      == @listener.held_for * @config.frame_size() + @listener.meter.unfinished.size
  }
  claim if is_open(@voice.last) and frames_under_gate(@listener.meter.finished, @config) >= 105 {
    @listener.held_for < 105
  }
  // **No note drones on.** It takes 248 ms of sound to fill 105 stretches of 40 ms, a frame apart.
  // If they're all under the gate, any note that's sounding has started since the first ended.
  claim if is_open(@voice.last) and frames_under_gate(@listener.meter.finished, @config) >= 105 {
    @now - @started_at < 105 * @config.frame_size()
  }

// All the samples that have been pushed, since any flush.
spec fn Follower.sound(self) -> [F32] { @listener.meter.finished + @listener.meter.unfinished }

// Settings for a guitar in standard or drop D tuning, with a gate at -50 dB and bends of a tone.
export fn default_settings(sample_rate: Int) -> Settings { defaults(sample_rate) }

export fn Follower.new(settings: Settings) -> Follower fails BadSetting {
  claim succeeds == settings.are_valid()
  claim if succeeds { result.config.is_from(settings) and result.sound().size == 0 }
  claim if succeeds {
    result.voice.last is none and result.now == 0 and result.gate_closes_at == 0
  }

  config = settings.checked()
  Follower {
    config,
    listener: Listener.new(config),
    voice: Voice.new(),
    until_frame_ends: config.frame_size(),
  }
}

// The most events that a block of this many samples can cause, whatever the settings.
export fn max_events(sample_count: Size) -> Size {
  max_events_per_decision * sample_count.ceil_div(min_frame_size)
}

// Whether one of `samples`, which were pushed from the time `start` on, reached the gate no more
// than 25 ms before `time`.
spec fn is_held_open(config: Config, samples: [F32], start: Int, time: Int) -> Bool {
  any at, sample in samples {
    F64(sample).abs() >= config.gate and (time - (start + at + 1)) * 1000 <= 25 * config.sample_rate
  }
}

// Listens to the next block of mono samples, which may be of any size. It writes the events at the
// front of `events`, which needs room for `max_events`, and returns how many there are.
export fn Follower.push(edit self, samples: [F32], edit events: [Event]) -> Size fails BadBlock {
  // It's safe on an audio thread.
  claim never panics except [count_is_full]
  claim never allocates
  claim never frees
  claim terminates

  // Every good block is accepted, and a bad one changes nothing.
  claim fails
    == (events.size < max_events(samples.size)
      or samples.any(sample => not sample.abs() <= max_sample))
  claim if fails { identical(self, old self) }
  claim if succeeds {
    @now == old @now + samples.size and result <= max_events(samples.size)
  }

  // **Whole notes, one at a time.** These events carry on from those of all the earlier calls.
  claim if succeeds { continues(old @voice.last, events[..result], @voice.last) }
  claim if succeeds {
    every event in events[..result] { old @now < event.decided_at <= @now }
  }

  // **Blocks.** It does just what stepping through the samples one at a time does.
  claim if succeeds {
    identical(self, (old self).after(samples))
      and events[..result] == (old self).events_for(samples)
  }

  // **Bends, strengths and delays are in range.**
  claim if succeeds {
    every event in events[..result] { event.is_within(@config.bend_range) }
  }

  // **A smooth bend stays one note.** That leaves it steady, so this holds block after block.
  claim if succeeds and (old self).hears_a_smooth_bend(samples) {
    (old self).only_bends(samples, events[..result], self)
  }

  // **A pick or a jump starts a note,** and no note starts without a reason.
  claim if succeeds { (old self).starts_when_due(samples, events[..result]) }
  claim if succeeds { (old self).starts_for_reasons(samples, events[..result]) }

  // **The gate.** A note starts only when the RMS level of the sound up to then reaches it.
  spec start = old @now
  claim if succeeds { identical(@sound(), (old self).sound() + samples) }
  claim if succeeds {
    every event in events[..result] {
      if event.kind is :start {
        reaches_gate((old self).sound() + samples[..event.decided_at - start], @config)
      }
    }
  }

  // So does the note's own sound, and not just something louder that came before it.
  claim if succeeds {
    every event in events[..result] {
      if event.kind is :start {
        repeats_over_gate(
          (old self).sound() + samples[..event.decided_at - start],
          @config,
          event.pitch(),
        )
      }
    }
  }

  // And only a sample that reaches it holds it open, and a note starts only while it is.
  claim @gate_closes_at == old @gate_closes_at
    or is_held_open(@config, samples, start, @gate_closes_at)
  claim if succeeds {
    every event in events[..result] {
      if event.kind is :start and event.decided_at >= old @gate_closes_at {
        is_held_open(@config, samples[..event.decided_at - start], start, event.decided_at)
      }
    }
  }

  claim identical(@config, old @config)

  check_block(samples, events.size)

  var count: Size = 0
  for at, sample in samples {
    invariant @now == old @now + at and identical(@config, old @config)

    invariant identical(self, (old self).after(samples[..at]))
    invariant events[..count] == (old self).events_for(samples[..at])
    invariant identical(@sound(), (old self).sound() + samples[..at])
    invariant continues(old @voice.last, events[..count], @voice.last)
    invariant every event in events[..count] {
      old @now < event.decided_at <= @now and event.is_within(@config.bend_range)
    }

    // Only the end of a frame makes events, and frames are at least `min_frame_size` apart.
    invariant count
      <= max_events_per_decision
        * ((at + min(@until_frame_ends, min_frame_size) - 1) / min_frame_size)
    invariant @gate_closes_at == old @gate_closes_at
      or is_held_open(@config, samples[..at], start, @gate_closes_at)

    played = @step(sample)
    count = played.write(edit events, count)
  }

  proof bends_smoothly(old self, samples)
  proof starts_rightly(old self, samples)
  count
}

fn check_block(samples: [F32], room: Size) fails BadBlock {
  if room < max_events(samples.size) { fail :no_room(max_events(samples.size)) }
  if samples.find_where(sample => not sample.abs() <= max_sample) is some(at) {
    fail :bad_sample(at)
  }
}

// All that a follower does with a sample. It knows nothing of blocks.
inline fn Follower.step(edit self, sample: F32) -> Played {
  claim @now == old @now + 1 and identical(@config, old @config)
  claim continues(old @voice.last, result.events(), @voice.last)
  claim result.follows(old @voice.last)
  claim @voice.last == (result.next else result.ending else old @voice.last)
  claim every event in result.events() {
    event.decided_at == @now and event.is_within(@config.bend_range)
  }

  claim identical(@sound(), (old self).sound() + [sample])
  claim every event in result.events() {
    if event.kind is :start {
      reaches_gate(@sound(), @config)
        and repeats_over_gate(@sound(), @config, event.pitch())
        and @now < @gate_closes_at
    }
  }

  claim @started_at
    == if result.events().any(event => event.kind is :start) { @now } else { old @started_at }

  spec tracker = old @listener.tracker
  claim if @listener.frame is none {
    result.events().size == 0 and identical(@listener.tracker, tracker)
  }

  claim if @listener.frame is some(frame)
      and (old self).is_steady()
      and tracker.finds_smooth(frame) {
    @is_steady()
      and (@voice.last is some(last) and frame.gives(last.pitch()))
      and every event in result.events() { event.kind is :bend }
  }

  claim if @listener.frame is some(frame) and tracker.finds_due(frame) is some(cause) {
    result.next is some(event) and event.kind is :start and event.cause == cause
  }

  claim every event in result.events() {
    if event.kind is :start {
      @listener.frame is some(frame) and tracker.finds_reason(frame, event.pitch(), event.cause)
    }
  }

  @now = next_count(@now)
  @listener.add(sample)
  if F64(sample).abs() >= @config.gate {
    @gate_closes_at = @now + @config.sample_rate * gate_hold_ms / 1000
  }

  if @until_frame_ends > 1 {
    @until_frame_ends -= 1
    return Played {}
  }

  @until_frame_ends = @config.frame_size()
  decision = @listener.end_frame(@now < @gate_closes_at) else return Played {}
  if decision.action is :start(_, _) { @started_at = proof_only(@now) }
  @voice.play(decision, @now)
}

// Ends the note that's sounding, if there is one, and forgets the sound so far. The follower can
// then be used again, and its clock and note numbers carry on.
export fn Follower.flush(edit self) -> Event? {
  claim never panics
  claim never allocates
  claim never frees
  claim terminates

  // **Whole notes.** It ends a note exactly when one is sounding, and leaves none.
  claim (result is not none) == is_open(old @voice.last) and not is_open(@voice.last)
  claim if result is some(event) { may_follow(old @voice.last, event) and @voice.last == event }
  claim if result is none { @voice.last == old @voice.last }
  claim if result is some(event) { event.is_within(@config.bend_range) }
  claim @gate_closes_at == 0 and @now == old @now
  claim @sound().size == 0 and identical(@config, old @config)

  @listener = Listener.new(@config)
  @until_frame_ends = @config.frame_size()
  @gate_closes_at = 0
  @voice.end(:flush, @now, 0)
}
