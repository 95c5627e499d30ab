// Runs the analysis: samples go in, and at the end of each frame a decision may come out.

import ./band { Band }
import ./breaks { Breaks }
import ./clues { Clues, Heard }
import ./ensemble { Ensemble }
import ./expression { Volume, smoothing_frames }
import ./fades { Fade }
import ./jolts { Jolts }
import ./meter {
  FrameCount, Levels, Loudness, Meter, frames_per_cycle, frames_under_gate, loudness_of,
  reaches_gate, repeats_over_gate, gate_window_frames, strength_of,
}
import ./mutes { Moment, Mutes }
import ./noise { Noise }
import ./pairs { Pairs }
import ./periods { Candidate, Candidates, scan }
import ./picks { Attack, Picks }
import ./readings {
  History, Reading, far_cents, fresh_reading, leads_above, nearby_cents, no_leads, octave_below,
  own_mismatch,
}
import ./settings { Config, frame_ms }
import ./sound { Remainder, SoundBuffer }
import ./tracker { Frame, Tracker }
import ./units { Frames, Pitch, is_within, older }
import ./voice { Decision }

// How long a pick takes to raise the level of a faded note.
const revival_frames = 2

// A string that's picked 20 dB under the note still makes it repeat this badly for a moment.
const soft_pick_mismatch: F32 = 0.002

// A note ends once the sound has been under the gate for 250 ms, of which a frame may have passed
// before the first whole one. The meter can tell only once its level is all of that sound.
const cutoff_frames = 250 / frame_ms - 1
const cutoff_count = cutoff_frames - gate_window_frames + 1

pub type Listener {
  pub readonly config: Config,
  pub readonly meter: Meter,
  band: Band,
  buffer: SoundBuffer,
  remainder: Remainder,
  picks: Picks,
  breaks: Breaks,
  jolts: Jolts,
  history: History,
  pairs: Pairs,
  ensemble: Ensemble,
  noise: Noise,
  fade: Fade,
  mutes: Mutes,
  pub readonly tracker: Tracker,
  // How long it is since the sound began, and since the latest note did.
  age: Frames = 0,
  pub readonly held_for: Frames = 0,
  // For proofs, what the tracker was told at the latest sample, if that ended a frame.
  pub readonly frame: ProofOnly<Frame?> = proof_only(none),
}
  claim identical(@tracker.config, @config) and identical(@meter.config, @config)
  claim identical(@band.meter.config, @config)
  claim @band.meter.unfinished.size == @meter.unfinished.size

pub fn Listener.new(config: Config) -> Listener {
  claim identical(result.config, config) and result.tracker.note() is none
  claim result.meter.finished.size + result.meter.unfinished.size == 0

  Listener {
    config,
    meter: Meter.new(config),
    band: Band.new(config),
    buffer: SoundBuffer.new(config),
    remainder: Remainder.new(),
    picks: Picks.new(config),
    breaks: Breaks.new(),
    jolts: Jolts.new(),
    history: History.new(),
    pairs: Pairs.new(),
    ensemble: Ensemble.new(config),
    noise: Noise.new(config),
    fade: Fade.new(config),
    mutes: Mutes.new(),
    tracker: Tracker.new(config),
  }
}

pub fn Listener.add(edit self, sample: F32) {
  @meter.add(sample)
  @band.add(sample)
  @buffer.add(F64(sample))
  @picks.add(F64(sample))
  @frame = proof_only(none)
}

// No note starts unless `has_peaked`, which says that a recent sample reached the gate.
pub fn Listener.end_frame(edit self, has_peaked: Bool) -> Decision? {
  proved require @meter.unfinished.size == @config.frame_size()
  claim identical(@meter.finished, old @meter.finished + old @meter.unfinished)
  claim @meter.unfinished.size == 0
  claim if result is some(decision) and decision.action is :start(pitch, _) {
    has_peaked
      and reaches_gate(@meter.finished, @config)
      and repeats_over_gate(@meter.finished, @config, pitch)
  }

  claim match result {
    some(decision) => decision.leads(old @tracker.note(), @tracker.note(), @config.bend_range)
    none => @tracker.note() == old @tracker.note()
  }

  claim @held_for == if result?.action is some(:start(_, _)) { 0 } else { older(old @held_for) }
  claim if @tracker.note() is not none and frames_under_gate(@meter.finished, @config) >= 105 {
    @held_for < 105
  }

  frame = @cut_off(@describe_frame(has_peaked))
  @frame = proof_only(frame)
  was_sounding = @tracker.pitch() is not none
  decision = try @tracker.step(frame)
  if decision.action is :start(pitch, _) {
    @ensemble.start(pitch, @meter.levels(@lowest_cycle()).has_leaped())
    if was_sounding { @history.hear_pick() } else { @history = History.new() }
    @history.restart()
    @breaks = Breaks.new()
    @jolts = Jolts.new()
    @mutes = Mutes.new()
    @picks.spend()
    @noise.start(frame.reading?.mismatch else 0.0)
    @fade.start()
    @held_for = 0
  }

  decision
}

fn Listener.describe_frame(edit self, has_peaked: Bool) -> Frame {
  proved require @meter.unfinished.size == @config.frame_size()
  claim identical(@meter.finished, old @meter.finished + old @meter.unfinished)
  claim @meter.unfinished.size == 0
  claim if result.loudness is :above_gate { has_peaked and reaches_gate(@meter.finished, @config) }
  claim if result.is_reading_loud {
    result.reading is some(heard) and repeats_over_gate(@meter.finished, @config, heard.pitch)
  }

  own_cycle = frames_per_cycle(@config, @tracker.pitch() else @config.lowest_pitch())
  cycle = max(own_cycle, @lowest_cycle())
  @meter.end_frame()
  @band.end_frame()

  levels = @meter.levels(cycle)
  @noise.measure(levels, @tracker.pitch() is not none, @attack() is not none)
  @fade.measure(levels, @noise)
  loudness: Loudness = if @noise.has_drowned() {
    :silent
  } else {
    loudness_of(@meter.cautious_level(cycle), @config.gate, has_peaked)
  }

  @picks.end_frame(own_cycle, cycle, loudness)
  @age = if loudness is :silent { 0 } else { older(@age) }
  @held_for = older(@held_for)
  if loudness is :silent { @ensemble.clear() }
  heard: Heard = if loudness is :silent { :one(none) } else { @hear(levels, own_cycle) }
  reading = heard.reading()
  @allow_for_second_string(heard)
  @find_break(reading, own_cycle)
  if heard is :overlap(_) or @is_false_pick() { @picks.dismiss() }
  kept_at = @follow_mute(reading, levels, own_cycle)

  strength = strength_of(levels.now, @config.gate)
  is_reading_loud = reading is some(found)
    and @meter.is_loud_at(found.pitch)
    and @band.is_loud_at(found.pitch, cycle)
  Frame {
    loudness,
    strength,
    cycle,
    reading,
    is_reading_loud,
    age: @note_age(),
    attack: @attack(),
    kept_at,
  }
}

// Returns the pitch to keep the sounding note at, if it's being muted.
fn Listener.follow_mute(edit self, reading: Reading?, levels: Levels, cycle: FrameCount) -> Pitch? {
  followed = try @tracker.pitch()
  pitch = @mutes.kept_at() else followed
  @mutes.follow(
    Moment {
      pitch,
      gain: @buffer.latest().gain(pitch),
      levels,
      unheard: @tracker.unheard(),
      blur: @noise.blur(),
    },
    cycle,
    @config.gate,
  )
  if not @mutes.is_holding() or @attack() is not none { return none }

  alone: Reading? = if reading is some(own) and levels.now > @config.gate {
    @pairs.read_alone(@buffer.latest(), own)
  } else {
    none
  }

  @mutes.keep_in_tune(reading, alone)
  @mutes.kept_at()
}

// Tells the tracker of silence once its note's sound has stayed under the gate, which the note's
// start showed that it wasn't. The rest of the analysis goes on hearing what's there.
fn Listener.cut_off(edit self, frame: Frame) -> Frame {
  held = @tracker.pitch() else return frame
  if frame.loudness is :silent { @fade.fall_silent(held, @noise) }
  if min(@meter.under_gate_for, @held_for) < cutoff_count { return frame }

  @fade.cut_short(held)
  Frame { ..frame, loudness: :silent, cycle: cutoff_frames }
}

// How loud the whole sound was at the end of the latest frame.
pub fn Listener.volume(self) -> Volume {
  cycle = frames_per_cycle(@config, @tracker.pitch() else @config.lowest_pitch())
  span = max(cycle, smoothing_frames)

  // A pedal's swell can keep a pick under suspicion too, but it doesn't jolt the wave.
  unheard = if @jolts.confirm(@tracker.unheard()) { @tracker.unheard() } else { 0 }
  Volume { level: @meter.level(span), span, unheard }
}

fn Listener.lowest_cycle(self) -> FrameCount { frames_per_cycle(@config, @config.lowest_pitch()) }

// The pick that hasn't yet become a note, unless so far it seems to be only noise.
fn Listener.attack(self) -> Attack? {
  attack = try @picks.attack
  if @tracker.pitch() is not none and @noise.explains_pick(attack.age) { none } else { attack }
}

fn Listener.note_age(self) -> Frames { @attack()?.age else @age }

// What's in a frame that isn't silent.
fn Listener.hear(edit self, levels: Levels, own_cycle: FrameCount) -> Heard {
  whole = @scan_whole(own_cycle)
  @watch_wave(whole.items(), own_cycle)

  // Where there may be three strings, the rest goes by the sound without the quiet one.
  is_trio = @fill_remainder(whole.items(), levels)
  candidates = if is_trio { scan(@remainder.of(@buffer.latest()), @tracker.floor()) } else { whole }
  clues = @clues(candidates.items(), @read_as_one(candidates.items()), levels)
  sound = if is_trio { @remainder.of(@buffer.latest()) } else { @buffer.latest() }
  heard = @ensemble.step(clues, edit @pairs, sound)
  if heard is :one(some(reading)) { :one(@allow_for_noise(reading, clues)) } else { heard }
}

fn Listener.scan_whole(self, own_cycle: FrameCount) -> Candidates {
  is_held = @tracker.pitch() is not none and @attack() is none
  stretch = if is_held { @noise.stretch(own_cycle, @held_for) } else { 0 }
  scan(@buffer.latest(), @tracker.floor(), stretch)
}

// Measures how well the latest note's wave repeats, for as long as its string may be ringing.
fn Listener.watch_wave(edit self, candidates: [Candidate], own_cycle: FrameCount) {
  if @tracker.pitch() is some(held) {
    mismatch = own_mismatch(candidates, held)
    @jolts.measure(mismatch, @meter.level(own_cycle))
    if @jolts.is_fresh() and mismatch > soft_pick_mismatch { @history.hear_pick() }
    @watch_fade(held, mismatch)
  } else if @fade.tail is some(tail) {
    level = @meter.level(frames_per_cycle(@config, tail.pitch))
    @jolts.measure(own_mismatch(candidates, tail.pitch), level)
  }
}

// Follows the sounding note into any noise, and takes it as picked if it revives there.
fn Listener.watch_fade(edit self, held: Pitch, mismatch: F32) {
  @fade.follow(held)
  @noise.follow(mismatch, @attack() is not none, @fade.has_revived(@noise))
  if @fade.has_revived(@noise) {
    @picks.report(revival_frames)
    @jolts.report()
  }
}

// Leaves the quiet string out of the sound, if there may be two more. Returns whether it did.
fn Listener.fill_remainder(edit self, candidates: [Candidate], levels: Levels) -> Bool {
  quiet = @ensemble.quiet_to_leave_out(
    @tracker.pitch(),
    @attack() is not none,
    levels.has_dropped(),
    edit @pairs,
    @buffer.latest(),
    candidates,
  )
  quiet is some(pitch) and @remainder.fill(@buffer.latest(), pitch)
}

// Reads the sound as one string. With no pick, that prefers the sounding note's octave.
fn Listener.read_as_one(edit self, candidates: [Candidate]) -> Reading? {
  if @attack() is none and @tracker.pitch() is some(held) {
    @history.read(candidates, held, @noise.is_heard())
  } else {
    fresh_reading(candidates, @note_age())
  }
}

fn Listener.clues(self, candidates: [Candidate], reading: Reading?, levels: Levels) -> Clues {
  (attack, age) = (@attack(), @note_age())
  carries_on = attack is none
    and @tracker.pitch() is some(held)
    and reading is some(own)
    and is_within(nearby_cents, own.pitch, held)

  Clues {
    fresh: fresh_reading(candidates, age),
    reading,
    leads: if carries_on { no_leads } else { leads_above(reading, candidates, age) },
    below: octave_below(reading, candidates, age),
    carries_on,
    held: @tracker.pitch(),
    held_for: @held_for,
    age,
    attack: attack?.age,
    has_stopped: @breaks.has_stopped(),
    is_calm: @tracker.pitch() is not none and @jolts.are_calm(),
    may_be_shared: @history.may_be_shared(),
    is_muted: attack is none and @mutes.is_holding(),
    level: levels.now,
    has_dropped: attack is none and levels.has_dropped(),
  }
}

// Blurs the sounding note's reading, and corrects or doubts a new note's.
fn Listener.allow_for_noise(self, reading: Reading, clues: Clues) -> Reading {
  if clues.carries_on { return Reading { ..reading, blur: @noise.blur() } }

  // If a quiet string seemed to hide a lower note, the whole sound's reading is the higher choice.
  lead = if clues.reading is some(whole) and whole.pitch > reading.pitch + far_cents {
    whole
  } else {
    clues.leads[0]
  }

  best = @noise.vet(reading, clues.reading?.mismatch else 1.0, lead)
  is_picked = clues.attack is some(age) and @jolts.confirm(age)
  is_comeback = clues.held is none and @fade.is_comeback(best.pitch, is_picked, @noise)
  if is_comeback { best.doubted() } else { best }
}

// Tells the parts that listen for one string what a second one explains.
fn Listener.allow_for_second_string(edit self, heard: Heard) {
  // What two strings sound like together is no guide to either alone.
  if heard is :overlap(_) { @history.restart() }
  if @ensemble.is_overlapping() { @breaks = Breaks.new() }

  // A pair's span may reach back to before the sound began, but its pick can't.
  if heard is :new_string(_, age) {
    @picks.confirm(min(age, @age))
    @noise.confirm_pick()
    @jolts.report()
  }
}

// Reports a pick if the note's wave has been stopped and started again.
fn Listener.find_break(edit self, reading: Reading?, own_cycle: FrameCount) {
  own = if @ensemble.may_hide_pick() { none } else { reading }
  if @breaks.step(own, @meter.level(own_cycle), @buffer.latest()) is some(age) {
    @picks.report(age)
  }
}

// Whether a pick has lasted, but was only noise or a warble of the sounding note.
fn Listener.is_false_pick(self) -> Bool {
  attack = @picks.attack else return false
  is_noise = @attack() is none
  is_warble = @tracker.pitch() is not none and not @jolts.confirm(attack.age)
  attack.has_lasted and (is_noise or is_warble)
}
