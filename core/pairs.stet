// Takes apart the sound of two strings that ring at once.
//
// Their sum may repeat at a low note that both are harmonics of, or at a pitch between the two, so
// its period says little. But there are two strings if canceling either leaves the other. One
// string can't pass for two, however weak its fundamental is, since canceling its period leaves
// nothing.

import math
import ./periods { Candidates, mismatch_of, reach_of_scan, scan }
import ./readings { Reading, exact_mismatch, fresh_reading }
import ./settings { frame_ms }
import ./sound { Lag, Sound, capacity, max_lag }
import ./units { Frames, Pitch, is_closer_than, is_within, oldest }
import ./waves { Fit, Fitter, Wave, cancel }

// One string's part in the sound. Its `share` and `level` are those of its `Fit`.
pub data Part { pitch: Pitch, is_muted: Bool, share: F32, level: F64 }

pub data Pair {
  // The string that was already known to be ringing.
  known: Part,
  other: Part,
  // How much of the latest sound this was measured on.
  span: Frames,
  // What the two strings leave unexplained, to compare with a reading's mismatch.
  mismatch: F32,
  // Otherwise it's only good enough to cast doubt on a reading, as just after a pick or a mute.
  is_sure: Bool,
}

// What it takes to believe in a pair. `drift` is how far the known string may be from where it was.
table Standard | known_mismatch: F32 | other_mismatch: F32 | share: F32 | drift: Int {
  sure         | 0.02                | 0.02                | 0.0005     | 200
  likely       | 0.1                 | 0.05                | 0.005      | 50
}

// Two waves that are closer than this are one string whose pitch or level is changing.
pub const min_interval = 70

// A muted string fades by a factor of e sooner than this, and a fading fundamental doesn't.
const muted_ms = 25.0

// No string grows from one period to the next by more than the error in measuring it.
const max_gain = 1.05

// Each string's fit needs the other's, so they take turns. Neighbors need this many.
const rounds = 8

// A wave that fits worse than this isn't worth correcting.
const hopeless_mismatch: F32 = 0.3

// One that explains nothing fits this badly.
const no_fit: F32 = 0.5

// What's under a string doesn't matter if canceling that leaves less than this share.
const min_share_under: F32 = 0.0003

// What there is at some pitch under the known string: nothing that matters, no telling, or a string
// whose RMS level is at least this.
pub type Under = nothing | unclear | string(F64)

// A stiff string's harmonics are too far out of tune to cancel from about this one up. Smoothing
// this many times takes them down by 40 dB.
const sharp_harmonic = 8.0
const smoothings = 3

// What's under a string is another if it repeats this well, and has this much of the sound's level.
const under_mismatch: F32 = 0.06
const min_level_under = 0.002

// A reading of it may be out by this much of its period.
const leeway = 0.03

// Hum is at least 6 dB under the gate, and within 35 cents of one of these.
const hum_level = 0.5
const hum_hz = [50.0, 60.0, 100.0, 120.0]

// Room to work in. It keeps nothing from one call to the next.
pub type Pairs { fitter: Fitter, rest: [F32; capacity] = [0.0; capacity] }

pub fn Pairs.new() -> Pairs { Pairs { fitter: Fitter.new() } }

// Looks for a string of any pitch beside the known one.
pub fn Pairs.search(edit self, sound: Sound, known: Pitch, age: Frames = oldest) -> Pair? {
  candidates = try @scan_without(sound, sound.lag_of(known))

  var likely: Pair? = none
  for candidate in candidates.items() {
    if candidate.mismatch > hopeless_mismatch { continue }
    pair = @near(sound, known, candidate.pitch, age) else continue
    if pair.is_sure { return pair }
    likely = likely else pair
  }

  likely
}

// A pair takes three cycles of sound, and a note can start after two. Until then, this reads what
// was picked `age` ago, supposing that the known string has carried on as it was before that.
pub fn Pairs.read_beside(edit self, sound: Sound, known: Pitch, age: Frames) -> Reading? {
  // The pick may have been noticed a little late.
  since_pick = F64(age + 2) * sound.lag_per_frame()
  period = sound.lag_of(known)
  candidates = try @scan_without(sound, (since_pick / period).ceil() * period)
  fresh_reading(candidates.items(), age)
}

// Reads what's under the known string, in the latest `age` of sound. Canceling that twice takes out
// even harmonics that are a little out of tune, as a stiff string's lower ones are.
pub fn Pairs.read_under(edit self, sound: Sound, known: Pitch, age: Frames = oldest) -> Reading? {
  lowest = sound.config.lowest_pitch()
  start = capacity - reach_of_scan(sound, lowest)
  wave = Wave { period: sound.lag_of(known) }
  if not @fitter.cancel_twice(sound.samples, wave, edit @rest[start..])
      or share_of(@rest[start..], sound) < min_share_under {
    return none
  }

  fresh_reading(scan(Sound { ..sound, samples: @rest }, lowest).items(), age)
}

// Looks for a string at `other` under the known one. It listens only to the bass, since a bright,
// stiff string's upper harmonics repeat together a fret or two above it, much as a string would.
pub fn Pairs.look_under(edit self, sound: Sound, known: Pitch, other: Pitch) -> Under {
  (wave, period) = (Wave { period: sound.lag_of(known) }, sound.lag_of(other))
  shortest = ((1.0 - leeway) * period).to_int_clamped(1, max_lag)
  longest = ((1.0 + leeway) * period).ceil().to_int_clamped(1, max_lag)
  cycles = (F64(stretch_for(wave, sound)) / period).ceil()
  stretch = (cycles * period).round().to_int_clamped(1, max_lag)

  // The smoothing has to spare the other string's first few harmonics.
  width = min(wave.period / sharp_harmonic, period / 4.0).ceil().to_int_clamped(1, max_lag)
  size = longest + stretch + smoothings * width
  if size > capacity { return :unclear }

  edit rest = @rest[..size]
  if not @fitter.cancel_twice(sound.samples, wave, edit rest) { return :unclear }
  for _ in 0..smoothings { smooth(edit rest, width) }

  // Canceling twice can boost a level 4 times.
  level = rms_of(rest[longest..longest + stretch]) / 4.0
  if level < min_level_under * rms_of(sound.samples[capacity - stretch..]) { return :nothing }

  is_faint = level < hum_level * sound.config.gate
  lag = repeating_lag(rest[..longest + stretch], shortest, longest) else {
    return if is_faint { :nothing } else { :unclear }
  }

  is_hum = is_faint and hum_hz.any(hz => sound.hz_at(lag).is_near(hz, 0.02 * hz))
  if is_hum { :nothing } else { :string(level) }
}

// The lag at which a sound repeats best, if it does so well, and that's inside these bounds.
fn repeating_lag(sound: [F32], shortest: Lag, longest: Lag) -> Lag? {
  require longest <= sound.size

  var least = under_mismatch, best = shortest
  for lag in shortest..=longest {
    mismatch = mismatch_of(sound[longest..], sound[longest - lag..sound.size - lag])
    if mismatch < least { (least, best) = (mismatch, lag) }
  }

  if shortest < best < longest { best } else { none }
}

// Replaces each sample with the mean of the `width` that begin there, if there are that many.
fn smooth(edit sound: [F32], width: Lag) {
  for at in 0..sound.size - width { sound[at] = math.sum(sound[at..at + width]) / F32(width) }
}

fn rms_of(sound: [F32]) -> F64 { (F64(math.dot(sound, sound)) / F64(sound.size)).sqrt() }

// The share of the latest sound's energy that's left once the string at `pitch` is canceled.
pub fn Pairs.share_without(edit self, sound: Sound, pitch: Pitch) -> F32 {
  wave = Wave { period: sound.lag_of(pitch) }
  edit rest = @rest[..stretch_for(wave, sound)]
  if cancel(sound.samples, wave, edit rest) { share_of(rest, sound) } else { 0.0 }
}

fn share_of(rest: [F32], sound: Sound) -> F32 {
  require rest.size <= capacity

  whole = sound.samples[capacity - rest.size..]
  math.dot(rest, rest) / math.dot(whole, whole)
}

fn stretch_for(wave: Wave, sound: Sound) -> Lag {
  max(wave.period.to_int_clamped(1, max_lag), sound.min_stretch)
}

fn Pairs.scan_without(edit self, sound: Sound, period: F64) -> Candidates? {
  lowest = sound.config.lowest_pitch()
  start = capacity - reach_of_scan(sound, lowest)
  if not cancel(sound.samples, Wave { period }, edit @rest[start..]) { return none }
  scan(Sound { ..sound, samples: @rest }, lowest)
}

// What one string at a reading's pitch leaves unexplained, however fast it swells or fades.
// Canceling a higher wave takes out the thump that its pick leaves in the rumble filter.
pub fn Pairs.misfit(edit self, sound: Sound, reading: Reading) -> F32? {
  @read_alone(sound, reading)?.mismatch
}

// That string's own reading, which its fading doesn't pull on as it does on the sound's.
pub fn Pairs.read_alone(edit self, sound: Sound, reading: Reading) -> Reading? {
  wave = Wave { period: sound.lag_of(reading.pitch) }
  stretch = max(try wave.period.to_int(1, max_lag), sound.min_stretch)
  fit = try @fitter.refit(sound.samples, wave, Wave { period: wave.period / 3.5 }, stretch)
  Reading { ..reading, pitch: try sound.pitch_at(fit.wave.period), mismatch: fit.mismatch }
}

// One string, as it fits beside another that wasn't measured.
pub data Fitted { part: Part, mismatch: F32 }

// Fits just the string near `pitch`, beside one that's known to hold still at `other`. That works
// during a bend, when canceling the bent string leaves too much to measure the other by.
pub fn Pairs.fit_beside(edit self, sound: Sound, pitch: Pitch, other: Pitch) -> Fitted? {
  still = Wave { period: sound.lag_of(other) }
  var fit = Fit { wave: Wave { period: sound.lag_of(pitch) } }
  stretch = max(try fit.wave.period.to_int(1, max_lag), sound.min_stretch)
  for _ in 0..2 {
    fit = try @fitter.refit(sound.samples, fit.wave, still, stretch)
  }

  Fitted { part: try part_of(sound, fit), mismatch: fit.mismatch }
}

// How badly a string within `cents` of `pitch` fits beside one that holds still at `other`.
pub fn Pairs.misfit_beside(edit self, sound: Sound, pitch: Pitch, cents: Int, other: Pitch) -> F32 {
  fitted = @fit_beside(sound, pitch, other) else return no_fit
  if is_within(cents, fitted.part.pitch, pitch) { max(fitted.mismatch, 0.0) } else { no_fit }
}

// Whether the period of `pitch` fits beside `other` only as a multiple of the real string's.
pub fn Pairs.is_multiple(edit self, sound: Sound, pitch: Pitch, other: Pitch) -> Bool {
  (wave, still) = (Wave { period: sound.lag_of(pitch) }, Wave { period: sound.lag_of(other) })
  @repeats_sooner(sound, wave, still, stretch_for(wave, sound), exact_mismatch / 2.0)
}

// Looks for two strings near these pitches, in the latest `age` of sound.
pub fn Pairs.near(
  edit self,
  sound: Sound,
  known: Pitch,
  other: Pitch,
  age: Frames = oldest,
) -> Pair? {
  var first = Fit { wave: Wave { period: sound.lag_of(known) } }
  var second = Fit { wave: Wave { period: sound.lag_of(other) } }
  longer = try max(first.wave.period, second.wave.period).to_int(1, max_lag)
  usual = max(longer, sound.min_stretch)

  // Half of the usual stretch will do, if that's all that there is.
  heard = F64(age) * sound.lag_per_frame() - first.wave.period - second.wave.period
  stretch = min(usual, heard.to_int_clamped(1, max_lag))
  if 2 * stretch < usual { return none }

  for round in 0..rounds {
    first = try @fitter.refit(sound.samples, first.wave, second.wave, stretch)
    is_gone = first.share < Standard.sure.share / 2.0
    if is_gone or (round > 0 and first.mismatch > hopeless_mismatch) { return none }
    second = try @fitter.refit(sound.samples, second.wave, first.wave, stretch)
  }

  // Neighbors may have traded places on the way.
  if is_likelier(try part_of(sound, second), try part_of(sound, first), known) {
    swap(edit first, edit second)
  }

  (known_part, other_part) = (try part_of(sound, first), try part_of(sound, second))
  drift = (known_part.pitch - known).abs()
  is_sure =
    Standard.sure.is_met(first, second, drift) and max(first.wave.gain, second.wave.gain) < max_gain
  if not is_sure and not Standard.likely.is_met(first, second, drift) { return none }
  if is_closer_than(min_interval, known_part.pitch, other_part.pitch) { return none }

  // A note and its own harmonic are one string, unless just one of them is being muted.
  are_harmonic = is_whole_ratio(first.wave.period, second.wave.period)
  if are_harmonic and not known_part.is_muted { return none }

  // A multiple of the other string's period fits too. One that's also a multiple of the known
  // string's fits suspiciously well, since it cancels both.
  limit = if are_harmonic and other_part.pitch < known_part.pitch {
    hopeless_mismatch
  } else {
    exact_mismatch / 2.0 + second.mismatch * if is_sure { 4.0 } else { 2.0 }
  }

  if @repeats_sooner(sound, second.wave, first.wave, stretch, limit) { return none }

  samples = F64(stretch) + first.wave.period + second.wave.period
  Pair {
    known: known_part,
    other: other_part,
    span: try (samples / sound.lag_per_frame()).ceil().to_int(0, oldest),
    mismatch: second.mismatch * second.share,
    is_sure,
  }
}

fn Standard.is_met(self, known: Fit, other: Fit, drift: Int) -> Bool {
  known.mismatch < @known_mismatch
    and other.mismatch < @other_mismatch
    and min(known.share, other.share) > @share
    and drift < @drift
}

// Whether `part` is likelier than `rival` to be the known string, which is the one to be muted.
fn is_likelier(part: Part, rival: Part, known: Pitch) -> Bool {
  drift = (part.pitch - known).abs()
  if drift >= Standard.sure.drift { return false }
  if part.is_muted != rival.is_muted { part.is_muted } else { drift < (rival.pitch - known).abs() }
}

fn part_of(sound: Sound, fit: Fit) -> Part? {
  period_ms = fit.wave.period / sound.lag_per_frame() * F64(frame_ms)
  Part {
    pitch: try sound.pitch_at(fit.wave.period),
    is_muted: fit.wave.gain < (-period_ms / muted_ms).exp(),
    share: fit.share,
    level: fit.level,
  }
}

fn is_whole_ratio(a: F64, b: F64) -> Bool {
  ratio = max(a, b) / min(a, b)
  ratio > 1.5 and (ratio - ratio.round()).abs() < 0.06
}

// The highest note has a period of more samples than this, and is about 24 times the lowest.
const min_period = 12.0
const max_multiple = 24

// Whether what's left beside a string also repeats at some fraction of `wave`'s period.
fn Pairs.repeats_sooner(
  edit self,
  sound: Sound,
  wave: Wave,
  beside: Wave,
  stretch: Lag,
  max_mismatch: F32,
) -> Bool {
  for multiple in 2..=max_multiple {
    period = wave.period / F64(multiple)
    if period < min_period { break }
    fit = @fitter.refit(sound.samples, Wave { period }, beside, stretch) else continue
    if fit.mismatch < max_mismatch and fit.wave.period.is_near(period, 0.05 * period) {
      return true
    }
  }

  false
}
