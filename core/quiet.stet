// Hears the note past a quiet string that rings beside it.
//
// Their sum may repeat best at a low note that nobody played, and its pitch wobbles as they beat.
// But the quiet string holds still, so once it has been found it can be canceled, however the note
// moves.

import ./pairs { Pair, Pairs, Part }
import ./readings { Leads, Reading, exact_mismatch, far_cents }
import ./settings { frame_ms }
import ./sound { Sound }
import ./units { Frames, Pitch, is_closer_than, is_harmonic, is_within, older, oldest }

// Canceling the note leaves up to 4 times the energy of a string that's 15 dB under it. A high note
// loses up to 4 dB to the treble filter, which makes that a larger share.
const quiet_share: F32 = 0.16
const filtered_quiet_share: F32 = 0.4
const filtered_pitch = 7400

// It also leaves far less than canceling the quiet string does. The ratio is rougher for a string
// that's well above the note, and says nothing of one that's well below it.
const near_ratio: F32 = 0.07
const far_ratio: F32 = 0.2
const well_above_cents = 1400

// Shares ripple, so a string that's thought to be quiet is allowed this many times those limits.
pub const ripple: F32 = 2.0

// Nothing that's beside a reading this good is loud enough to matter, or to be measured.
const nothing_beside_mismatch: F32 = 0.0007

// Two strings beat, so the quiet one is gone only once the readings have been pure for this long.
const gone_frames = 30 / frame_ms

// A search costs more than all else in a frame, and a sounding note can wait for one.
const search_frames = 16 / frame_ms

// A pair is clean if it leaves no more than this much of the quiet string unexplained.
const clean_ratio: F32 = 0.004

// What's glimpsed under the note is a string if it fits this well, and holds this still. Anything
// that's closer than a neighbor may be the note's own second plane.
const glimpsed_mismatch: F32 = 0.06
const glimpse_cents = 15
const second_plane_cents = 80

// Anything that's higher than this above the note may be one of its own harmonics, out of tune.
const max_above_cents = 3700

// From one search to the next, even the gentlest mute leaves less than this of a string's level.
const kept_between_searches = 0.87

// A quiet string makes the note's own period fit no worse than this, unless that's a high one.
const lead_mismatch: F32 = 0.08

// A quiet string pulls a reading no farther than this.
const max_pull_cents = 100

// No string has most of its sound in its seventh harmonic, or a higher one. Nor does the sounding
// note's string move most of it to its fifth.
const seventh_harmonic_cents = 3250
const fifth_harmonic_cents = 2600

// A weak fundamental adds at least this much to its second harmonic's mismatch.
const weak_mismatch: F32 = 0.05

// A lead that fits about as well as a reading has to can flicker with the one below it, so that
// neither settles. It wins once the note is overdue.
const overdue_frames = 50 / frame_ms
const flickering_mismatch: F32 = 0.035

// Whether `part` is about 15 dB or more under the string beside it.
pub fn is_quiet(part: Part, beside: Part, allowance: F32 = 1.0) -> Bool {
  is_quiet_share(part.share, part.pitch, beside, allowance)
}

// The same, for a string at `pitch` that leaves this share once the other is canceled.
fn is_quiet_share(share: F32, pitch: Pitch, beside: Part, allowance: F32) -> Bool {
  interval = pitch - beside.pitch
  limit = if beside.pitch > filtered_pitch { filtered_quiet_share } else { quiet_share }
  ratio = if interval < well_above_cents { near_ratio } else { far_ratio }
  share < allowance * limit and (interval < -far_cents or share < allowance * ratio * beside.share)
}

// Whether the louder string of a pair is plainly being muted. Near a harmonic of the quiet one,
// little of it is left to measure, and a bend looks just the same.
pub fn is_plainly_muted(part: Part) -> Bool { part.is_muted and part.share > 0.5 }

// A string that's been found is presumed to ring, until it's confirmed by being heard to do so
// steadily, or it lapses for being only hum, or dying away, or too faint to matter.
type State = presumed | confirmed | lapsed

type Found { pitch: Pitch, state: State = :presumed }

type Glimpse { pitch: Pitch, level: F64 }

// Even a string that has lapsed leaves something at its pitch, which may still pull on a reading or
// be mistaken for a new string. So what only corrects or explains a reading asks `last_heard_at`.
// What makes a note wait, as leaving the string out of the sound does, asks `ringing_at`.
pub type QuietString {
  found: Found? = none,
  // What the latest search found under the note.
  glimpsed: Glimpse? = none,
  // How long there has been nothing beside the note.
  pure_for: Frames = 0,
  since_search: Frames = 0,
}

// There's no quiet string.
pub fn QuietString.new() -> QuietString { QuietString {} }

pub fn QuietString.presumed_at(pitch: Pitch) -> QuietString {
  QuietString { found: Found { pitch } }
}

// Its pitch, even if it has lapsed. That's forgotten only once nothing at all is beside the note.
pub fn QuietString.last_heard_at(self) -> Pitch? { @found?.pitch }

pub fn QuietString.was_heard_at(self, pitch: Pitch) -> Bool {
  @last_heard_at() is some(own) and is_closer_than(50, own, pitch)
}

// Its pitch, unless it has lapsed.
fn QuietString.ringing_at(self) -> Pitch? {
  found = try @found
  if found.state is :lapsed { none } else { found.pitch }
}

// That pitch, unless a note that started at `note` may be following it, or a multiple of its
// period.
pub fn QuietString.ringing_apart_from(self, note: Pitch) -> Pitch? {
  own = try @ringing_at()
  if @was_heard_at(note) or is_harmonic(note, own, 20) { none } else { own }
}

// Reads the first of the leads and the reading that's exact once the quiet string is canceled.
pub fn QuietString.read_past(
  edit self,
  leads: Leads,
  reading: Reading?,
  edit pairs: Pairs,
  sound: Sound,
) -> Reading? {
  quiet = try @last_heard_at()
  @forget_if_gone(quiet, reading)
  for lead in leads {
    if lead is some(higher) and without(quiet, higher, edit pairs, sound) is some(own) {
      return own
    }
  }

  without(quiet, try reading, edit pairs, sound)
}

fn QuietString.forget_if_gone(edit self, quiet: Pitch, reading: Reading?) {
  // A note hides a string that's one of its own harmonics.
  is_pure = reading is some(whole)
    and whole.mismatch < nothing_beside_mismatch / 2.0
    and not is_harmonic(quiet, whole.pitch, 70)
  @pure_for = if is_pure { older(@pure_for) } else { 0 }
  if @pure_for > gone_frames { @found = none }
}

fn without(quiet: Pitch, reading: Reading, edit pairs: Pairs, sound: Sound) -> Reading? {
  fitted = try pairs.fit_beside(sound, reading.pitch, quiet)
  own = fitted.part
  is_better = fitted.mismatch <= min(max(reading.mismatch, 0.002), exact_mismatch)

  // A mismatch is half of what canceling leaves, so the reading gives the quiet string's share.
  is_still_quiet = is_quiet_share(2.0 * reading.mismatch, quiet, own, ripple)
  is_own = is_within(max_pull_cents, own.pitch, reading.pitch)
  if not (is_better and is_still_quiet and is_own) or is_plainly_muted(own) { return none }

  span = try (F64(reading.span) + sound.lag_of(quiet) / sound.lag_per_frame()).to_int(0, oldest)
  Reading { pitch: own.pitch, span, mismatch: fitted.mismatch }
}

// Whether a pair is the string that was read, and a quiet one.
fn leads_with(pair: Pair, reading: Reading, allowance: F32) -> Bool {
  is_within(max_pull_cents, pair.known.pitch, reading.pitch)
    and is_quiet(pair.other, pair.known, allowance)
}

// Looks for a quiet string beside the sounding note now and then.
pub fn QuietString.watch(edit self, reading: Reading, edit pairs: Pairs, sound: Sound) {
  @since_search = older(@since_search)
  if @since_search < search_frames { return }

  @since_search = 0
  _ = @find_beside(reading, oldest, edit pairs, sound)
  earlier = @glimpsed.take()
  pitch = @pitch_to_check(reading, edit pairs, sound) else return
  match pairs.look_under(sound, reading.pitch, pitch) {
    :nothing => @lapse()
    :unclear => {}
    :string(level) => @compare(Glimpse { pitch, level }, earlier)
  }
}

// A string that rings comes first, then anything else that's under the note, and then one that has
// lapsed, in case it's back.
fn QuietString.pitch_to_check(self, reading: Reading, edit pairs: Pairs, sound: Sound) -> Pitch? {
  @ringing_at() else glimpse_under(reading, edit pairs, sound) else @last_heard_at()
}

// A stiff string makes no sure pair, so what's under it is believed once it has been glimpsed twice
// running, without dying away.
fn QuietString.compare(edit self, latest: Glimpse, earlier: Glimpse?) {
  @glimpsed = latest
  before = earlier else return
  if not is_closer_than(glimpse_cents, latest.pitch, before.pitch) { return }

  if latest.level > kept_between_searches * before.level {
    @found = Found { pitch: latest.pitch, state: :confirmed }
  } else if @found?.state == :presumed {
    @lapse()
  }
}

fn QuietString.lapse(edit self) {
  if edit @found is some(found) { found.state = :lapsed }
}

fn glimpse_under(reading: Reading, edit pairs: Pairs, sound: Sound) -> Pitch? {
  if reading.mismatch < nothing_beside_mismatch / 2.0 { return none }

  under = try pairs.read_under(sound, reading.pitch)
  (low, high) = (min(under.pitch, reading.pitch), max(under.pitch, reading.pitch))
  is_other = high - low >= second_plane_cents
    and not is_harmonic(high, low, 25)
    and under.pitch < reading.pitch + max_above_cents
  if is_other and under.mismatch < glimpsed_mismatch { under.pitch } else { none }
}

// Reads a note from the latest `age` of sound, if a quiet string explains why `reading` isn't pure.
pub fn QuietString.find_beside(
  edit self,
  reading: Reading,
  age: Frames,
  edit pairs: Pairs,
  sound: Sound,
) -> Reading? {
  if reading.mismatch < nothing_beside_mismatch { return none }

  pair = try pairs.search(sound, reading.pitch, age)
  if pair.mismatch > reading.mismatch / 10.0 or not leads_with(pair, reading, 1.0) { return none }
  @accept(pair, reading)
}

// Reads `low`, if it's a note with a weak fundamental and `reading` is just its second harmonic.
pub fn QuietString.find_below(
  edit self,
  reading: Reading,
  low: Reading,
  age: Frames,
  edit pairs: Pairs,
  sound: Sound,
) -> Reading? {
  pair = try pairs.search(sound, low.pitch, age)
  fits_as_read = pairs.fit_beside(sound, reading.pitch, pair.other.pitch) is some(higher)
    and higher.mismatch < exact_mismatch
  if fits_as_read or pair.mismatch > low.mismatch / 10.0 or not leads_with(pair, low, 1.0) {
    return none
  }

  @accept(pair, low)
}

// Reads the lead that's the real note, if `low` is just the note that it shares with a quiet
// string.
pub fn QuietString.find_lead(
  edit self,
  leads: Leads,
  low: Reading?,
  age: Frames,
  edit pairs: Pairs,
  sound: Sound,
) -> Reading? {
  for lead in leads {
    higher = lead else break
    pair = pair_of(higher, low, age, edit pairs, sound) else continue

    // What a low note has besides its strongest harmonic can pass for a quiet string.
    is_part_of_low = low is some(whole)
      and (is_closer_than(60, pair.other.pitch, whole.pitch)
        or (pair.mismatch > whole.mismatch and not is_clean(pair)))
    if not is_part_of_low
        and leads_with(pair, higher, ripple)
        and @accept(pair, higher) is some(own) {
      return own
    }
  }

  // A stiff string makes no clean pair. But if it were only a harmonic of the low note, what's
  // under it would be that note.
  (lead, whole) = (try leads[0], try low)
  if lead.mismatch >= lead_mismatch { return none }

  under = try pairs.read_under(sound, lead.pitch, max(age - lead.span, 0))
  is_other = under.pitch > whole.pitch + 60 and not is_harmonic(under.pitch, lead.pitch, 50)
  if is_other and under.is_exact() { lead } else { none }
}

fn pair_of(lead: Reading, low: Reading?, age: Frames, edit pairs: Pairs, sound: Sound) -> Pair? {
  if pairs.search(sound, lead.pitch, age) is some(pair) { return pair }

  // It may be too soon for a search to find the low note's neighbor.
  whole = try low
  for shift in [-90, 90] {
    if pairs.near(sound, lead.pitch, try Pitch.of(whole.pitch + shift), age) is some(pair) {
      return pair
    }
  }

  none
}

fn is_clean(pair: Pair) -> Bool { pair.mismatch < clean_ratio * pair.other.share }

// Reads the louder string of a pair, and remembers the quiet one if it's sure of that.
fn QuietString.accept(edit self, pair: Pair, reading: Reading) -> Reading? {
  // Two harmonics of a note whose fundamental is all but missing make a pair, but not a clean one.
  may_be_harmonics =
    [1200, 1902].any(cents => is_harmonic(pair.other.pitch, pair.known.pitch - cents, 35))
  if pair.known.is_muted or pair.other.is_muted or (may_be_harmonics and not is_clean(pair)) {
    return none
  }

  if pair.is_sure and is_quiet(pair.other, pair.known) {
    state = if @was_heard_at(pair.other.pitch) { @found?.state } else { none }
    @found = Found { pitch: pair.other.pitch, state: state else :presumed }
  }

  Reading { pitch: pair.known.pitch, span: reading.span, mismatch: pair.mismatch }
}

// The lead that's the note even though no pair shows it, as when it's a harmonic of the quiet
// string. `attack` is the age of the pick.
pub fn plain_lead(leads: Leads, reading: Reading?, held: Pitch?, attack: Frames?) -> Reading? {
  var lead = try leads[0]
  low = try reading

  // The highest may be the strongest harmonic of another.
  for lower in leads {
    if lower is some(other) and other.mismatch + weak_mismatch < lead.mismatch { lead = other }
  }

  was_ringing = held is some(pitch) and is_closer_than(50, pitch, low.pitch)
  reach = if was_ringing { fifth_harmonic_cents } else { seventh_harmonic_cents }
  is_too_high = lead.pitch - low.pitch > reach and lead.is_clear()
  is_overdue = attack is some(age) and age > overdue_frames and lead.mismatch < flickering_mismatch
  if is_too_high or is_overdue { lead } else { none }
}
