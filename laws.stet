// The rules that span several samples or several calls, and the terms that they're stated in.
// Nothing here is built into the library.

part of follower

type Stepped { follower: Follower, played: Played }

// A claim can't call a method that edits, so this calls the real one on a copy. To a proof, the
// result is none only if the clock has overflowed.
fn Follower.stepped(self, sample: F32) -> Stepped? {
  var follower = copy self
  played = follower.step(sample)
  Stepped { follower, played }
}

// The follower once it has stepped through some samples, one at a time.
spec fn Follower.after(self, samples: [F32]) -> Follower {
  last = samples.last() else return self
  before = @after(samples[..samples.size - 1])
  before.stepped(last)?.follower else before
}

// The events that it makes on the way.
spec fn Follower.events_for(self, samples: [F32]) -> [Event] {
  last = samples.last() else return []
  earlier = samples[..samples.size - 1]
  @events_for(earlier) + (@after(earlier).stepped(last)?.played else Played {}).events()
}

// **Blocks.** However a sound is cut, pushing its blocks gives the events that pushing it whole
// does, and leaves the same follower. The last block has what's left after those of `sizes`.
pub fn blocks_make_no_difference(
  follower: Follower,
  sound: [F32],
  sizes: [Size],
  blank: Event,
) -> ProofOnly<Bool> {
  claim if sound.all(sample => sample.abs() <= max_sample) { succeeds and result }

  var whole = copy follower, in_blocks = copy follower, events = List<Event>(), at: Size = 0
  for size in sizes {
    invariant at <= sound.size
    invariant identical(in_blocks, follower.after(sound[..at]))
    invariant events == follower.events_for(sound[..at])

    end = at + min(size, sound.size - at)
    proof carries_on(follower, sound[..end], at)
    events.append(pushed(edit in_blocks, sound[at..end], blank))
    at = end
  }

  proof carries_on(follower, sound, at)
  events.append(pushed(edit in_blocks, sound[at..], blank))
  expected = pushed(edit whole, sound, blank)
  proof_only(events == expected and identical(in_blocks, whole))
}

fn pushed(edit follower: Follower, samples: [F32], blank: Event) -> List<Event> {
  claim succeeds == samples.all(sample => sample.abs() <= max_sample)
  claim if succeeds {
    identical(follower, (old follower).after(samples))
      and result == (old follower).events_for(samples)
  }

  var events = List.filled(max_events(samples.size), blank)
  count = follower.push(samples, edit events)
  copy events[..count]
}

proof fn carries_on(follower: Follower, sound: [F32], cut: Int) {
  require 0 <= cut <= sound.size
  decreases sound.size

  spec middle = follower.after(sound[..cut])
  claim identical(follower.after(sound), middle.after(sound[cut..]))
  claim follower.events_for(sound)
    == follower.events_for(sound[..cut]) + middle.events_for(sound[cut..])

  if cut < sound.size { carries_on(follower, sound[..sound.size - 1], cut) }
}
