// Holds, and the time that's free of them. Each function looks only at the holds whose kind is one
// of `kinds`. Holds may overlap, and have to be in order of their start.
//
// Throughout the package, "under a hold" leaves out the grace that follows it, and "held" doesn't.
import ./moments { is_reached }

// A hold on one record. It's in force at `from`, and no longer is at `until`, which is none if it
// hasn't been released.
pub data Hold { kind: Text, from: Moment, until: Moment? = none }

// Returns the first moment, at or after `from`, when every hold that has begun has been released
// for at least `grace`. Returns none if there's no such moment.
internal fn first_free(holds: [Hold], kinds: [Text], grace: Duration, from: Moment) -> Moment? {
  proved require is_in_order(holds)
  claim if result is some(free) { from <= free and not is_held(holds, kinds, grace, free) }
  claim every at: Moment {
    if from <= at and not is_held(holds, kinds, grace, at) { is_reached(result, at) }
  }

  var free = from
  for hold in holds {
    if hold.from > free { break }
    if not kinds.has(hold.kind) { continue }
    until = try hold.until

    // Adding a Duration would clamp the sum to the last Moment, and end the grace early.
    if free - until < grace {
      free = try Moment.checked_from_micros(until.micros() + grace.micros())
    }
  }

  free
}

// Whether a hold or its grace is in force at `from`, or at any later moment.
internal fn check_held_from(holds: [Hold], kinds: [Text], grace: Duration, from: Moment) -> Bool {
  claim result == any at: Moment { from <= at and is_held(holds, kinds, grace, at) }

  for hold in holds {
    if not kinds.has(hold.kind) { continue }
    until = hold.until else return true
    if max(from, hold.from) - until < grace { return true }
  }

  false
}

// Returns the first moment by which `length` of free time has passed since `from`. Returns none if
// that never happens.
internal fn after_free_time(
  holds: [Hold],
  kinds: [Text],
  from: Moment,
  length: Duration,
) -> Moment? {
  proved require is_in_order(holds)
  claim if result is some(end) { from <= end }
  claim every at: Moment {
    if from <= at {
      is_reached(result, at) == (free_time(holds, kinds, from, at) >= length.micros())
    }
  }

  if length <= 0s { return from }

  var reached = from, left = length
  for index, hold in holds {
    invariant from <= reached and left > 0s
    invariant free_time(holds, kinds, from, reached) == length.micros() - left.micros()
    invariant are_over(holds, kinds, index, reached)

    if hold.from - reached >= left { break }
    if not kinds.has(hold.kind) { continue }
    if hold.from > reached {
      proof time_passes_while_free(holds, kinds, from, reached, hold.from)
      left -= hold.from - reached
      reached = hold.from
      prove free_time(holds, kinds, from, reached) == length.micros() - left.micros()
    }

    reached = max(reached, try hold.until)
  }

  proof time_passes_while_free(holds, kinds, from, reached, reached + left)
  prove free_time(holds, kinds, from, reached + left)
    == free_time(holds, kinds, from, reached) + ((reached + left) - reached).micros()

  // Adding a Duration would clamp the sum to the last Moment, which is too early.
  Moment.checked_from_micros(reached.micros() + left.micros())
}

// Returns how much of the time in from..to is free.
//
// It skips the first `done` holds, which are over by `from`, and adds to `done` those that are over
// by `to`. So measuring one stretch after another takes a single pass through the holds.
internal fn free_time_between(
  holds: [Hold],
  kinds: [Text],
  from: Moment,
  to: Moment,
  edit done: Size,
) -> Duration {
  proved require is_in_order(holds) and from <= to and are_over(holds, kinds, done, from)
  claim result.micros() == free_time(holds, kinds, from, to)
  claim are_over(holds, kinds, done, to)

  var reached = from, free = 0s
  while holds.get(done) is some(hold) and hold.from < to {
    invariant from <= reached <= to and are_over(holds, kinds, done, reached)
    invariant free.micros() == free_time(holds, kinds, from, reached)

    if kinds.has(hold.kind) {
      if hold.from > reached {
        proof time_passes_while_free(holds, kinds, from, reached, hold.from)
        free += hold.from - reached
        reached = hold.from
      }

      until = hold.until else return free
      if until > to { return free }
      reached = max(reached, until)
    }

    done += 1
  }

  proof time_passes_while_free(holds, kinds, from, reached, to)
  free + (to - reached)
}

// The claims are written in these terms.

internal spec fn is_in_order(holds: [Hold]) -> Bool {
  every j in 0..holds.size {
    every i in 0..j { holds[i].from <= holds[j].from }
  }
}

// Whether a hold is in force. Only this can pause a clock.
internal spec fn is_under_hold(holds: [Hold], kinds: [Text], at: Moment) -> Bool {
  any hold in holds {
    kinds.has(hold.kind) and hold.from <= at and not is_reached(hold.until, at)
  }
}

// Whether a hold is in force, or was released less than `grace` ago.
internal spec fn is_held(holds: [Hold], kinds: [Text], grace: Duration, at: Moment) -> Bool {
  any hold in holds {
    kinds.has(hold.kind) and hold.from <= at and if hold.until is some(until) { at - until < grace }
  }
}

// Whether the first `count` holds have all been released by `at`, apart from those of other kinds.
internal spec fn are_over(holds: [Hold], kinds: [Text], count: Int, at: Moment) -> Bool {
  count <= holds.size and every i in 0..count {
    if kinds.has(holds[i].kind) { is_reached(holds[i].until, at) }
  }
}

// Counts the microseconds in from..to when no hold is in force.
internal spec fn free_time(holds: [Hold], kinds: [Text], from: Moment, to: Moment) -> Int {
  decreases to.micros() - from.micros()
  claim 0 <= result <= max(to.micros() - from.micros(), 0)

  if to <= from { return 0 }
  free_time(holds, kinds, from, to - 1us)
    + if is_under_hold(holds, kinds, to - 1us) { 0 } else { 1 }
}

internal proof fn time_passes_while_free(
  holds: [Hold],
  kinds: [Text],
  from: Moment,
  a: Moment,
  b: Moment,
) {
  require from <= a <= b
  require every at: Moment {
    if a <= at < b { not is_under_hold(holds, kinds, at) }
  }

  decreases b.micros() - a.micros()
  claim every at: Moment {
    if a <= at <= b {
      free_time(holds, kinds, from, at) == free_time(holds, kinds, from, a) + (at - a).micros()
    }
  }

  if a < b { time_passes_while_free(holds, kinds, from, a, b - 1us) }
}

proof fn time_stops_while_held(holds: [Hold], kinds: [Text], from: Moment, a: Moment, b: Moment) {
  about free_time(holds, kinds, from, a), free_time(holds, kinds, from, b)

  require a <= b
  decreases b.micros() - a.micros()

  claim free_time(holds, kinds, from, a) <= free_time(holds, kinds, from, b)
  claim if every at: Moment {
    if a <= at < b { is_under_hold(holds, kinds, at) }
  } {
    free_time(holds, kinds, from, a) == free_time(holds, kinds, from, b)
  }

  if a < b { time_stops_while_held(holds, kinds, from, a, b - 1us) }
}

// Starting earlier, or heeding fewer kinds of hold, never leaves less free time.
internal proof fn no_less_free_time(
  holds: [Hold],
  kinds: [Text],
  from: Moment,
  fewer_kinds: [Text],
  earlier: Moment,
  to: Moment,
) {
  require earlier <= from, every kind in fewer_kinds { kinds.has(kind) }
  decreases to.micros() - from.micros()
  claim free_time(holds, fewer_kinds, earlier, to) >= free_time(holds, kinds, from, to)

  if from < to {
    no_less_free_time(holds, kinds, from, fewer_kinds, earlier, to - 1us)
  }
}
