// A limit on how long detail is kept, and the clock that measures it.
import ./history { History }
import ./holds { after_free_time, are_over, free_time, free_time_between, no_less_free_time }
import ./moments { is_as_old, is_reached }

// The limit's clock starts at the first event that's named `after`, or at the value's date if
// that's later. The limit expires once the clock has run for `keep`. Until then, each event in
// `restarted_by` sets the clock back to zero.
//
// A limit that `waits` ignores the starting events from before the value's date. So it never starts
// unless there's a new one.
pub data Limit { keep: Duration, after: Text, restarted_by: List<Text> = [], waits: Bool = false }

Limit is Shown {
  fn text(self) -> Text {
    length = if @keep % 24h == 0s { (@keep / 24h).with_noun("day", "days") } else { "{@keep}" }
    start = if @waits { "{@after} (waiting for a new one)" } else { @after }
    if @restarted_by.is_empty() { return "{length} after {start}" }
    "{length} after {start}, restarted by {@restarted_by.join(" or ")}"
  }
}

// Returns when the limit expires for a value with this date, or none if it never does. The holds in
// `paused_by` stop its clock.
//
// This doesn't depend on when anyone looks. A restart that comes after the expiry is too late, even
// if no run has happened in between, and that's what makes a late run agree with punctual ones.
internal fn Limit.expiry(self, history: History, date: Moment?, paused_by: [Text]) -> Moment? {
  claim every at: Moment {
    is_reached(result, at) == @has_expired(history, date, paused_by, at)
  }

  start = try history.events.first_where(event => {
    event.name == @after and not (@waits and date is some(moment) and event.at < moment)
  })

  var zero = max(start.at, date else start.at), holds_done: Size = 0
  for event in history.events {
    // Holds that ended before the clock was last at zero needn't be looked at again.
    invariant are_over(history.holds, paused_by, holds_done, zero)
    invariant every from: Moment {
      every to: Moment {
        if @is_used_up(history, date, paused_by, from, to) { zero <= from }
      }
    }

    if event.at <= zero or not @restarted_by.has(event.name) { continue }
    elapsed = free_time_between(history.holds, paused_by, zero, event.at, edit holds_done)
    if elapsed >= @keep { break }

    proof none_is_quicker(self, history, date, paused_by, zero)
    zero = event.at
  }

  end = after_free_time(history.holds, paused_by, zero, @keep)
  proof none_is_quicker(self, history, date, paused_by, zero)
  prove if end is some(moment) { @is_used_up(history, date, paused_by, zero, moment) }
  end
}

// Whether this limit expires no later than the other, whatever happens, if both heed the same
// holds.
internal fn Limit.check_as_strict_as(self, other: Limit) -> Bool {
  claim result == @is_as_strict_as(other)

  // A limit of zero expires as it starts, so nothing can restart it.
  @after == other.after
    and (other.waits or not @waits)
    and @keep <= other.keep
    and (@keep == 0s or @restarted_by.all(event => other.restarted_by.has(event)))
}

// The claims are written in these terms.

// Whether a limit is from the same event as another, waits only if that one does, is no longer, and
// has no other restarts that could matter.
internal spec fn Limit.is_as_strict_as(self, other: Limit) -> Bool {
  @after == other.after
    and (other.waits or not @waits)
    and @keep <= other.keep
    and every event in @restarted_by { @keep == 0s or other.restarted_by.has(event) }
}

internal spec fn Limit.has_expired(
  self,
  history: History,
  date: Moment?,
  paused_by: [Text],
  at: Moment,
) -> Bool {
  any from: Moment {
    any to: Moment { to <= at and @is_used_up(history, date, paused_by, from, to) }
  }
}

// Whether the time from `from` to `to` uses up the limit: the value had been collected, the clock
// had been started, nothing restarted it in between, and it ran for long enough.
internal spec fn Limit.is_used_up(
  self,
  history: History,
  date: Moment?,
  paused_by: [Text],
  from: Moment,
  to: Moment,
) -> Bool {
  (date else from) <= from <= to
    and (any event in history.events {
      event.name == @after and event.at <= from and (not @waits or is_as_old(date, event.at))
    })
    and (every event in history.events {
      not (@restarted_by.has(event.name) and from < event.at < to)
    })
    and free_time(history.holds, paused_by, from, to) >= @keep.micros()
}

// A stretch that begins after `zero` uses the limit up no sooner than one that begins there.
proof fn none_is_quicker(
  limit: Limit,
  history: History,
  date: Moment?,
  paused_by: [Text],
  zero: Moment,
) {
  claim every from: Moment {
    every to: Moment {
      if zero <= from and limit.is_used_up(history, date, paused_by, from, to) {
        free_time(history.holds, paused_by, zero, to) >= limit.keep.micros()
      }
    }
  } by {
    no_less_free_time(history.holds, paused_by, from, paused_by, zero, to)
  }
}

// A limit that's as strict as another, and is paused by no more holds, never expires later.
internal proof fn stricter_expires_first(
  strict: Limit,
  fewer_kinds: [Text],
  lax: Limit,
  kinds: [Text],
  history: History,
  date: Moment?,
  at: Moment,
) {
  require strict.is_as_strict_as(lax), every kind in fewer_kinds { kinds.has(kind) }
  claim if lax.has_expired(history, date, kinds, at) {
    strict.has_expired(history, date, fewer_kinds, at)
  }

  prove every from: Moment {
    every to: Moment {
      if lax.is_used_up(history, date, kinds, from, to) {
        strict.is_used_up(
          history,
          date,
          fewer_kinds,
          from,
          if strict.keep == 0s { from } else { to },
        )
      }
    }
  } by {
    no_less_free_time(history.holds, kinds, from, fewer_kinds, from, to)
  }
}
