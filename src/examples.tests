// Shorthand for the other tests.
import ./history { Event }
import ./holds { Hold }

pub fn day(number: Int) -> Moment { Moment.epoch() + 24h * number }

pub fn last_moment() -> Moment { Moment.epoch() + 24h * Int.max_value() }

pub fn event(name: Str, at: Int) -> Event { Event { name, at: day(at) } }

pub fn hold(kind: Str, from: Int, until: Int? = none) -> Hold {
  Hold { kind, from: day(from), until: until.map(number => day(number)) }
}
