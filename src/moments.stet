// Compares dates and deadlines. Either may be none, which means opposite things: an undated value
// is older than any moment, and a deadline of none never comes.

// Whether one value's date is later than another's.
internal fn is_later(date: Moment?, other: Moment?) -> Bool {
  claim result == not is_as_old(date, other)

  moment = date else return false
  moment > (other else return true)
}

internal fn oldest(dates: [Moment?]) -> Moment? {
  require not dates.is_empty()
  claim dates.has(result) and every date in dates { is_as_old(result, date) }

  var found = dates[0]
  for date in dates {
    if is_later(found, date) { found = date }
  }

  found
}

// Returns the earlier of two deadlines, where none means never.
internal fn earlier(a: Moment?, b: Moment?) -> Moment? {
  if a is some(first) and b is some(second) { min(first, second) } else { a else b }
}

// The claims are written in these terms.

// Whether one date is no later than another, where none comes before every moment.
internal spec fn is_as_old(date: Moment?, other: Moment?) -> Bool {
  date is none or (date is some(first) and other is some(second) and first <= second)
}

// Whether a deadline has come by `at`. A deadline of none never comes.
internal spec fn is_reached(deadline: Moment?, at: Moment) -> Bool {
  deadline is some(moment) and moment <= at
}
