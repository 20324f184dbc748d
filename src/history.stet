// What has happened to one record.
import ./holds { Hold, is_in_order }

pub data Event { name: Text, at: Moment }

// A record's events and holds, each in order of time.
internal type History { pub readonly events: List<Event>, pub readonly holds: List<Hold> }
  claim is_in_order(@holds)
  claim every j in 0..@events.size {
    every i in 0..j { @events[i].at <= @events[j].at }
  }

internal fn History.new(events: [Event], holds: [Hold]) -> History {
  claim is_permutation(result.events, events) and is_permutation(result.holds, holds)

  History { events: events.sorted_by(event => event.at), holds: holds.sorted_by(hold => hold.from) }
}
