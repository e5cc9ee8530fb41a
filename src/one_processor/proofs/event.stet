// For proofs: the times when packed jobs become ready, and lists of them in order.

// A `Due`, with no limit on its numbers.
pub spec data Event { time: Int, burst: Int }

pub spec fn Event.is_before(self, other: Event) -> Bool {
  @time < other.time or (@time == other.time and @burst < other.burst)
}

pub spec fn are_sorted(events: [Event]) -> Bool {
  every later in 0..events.size {
    every sooner in 0..later { not events[later].is_before(events[sooner]) }
  }
}

// Whether none of some sorted events is due by `time`.
pub spec fn are_after(events: [Event], time: Int) -> Bool {
  events.size == 0 or events[0].time > time
}

spec fn rank_of(events: [Event], added: Event) -> Int {
  claim 0 <= result <= events.size and every at in 0..result { not added.is_before(events[at]) }
  claim result == events.size or added.is_before(events[result])

  events.find_where(event => added.is_before(event)) else events.size
}

pub spec fn with_event(events: [Event], added: Event) -> [Event] {
  opaque

  claim result.size == events.size + 1
  claim every event: Event {
    result.count_of(event) == events.count_of(event) + Int(event == added)
  }

  claim every event in result { event == added or events.has(event) }
  claim if are_sorted(events) { are_sorted(result) }
  claim if are_after(events, added.time) { result == [added] + events }
  claim result[0]
    == if events.size > 0 and not added.is_before(events[0]) { events[0] } else { added }

  rank = rank_of(events, added)
  prove events == events[..rank] + events[rank..]
  events[..rank] + [added] + events[rank..]
}

// Nothing in a sorted list comes before its first event.
pub proof fn first_is_least(events: [Event], event: Event) {
  require are_sorted(events), events.count_of(event) > 0
  claim events.size > 0 and not event.is_before(events[0])
}

pub proof fn drops_first(events: [Event]) {
  require events.size > 0
  claim every event: Event {
    events[1..].count_of(event) == events.count_of(event) - Int(event == events[0])
  }

  claim events.count_of(events[0]) > 0
}

pub proof fn sorted_are_equal(one: [Event], other: [Event]) {
  require are_sorted(one), are_sorted(other)
  require every event: Event { one.count_of(event) == other.count_of(event) }
  decreases one.size
  claim one == other

  if one.size > 0 {
    drops_first(one)
    sorted_are_equal(one[1..], other[1..])
  }
}

// Whether two lists have the same events up to `end`.
pub spec fn agree_until(one: [Event], other: [Event], end: Int) -> Bool {
  every event: Event {
    event.time > end or one.count_of(event) == other.count_of(event)
  }
}

// The events that aren't due by `end`.
pub spec fn later_than(events: [Event], end: Int) -> [Event] {
  opaque

  claim every event: Event {
    result.count_of(event) == if event.time > end { events.count_of(event) } else { 0 }
  }

  claim every event in result { event.time > end and events.has(event) }
  claim if are_sorted(events) { are_sorted(result) }

  events.filter(event => event.time > end)
}
