// The order in which a closing's events happened.
import ./closing { Closing, Event, Expected, ExpectedTotal, FirstCount }

data Timed { event: Event, at: Moment }

pub fn of(closing: Closing, expected: Expected) -> List<Event> {
  from_earlier_builds(closing, expected) + closing.order
}

// The events that were saved before their order was. Each kind's own order is known, and so is the
// order of the stages. That leaves only the corrections to be placed by their times.
fn from_earlier_builds(closing: Closing, expected: Expected) -> List<Event> {
  entered = expected.totals()
  totals = unlisted(closing, :total, entered.map(it => it.entered.at))
  if totals.is_empty() { return [] }

  handovers = unlisted(closing, :handover, closing.handovers.map(it => it.by.at))
  checks = unlisted(closing, :check, closing.checks.map(it => it.by.at))
  recount = match (closing.first_count, closing.final_count) {
    (some(first), some(final_count)) if not first.asked.is_empty() =>
      unlisted(closing, :recount, [final_count.at])
    else => []
  }

  var events: List<Event> = [:total]
  if closing.first_count is some(first) and not closing.order.has(:first_count) {
    early = count_before(entered[..totals.size], first)
    events += by_time(totals[1..early], handovers) + [:first_count]
    events += by_time(totals[early..], recount + checks)
  } else {
    events += by_time(totals[1..], handovers)
  }

  if closing.ending is not none and not closing.order.has(:ending) { events.push(:ending) }
  events
}

// Takes the times of all the events of one kind, and returns those that `Closing.order` lacks.
fn unlisted(closing: Closing, event: Event, times: [Moment]) -> List<Timed> {
  times[..times.size - closing.order.count(it => it == event)].map(at => Timed { event, at })
}

// How many of the totals came before the first count. The first did, and so did any that was
// followed by one which says so.
fn count_before(totals: [ExpectedTotal], first: FirstCount) -> Int {
  var count = (totals.find_last_where(it => it.is_after_count == false) else 0) + 1
  while count < totals.size and not totals[count].came_after(first) { count += 1 }
  count
}

// Merges the two without reordering either. In a tie the correction goes first.
fn by_time(corrections: [Timed], steps: [Timed]) -> List<Event> {
  var events = List<Event>(), placed = 0
  for step in steps {
    while corrections.get(placed) is some(next) and next.at <= step.at {
      events.push(next.event)
      placed += 1
    }

    events.push(step.event)
  }

  events + corrections[placed..].map(it => it.event)
}
