// Plans the next flushing round.
import ./logbook { Logbook }
import ./network { Day }
import ./schedule { Interval }
import ./status { Status, are_outlets_of }

// `marked` has the outlets with a mark of no access, which stay listed but aren't part of the walk.
pub data Round { day: Int, stops: List<Status>, marked: List<Status> }

// The stops, and in their places the outlets that have already been flushed on the round's day.
// A line that's ticked off stays put, so a second click can't land on the next outlet.
pub fn Round.checklist(self, statuses: [Status]) -> List<Status> {
  claim every status in statuses {
    if @stops.has(status) { result.has(status) }
  }

  claim every line in result {
    statuses.has(line)
      and ((any stop in @stops { stop.outlet.id == line.outlet.id })
        or (line.mark is none and line.last_flush is some(day) and day == @day))
  }

  claim if statuses.all_distinct(status => status.outlet.id) {
    result.all_distinct(line => line.outlet.id)
  }

  statuses.filter(
    status => @stops.any(stop => stop.outlet.id == status.outlet.id)
      or (status.mark is none and @has_done(status))
  )
}

fn Round.has_done(self, status: Status) -> Bool { status.last_flush is some(day) and day == @day }

// A round also takes in the outlets that fall due within this many days, to save a second walk.
pub fn days_ahead(interval: Interval) -> Int { interval / 3 }

pub fn plan(book: Logbook, today: Day) -> Round {
  claim result.day >= today
  claim are_outlets_of(result.stops, book, today) and are_outlets_of(result.marked, book, today)
  claim every status in result.marked { status.mark is not none }

  // It's on a later day only if that's when an outlet falls due.
  claim result.day == today or any stop in result.stops { stop.due == result.day }

  // Following the plan lets no outlet go past its date, and leaves none out that's due by then.
  claim every line in status.all(book, today) {
    if line.mark is none {
      result.day <= max(line.due, today) and (line.due > result.day or result.stops.has(line))
    } else {
      result.marked.has(line)
    }
  }

  // Nobody is sent to a locked door.
  claim every stop in result.stops { stop.mark is none }

  // No water is wasted on an outlet that isn't nearly due.
  claim every stop in result.stops { 3 * (stop.due - result.day) <= book.schedule.on(today) }

  statuses = status.all(book, today)
  reachable = statuses.filter(line => line.mark is none)
  ahead = days_ahead(book.schedule.on(today))
  day = next_day(reachable, today, ahead)
  stops = reachable.filter(line => line.due <= day + ahead)

  // These two steps keep the search for the first claims short.
  prove reachable.all_distinct(line => line.outlet.id)
    and stops.all_distinct(line => line.outlet.id)
  prove every stop in stops { statuses.has(stop) }
  Round { day, stops, marked: statuses.filter(line => line.mark is not none) }
}

// A round that was begun today stays today's until the last of its stops is done.
fn next_day(statuses: [Status], today: Day, ahead: Int) -> Int {
  claim result >= today and every status in statuses { result <= max(status.due, today) }
  claim result == today or any status in statuses { status.due == result }

  first_due = statuses.map(status => status.due).min() else return today
  is_under_way = statuses.any(status => status.last_flush == today)
  if is_under_way and first_due <= today + ahead { today } else { max(first_due, today) }
}
