// The interval that's in force on each day, and the due date that a flush earns.
import ./network { Day }

pub type Interval = Int where 1 <= it <= 90, "Give a whole number from 1 to 90 days."

pub data Change { day: Day, interval: Interval }

// Oldest first, with at most one on a day.
pub type Changes = List<Change> where are_in_order(it)

fn are_in_order(changes: [Change]) -> Bool {
  every j in 0..changes.size {
    every i in 0..j { changes[i].day < changes[j].day }
  }
}

// The days before the first change have the original interval.
pub data Schedule { original: Interval, changes: Changes = [] }

pub fn Schedule.on(self, day: Int) -> Interval {
  @changes.last_where(change => change.day <= day)?.interval else @original
}

// This replaces an earlier setting of the same day, and any that a wrong clock has dated later.
pub fn Schedule.set(edit self, interval: Interval, today: Day) {
  claim every day: Int {
    @on(day) == if day < today { (old self).on(day) } else { interval }
  }

  var changes: List<Change> = @changes.filter(change => change.day < today)
  if @on(today - 1) != interval { changes.push(Change { day: today, interval }) }
  @changes = changes
}

// Whether a flush had run out when `day` began, by any interval that had been in force since it.
pub spec fn has_run_out(schedule: Schedule, flush: Int, day: Int) -> Bool {
  any earlier in flush..day { flush + schedule.on(earlier) < day }
}

// A flush earns the interval of its day. A shorter one that has been set by `today` brings that
// forward, but not to before the day on which it was set.
pub fn Schedule.due(self, flush: Day, today: Day) -> Int {
  claim flush < result <= flush + @on(flush)
  claim today > flush or result == flush + @on(flush)
  claim every day: Int {
    day > today + 1 or (result < day) == has_run_out(self, flush, day)
  }

  var due = flush + @on(flush)
  for change in @changes {
    if flush < change.day <= today { due = min(due, max(change.day, flush + change.interval)) }
  }

  due
}

// The days from `first` to `last` that had one interval.
pub data Term { first: Int, last: Int, interval: Interval }

// The intervals of a period, in order.
pub fn Schedule.terms(self, first: Int, last: Int) -> List<Term> {
  var found = List<Term>(), from = first
  for change in @changes {
    if first < change.day <= last {
      found.push(Term { first: from, last: change.day - 1, interval: @on(from) })
      from = change.day
    }
  }

  found.push(Term { first: from, last, interval: @on(from) })
  found
}
