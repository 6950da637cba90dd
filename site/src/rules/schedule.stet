// The interval that's in force on each day, and the due date that a flush earns.
import ./network { Day }

pub type Interval = Int where 1 <= it <= 90, "Give a whole number from 1 to 90 days."

pub data Change { day: Day, interval: Interval }

// Oldest first, with at most one on a day.
pub type Changes = List<Change> where are_in_order(it)

fn are_in_order(changes: [Change]) -> Bool {
  every j in 0..changes.size {
    every i in 0..j { changes[i].day < changes[j].day }
  }
}

// The days before the first change have the original interval.
pub data Schedule { original: Interval, changes: Changes = [] }

pub fn Schedule.on(self, day: Int) -> Interval {
  claim if every change in @changes { day < change.day } { result == @original }
  claim every change in @changes {
    if change.day <= day
        and every later in @changes { later.day <= change.day or day < later.day } {
      result == change.interval
    }
  }

  @changes.last_where(change => change.day <= day)?.interval else @original
}

// This replaces an earlier setting of the same day, and any that a wrong clock has dated later.
pub fn Schedule.set(edit self, interval: Interval, today: Day) {
  claim every day: Int {
    @on(day) == if day < today { (old self).on(day) } else { interval }
  }

  var changes: List<Change> = @changes.filter(change => change.day < today)
  if @on(today - 1) != interval { changes.push(Change { day: today, interval }) }
  @changes = changes
}

// Whether a flush had run out when `day` began, by any interval that had been in force since it.
pub spec fn has_run_out(schedule: Schedule, flush: Int, day: Int) -> Bool {
  any earlier in flush..day { flush + schedule.on(earlier) < day }
}

// A flush earns the interval of its day. A shorter one that has been set by `today` brings that
// forward, but not to before the day on which it was set.
pub fn Schedule.due(self, flush: Day, today: Day) -> Int {
  claim flush < result <= flush + @on(flush)
  claim today > flush or result == flush + @on(flush)
  claim every day: Int {
    day > today + 1 or (result < day) == has_run_out(self, flush, day)
  }

  var due = flush + @on(flush)
  for at, change in @changes {
    invariant every day: Int { due >= day or has_run_out(self, flush, day) }
    invariant every later in @changes[..at] {
      if flush < later.day <= today { due <= max(later.day, flush + later.interval) }
    }

    prove @on(change.day) == change.interval
    if flush < change.day <= today { due = min(due, max(change.day, flush + change.interval)) }
  }

  due
}

// The days from `first` to `last` that had one interval.
pub data Term { first: Int, last: Int, interval: Interval }

// The intervals of a period, in order.
pub fn Schedule.terms(self, first: Int, last: Int) -> List<Term> {
  claim every day in first..=last {
    any term in result { term.first <= day <= term.last }
  }

  claim every term in result {
    every day in term.first..=term.last { first <= day <= last and @on(day) == term.interval }
  }

  var found = List<Term>(), from = first
  for at, change in @changes {
    invariant from == first
      or (first < from <= last and any done in @changes[..at] { done.day == from })
    invariant every done in @changes[..at] { done.day <= from or done.day > last }
    invariant every term in found {
      every day in term.first..=term.last { first <= day <= last and @on(day) == term.interval }
    }

    if first < change.day <= last {
      found.push(Term { first: from, last: change.day - 1, interval: @on(from) })
      from = change.day
    }
  }

  found.push(Term { first: from, last, interval: @on(from) })
  found
}
