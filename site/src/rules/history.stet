// What has happened at one outlet: its runs, and the times when nobody could get to it.
import ./measures { Flow, Seconds }
import ./network { Day }

// A run keeps the flow that its outlet had then, so a later change can't make it look longer.
pub data Run { key id: Int, day: Day, seconds: Seconds, flow: Flow, by: Text = "" }

pub fn Run.volume(self) -> Int {
  claim result * 60 <= @flow.units * 100 * @seconds < (result + 1) * 60

  measures.volume_drawn(@flow, @seconds)
}

pub data Closure { since: Day, reason: Text }
pub data PastClosure { closure: Closure, reopened: Day }

// Runs are in the order that they were logged, which needn't be the order of their days.
pub data History {
  runs: List<Run> = [],
  closure: Closure? = none,
  past_closures: List<PastClosure> = [],
}

// The latest day, up to `today`, on which a single run drew at least `needed` milliliters.
pub fn last_flush(runs: [Run], needed: Int, today: Day) -> Day? {
  claim every run in runs {
    if run.day <= today and run.volume() >= needed { result is some(day) and run.day <= day }
  }

  claim if result is some(day) {
    day <= today and any run in runs { run.day == day and run.volume() >= needed }
  }

  runs.filter(run => run.day <= today and run.volume() >= needed).map(run => run.day).max()
}

pub fn History.add(edit self, run: Run) {
  claim identical(self, History { ..old self, runs: @runs }) and @runs == old @runs + [run]
  claim every needed: Int {
    every today: Day {
      run.volume() >= needed
        or last_flush(@runs, needed, today) == last_flush(old @runs, needed, today)
    }
  }

  @runs.push(run)
}

// The closures that overlap the days from `first` to `last`, oldest first.
pub fn History.closures_during(self, first: Int, last: Int) -> List<Closure> {
  var found = @past_closures
    .filter(past => past.closure.since <= last and first < past.reopened)
    .map(past => past.closure)
  if @closure is some(closure) and closure.since <= last { found.push(closure) }
  found
}
