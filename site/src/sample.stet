// The building that a first visit shows. Its log ends yesterday, and has one of each kind of
// trouble: a missed week, a run that was cut short, a locked room and a dead leg.
import ./rules/logbook { Logbook }
import ./rules/measures { Bore, Meters, Seconds }
import ./rules/network { Day, Details, Fitting, Fixture, Id }

const days_logged = 84

pub fn building(today: Day) -> Logbook {
  var site = Builder { book: Logbook("Harbor House", is_sample: true), today }
  site.build() catch e { panic("the sample's pipework is sound: {e}") }
  site.book
}

type Builder { book: Logbook, today: Day }

fn Builder.build(edit self) {
  incoming = @pipe(none, "Main", 9.0, 40)
  ground = @pipe(incoming, "Ground floor", 12.0, 25)
  @flush_weekly(@outlet(ground, "Reception basin", :basin, 3.0), 1)
  cycle_store = @pipe(ground, "Cycle store", 9.0, 20)
  @flush_weekly(@outlet(cycle_store, "Cycle shower A", :shower, 2.5), 1)
  @flush_weekly(@outlet(cycle_store, "Cycle shower B", :shower, 4.0), 1, skipped: [5])
  @flush_weekly(@outlet(ground, "Yard tap", :hose, 16.0), 4, skipped: [2, 3])

  riser = @pipe(incoming, "Lower riser", 8.0, 32)
  second = @pipe(riser, "Floor 2", 18.0, 20)
  @flush_weekly(@outlet(second, "Floor 2 kitchen", :sink, 5.0), 4)
  @flush_weekly(@outlet(second, "Floor 2 washroom", :basin, 7.5), 7)
  _ = @pipe(second, "Old vending point", 3.0, 14)
  @build_upper_floors(@pipe(riser, "Upper riser", 8.0, 25))
}

fn Builder.build_upper_floors(edit self, riser: Id) {
  third = @pipe(riser, "Floor 3", 16.0, 20)
  @flush_weekly(@outlet(third, "Floor 3 tea point", :sink, 4.0), 7, skipped: [7])
  @flush_weekly(@outlet(third, "Floor 3 washroom", :basin, 6.0), 7, skipped: [7])
  first_aid = @outlet(third, "First aid room", :basin, 9.0)
  @flush_weekly(first_aid, 21)
  @book.mark_no_access(first_aid, @today - 14, "Locked, and the tenant has the key")

  fourth = @pipe(riser, "Floor 4", 24.0, 20)
  @flush_weekly(@outlet(fourth, "Boardroom pantry", :sink, 6.0), 10)
  shower = @outlet(fourth, "Executive shower", :shower, 8.0)
  @flush_weekly(shower, 10)
  @book.log_run(shower, @today - 2, 165, "Sam")
}

fn Builder.pipe(edit self, parent: Id?, name: Str, length: Meters, bore: Bore) -> Id {
  @book.add_pipe(parent, Details { name, length, bore })
}

fn Builder.outlet(edit self, parent: Id, name: Str, fixture: Fixture, length: Meters) -> Id {
  fitting = Fitting { fixture, flow: fixture.usual_flow, added: @today - days_logged + 7 }
  @book.add_pipe(parent, Details { name, length, bore: 14, fitting })
}

// Logs a full run every week up to `days_ago`. Weeks are counted back from that one.
fn Builder.flush_weekly(edit self, id: Id, days_ago: Int, skipped: List<Int> = []) {
  pipe = @book.network.pipes[id]
  flow = pipe.details.fitting?.flow else panic("only outlets are flushed")
  seconds = Seconds(measures.planned_seconds(@book.network.volume_to_clear(pipe), flow))
  for week in reverse 0..=(days_logged - days_ago) / 7 {
    if skipped.has(week) { continue }
    @book.log_run(
      id,
      @today - days_ago - 7 * week,
      seconds,
      if week % 3 == 2 { "Sam" } else { "Ines" },
    )
  }
}
