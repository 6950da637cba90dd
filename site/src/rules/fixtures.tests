// A small building that the tests share. Every pipe has a 20 mm bore, so 10 m holds 3,142 mL.
//
//   supply ─ Main (10 m) ┬ Wing (10 m) ┬ Shower (5 m, 6 L/min)
//                        │             └ Basin (5 m, 3 L/min)
//                        ├ Sink (10 m, 6 L/min)
//                        └ Stub (5 m, capped)
import ./logbook { Logbook }
import ./measures { Flow, Meters }
import ./network { Day, Details, Fixture, Network, Outlet }

pub const main_pipe = 1
pub const wing = 2
pub const shower = 3
pub const basin = 4
pub const sink = 5
pub const stub = 6

pub fn pipe(name: Str, length: Meters) -> Details { Details { name, length, bore: 20 } }

pub fn outlet(name: Str, length: Meters, fixture: Fixture, flow: Flow, added: Day = 0) -> Details {
  Details { ..pipe(name, length), outlet: Outlet { fixture, flow, added } }
}

// The shower takes 79 s to clear, the basin 158 s and the sink 63 s.
pub fn small_logbook(added: Day = 0) -> Logbook {
  var book = Logbook("Annex")
  _ = book.add_pipe(none, pipe("Main", 10.0))
  _ = book.add_pipe(main_pipe, pipe("Wing", 10.0))
  _ = book.add_pipe(wing, outlet("Shower", 5.0, :shower, 6.0, added: added))
  _ = book.add_pipe(wing, outlet("Basin", 5.0, :basin, 3.0, added: added))
  _ = book.add_pipe(main_pipe, outlet("Sink", 10.0, :sink, 6.0, added: added))
  _ = book.add_pipe(main_pipe, pipe("Stub", 5.0))
  book
}

pub fn small_network() -> Network { small_logbook().network }
