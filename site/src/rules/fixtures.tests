// A small building that the tests share. Every pipe has a 20 mm bore, so 10 m holds 3,142 mL.
//
//   supply ─ Main (10 m) ┬ Wing (10 m) ┬ Shower (5 m, 6 L/min)
//                        │             └ Basin (5 m, 3 L/min)
//                        ├ Sink (10 m, 6 L/min)
//                        └ Stub (5 m, capped)
import ./logbook { Logbook }
import ./measures { Flow, Meters }
import ./network { Day, Details, Fitting, Fixture, Network }
import ./schedule { Interval }

pub const main_pipe = 1
pub const wing = 2
pub const shower = 3
pub const basin = 4
pub const sink = 5
pub const stub = 6

pub fn pipe(name: Str, length: Meters) -> Details { Details { name, length, bore: 20 } }

pub fn outlet(name: Str, length: Meters, fixture: Fixture, flow: Flow, added: Day = 0) -> Details {
  Details { ..pipe(name, length), fitting: Fitting { fixture, flow, added } }
}

// The shower takes 79 s to clear, the basin 158 s and the sink 63 s.
pub fn small_logbook(added: Day = 0, interval: Interval = 7) -> Logbook {
  var book = Logbook("Annex", interval: interval)
  _ = book.add_pipe(none, pipe("Main", 10.0))
  _ = book.add_pipe(main_pipe, pipe("Wing", 10.0))
  _ = book.add_pipe(wing, outlet("Shower", 5.0, :shower, 6.0, added: added))
  _ = book.add_pipe(wing, outlet("Basin", 5.0, :basin, 3.0, added: added))
  _ = book.add_pipe(main_pipe, outlet("Sink", 10.0, :sink, 6.0, added: added))
  _ = book.add_pipe(main_pipe, pipe("Stub", 5.0))
  book
}

pub fn small_network() -> Network { small_logbook().network }

// What the first release wrote for a main (1), a shower (2) with two runs, and a locked sink (3).
pub const backup: Text = [
  `{"building":"Annex","interval":7,"network":{"pipes":[`,
  `[1,{"id":1,"upstream":[],"details":{"name":"Main","length":10.0,"bore":20}}],`,
  `[2,{"id":2,"upstream":[1],"details":{"name":"Shower","length":5.0,"bore":20,`,
  `"outlet":{"fixture":"shower","flow":6.0,"added":20870}}}],`,
  `[3,{"id":3,"upstream":[1],"details":{"name":"Sink","length":10.0,"bore":20,`,
  `"outlet":{"fixture":"sink","flow":6.0,"added":20870}}}]],"order":[1,2,3],"next_id":4},`,
  `"histories":[[2,{"runs":[{"id":1,"day":20870,"seconds":90,"flow":6.0,"by":"Ines"},`,
  `{"id":3,"day":20877,"seconds":20,"flow":6.0,"by":""}],"past_closures":[]}],`,
  `[3,{"runs":[{"id":2,"day":20871,"seconds":90,"flow":6.0,"by":""}],`,
  `"closure":{"since":20875,"reason":"Locked"},`,
  `"past_closures":[{"closure":{"since":20872,"reason":"Painting"},"reopened":20873}]}]],`,
  `"next_run_id":4,"is_sample":false}`,
].join("")

// The shower's runs are under the main, or under the next outlet to be added.
pub fn with_stray_runs() -> List<Text> {
  [1, 4].map(id => backup.replace(`[2,{"runs"`, "[{id},\{\"runs\""))
}

// A number is repeated at one outlet or at two, is below 1, or is yet to be given out.
pub fn with_bad_numbers() -> List<Text> {
  var found = [1, 2, 0, 4].map(id => backup.replace(`"id":3,"day"`, "\"id\":{id},\"day\""))
  found.push(backup.replace(`"next_run_id":4,`, ""))
  found
}

pub fn unsound_backups() -> List<Text> { with_stray_runs() + with_bad_numbers() }
