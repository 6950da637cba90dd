// The building that the tests of credit share. Main has a 40 mm bore, and holds 25,133 mL. The rest
// have 20 mm, so 10 m holds 3,142 mL. Each outlet gives 6 L/min, which is 100 mL a second.
//
//   supply ┬ Main (20 m) ┬ Kitchen (5 m)
//          │             └ Floor (10 m) ┬ Shower (10 m)
//          │                            ├ Sink (5 m)
//          │                            └ Stub (10 m, capped)
//          └ Yard (10 m)
import json
import ./fixtures { outlet, pipe }
import ./logbook { Logbook }
import ./network { Day, Details }

pub const main_pipe = 1
pub const kitchen = 2
pub const floor = 3
pub const shower = 4
pub const sink = 5
pub const stub = 6
pub const yard = 7

pub const outlets = [kitchen, shower, sink, yard]

// Each outlet was added and flushed a week before this day.
pub fn due_on(day: Day) -> Logbook {
  added: Day = day - 7
  var book = Logbook("Mill")
  _ = book.add_pipe(none, Details { name: "Main", length: 20.0, bore: 40 })
  _ = book.add_pipe(main_pipe, outlet("Kitchen", 5.0, :sink, 6.0, added: added))
  _ = book.add_pipe(main_pipe, pipe("Floor", 10.0))
  _ = book.add_pipe(floor, outlet("Shower", 10.0, :shower, 6.0, added: added))
  _ = book.add_pipe(floor, outlet("Sink", 5.0, :sink, 6.0, added: added))
  _ = book.add_pipe(floor, pipe("Stub", 10.0))
  _ = book.add_pipe(none, outlet("Yard", 10.0, :hose, 6.0, added: added))
  for id in outlets { book.log_run(id, added, 600, "") }
  book
}

// The log as the version before credit would have saved it.
pub fn as_older_log(book: Logbook) -> Text {
  var text = json.encode(book).replace("\"last_turn\":{book.run_count()},", "")
  for run in book.outlets().flat_map(outlet => book.history(outlet.id).runs) {
    text = text.replace(",\"credit\":[{run.turn()},{run.cleared()},{run.cleared_today()}]", "")
  }

  expect not text.contains("credit") and not text.contains("turn")
  text
}

// The log as it was saved before a removed outlet kept the sizes of its path.
pub fn without_last_sizes(book: Logbook) -> Text {
  var saved = book.stand_in()
  for _, edit outlet in saved.removed {
    if edit outlet.removal is some(removal) { removal.sizes = :whole_path_only }
  }

  text = json.encode(saved)
  expect not text.contains("last_sizes")
  text
}
