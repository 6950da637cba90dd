import ./mill { floor, kitchen, main_pipe, shower, sink, yard }
import ./fixtures

fn cleared_for(book: Logbook, id: Id, day: Day) -> List<Id> {
  book.cleared(book.network.pipes[id], day)
}

test "a flush clears the pipes that it shares with each other outlet, on its own day alone" {
  var book = mill.due_on(10)
  book.log_run(shower, 10, 315, "")
  expect mill.outlets.map(id => cleared_for(book, id, 10))
    == [[main_pipe], [], [main_pipe, floor], []]
  expect cleared_for(book, sink, 9).is_empty() and cleared_for(book, sink, 11).is_empty()
}

test "of several flushes, a run takes the one that shares most, whichever came first" {
  var book = mill.due_on(10)
  for id in each([kitchen, shower, yard], [yard, shower, kitchen]) { book.log_run(id, 10, 600, "") }
  expect not book.log_run(sink, 10, 15, "")
  expect book.log_run(sink, 10, 16, "")
}

test "a run that's too short gives no credit, even for pipes that it went through" {
  var book = mill.due_on(10)
  expect not book.log_run(shower, 10, 314, "")
  expect cleared_for(book, sink, 10).is_empty()
}

test "a flush gives nothing to a run that was logged before it" {
  var book = mill.due_on(10)
  book.log_run(shower, 10, 90, "")
  book.log_run(kitchen, 10, 330, "")
  expect book.due(book.outlet(shower), 10) == 10
}

test "a flush gives no credit for a pipe that its outlet has since been moved on to, or off" {
  var book = mill.due_on(10)
  (id, feeder) = each((kitchen, floor), (shower, main_pipe))
  book.log_run(id, 10, 600, "")
  book.move_pipe(id, feeder, none)
  expect cleared_for(book, sink, 10) == [main_pipe]
}

test "credit is unbroken from the supply" {
  var book = mill.due_on(10)
  book.log_run(shower, 10, 600, "")
  book.move_pipe(floor, book.add_pipe(main_pipe, fixtures.pipe("Riser", 1.0)), none)
  expect cleared_for(book, sink, 10) == [main_pipe]
}

// Whether the kitchen, the shower, the sink and the yard have a flush on day 10.
fn flushed(book: Logbook) -> List<Bool> {
  book.outlets().sorted_by(outlet => outlet.id).map(outlet => book.last_flush(outlet, 10) == 10)
}

fn resize_main(edit book: Logbook, length: measures.Meters) {
  book.describe_pipe(main_pipe, Details { name: "Main", length, bore: 40 })
}

test "a run that was too short stays so when the flush before it counts again" {
  var book = mill.due_on(10)
  book.log_run(kitchen, 10, 330, "")
  resize_main(edit book, 30.0)
  book.log_run(shower, 10, 90, "")
  resize_main(edit book, 20.0)
  expect flushed(book) == [true, false, false, false]
}

test "two flushes don't hold each other up once the one that they began from is deleted" {
  var book = mill.due_on(10)
  for (id, seconds) in [(kitchen, 330), (shower, 90), (sink, 90), (shower, 90), (kitchen, 90)] {
    expect book.log_run(id, 10, seconds, "")
  }

  book.delete_run(kitchen, 5)
  expect flushed(book) == [false, false, false, false]
}

test "a removed outlet's flush gives credit along the path that it had" {
  var book = mill.due_on(10)
  for (id, seconds) in [(shower, 315), (sink, 30)] { book.log_run(id, 10, seconds, "") }
  book.remove_pipe(shower, 10)
  resize_main(edit book, 21.0)
  expect flushed(book) == [false, true, true, false]
  book.move_pipe(floor, book.add_pipe(main_pipe, fixtures.pipe("Riser", 0.1)), none)
  expect flushed(book) == [false, true, false, false]
}

test "a removed outlet's flush gives no credit to a later run, even after an edit" {
  var book = mill.due_on(10)
  book.log_run(shower, 10, 315, "")
  book.remove_pipe(shower, 10)
  expect book.log_run(kitchen, 10, 268, "")
  resize_main(edit book, 21.0)
  expect flushed(book) == [false, true, false, false]
}

// The shower's flush leaned on the kitchen's for the main, and the sink's leans on the shower's.
fn chain(shower_seconds: Seconds) -> Logbook {
  var book = mill.due_on(10)
  for (id, seconds) in [(kitchen, 600), (shower, shower_seconds), (sink, 30)] {
    expect book.log_run(id, 10, seconds, "")
  }

  book
}

test "a removed outlet's flush is judged by the sizes that its path had when it was removed" {
  // The shower drew its whole path if the main is 10 m long, and not if it's 20 m.
  (short, long) = (measures.Meters(10.0), measures.Meters(20.0))
  (then, later, is_flushed) = each((short, long, true), (long, short, false))
  var book = chain(300)
  resize_main(edit book, then)
  book.remove_pipe(shower, 10)
  resize_main(edit book, later)
  book.delete_run(kitchen, 5)
  expect flushed(book) == [false, true, is_flushed, false]
}

test "a removed outlet's run that reads as too short never gives credit again" {
  var book = chain(90)
  resize_main(edit book, 50.0)
  book.remove_pipe(shower, 10)
  resize_main(edit book, 20.0)
  expect flushed(book) == [true, false, false, false]
}

test "an outlet that was removed with no note of its sizes passes on only the credit that's left" {
  var book = chain(90)
  resize_main(edit book, each(measures.Meters(10.0), 20.0, 24.0))
  book.remove_pipe(shower, 10)
  book = json.decode<Logbook>(mill.without_last_sizes(book))
  book.recredit()
  expect flushed(book) == [true, true, true, false]
  book.delete_run(kitchen, 5)
  expect flushed(book) == [false, true, false, false]
}

test "runs are judged in the order of logging, even if they get numbers that were skipped" {
  text = json.encode(mill.due_on(10))
  var book =
    json.decode<Logbook>(text.replace(`"next_run_id":5`, `"next_run_id":9223372036854775807`))
  book.log_run(kitchen, 10, 330, "")
  book.delete_run(yard, 4)
  book.log_run(shower, 10, 90, "")
  expect book.history(shower).runs.last()?.id == 4
  resize_main(edit book, 20.0)
  expect flushed(book) == [true, true, false, false]
}

test "an older run that a longer pipe had made too short isn't turned into a flush" {
  var book = mill.due_on(10)
  for (id, seconds) in [(kitchen, 600), (shower, 315)] { book.log_run(id, 10, seconds, "") }
  resize_main(edit book, 21.0)
  expect flushed(book) == [true, true, false, false]
  book = json.decode<Logbook>(mill.as_older_log(book))
  expect flushed(book) == [true, false, false, false]
  resize_main(edit book, 21.0)
  expect flushed(book) == [true, false, false, false]
}
