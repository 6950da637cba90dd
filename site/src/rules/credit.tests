import ./mill { floor, kitchen, main_pipe, shower, sink, yard }
import ./fixtures

fn cleared_for(book: Logbook, id: Id, day: Day) -> List<Id> {
  book.cleared(book.network.pipes[id], day)
}

test "a flush clears the pipes that it shares with each other outlet, on its own day alone" {
  var book = mill.due_on(10)
  book.log_run(shower, 10, 315, "")
  expect mill.outlets.map(id => cleared_for(book, id, 10))
    == [[main_pipe], [], [main_pipe, floor], []]
  expect cleared_for(book, sink, 9).is_empty() and cleared_for(book, sink, 11).is_empty()
}

test "of several flushes, a run takes the one that shares most, whichever came first" {
  var book = mill.due_on(10)
  for id in each([kitchen, shower, yard], [yard, shower, kitchen]) { book.log_run(id, 10, 600, "") }
  expect not book.log_run(sink, 10, 15, "")
  expect book.log_run(sink, 10, 16, "")
}

test "a run that's too short gives no credit, even for pipes that it went through" {
  var book = mill.due_on(10)
  expect not book.log_run(shower, 10, 314, "")
  expect cleared_for(book, sink, 10).is_empty()
}

test "a flush gives nothing to a run that was logged before it" {
  var book = mill.due_on(10)
  book.log_run(shower, 10, 90, "")
  book.log_run(kitchen, 10, 330, "")
  expect book.due(book.tap(shower), 10) == 10
}

test "a flush gives no credit for a pipe that its outlet has since been moved on to, or off" {
  var book = mill.due_on(10)
  (id, feeder) = each((kitchen, floor), (shower, main_pipe))
  book.log_run(id, 10, 600, "")
  book.move_pipe(id, feeder, none)
  expect cleared_for(book, sink, 10) == [main_pipe]
}

test "credit is unbroken from the supply" {
  var book = mill.due_on(10)
  book.log_run(shower, 10, 600, "")
  book.move_pipe(floor, book.add_pipe(main_pipe, fixtures.pipe("Riser", 1.0)), none)
  expect cleared_for(book, sink, 10) == [main_pipe]
}
