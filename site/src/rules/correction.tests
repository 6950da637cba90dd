import ./mill { kitchen, main_pipe, shower, sink, yard }

fn latest(book: Logbook, id: Id) -> Run { book.history(id).runs.last() else panic("it has a run") }

fn retime(edit book: Logbook, id: Id, seconds: Seconds) {
  book.correct_run(id, latest(book, id), seconds, "")
}

// The outlets that have a flush on day 10.
fn done(book: Logbook) -> List<Id> {
  book.outlets().filter(outlet => book.last_flush(outlet, 10) == 10).map(outlet => outlet.id)
}

fn after_round() -> Logbook {
  var book = mill.due_on(10)
  for (id, seconds) in [(kitchen, 330), (shower, 90), (sink, 30), (yard, 45)] {
    book.tick(id, 10, seconds, "")
  }

  book
}

fn lengthen_main(edit book: Logbook) {
  book.describe_pipe(main_pipe, Details { name: "Main", length: 30.0, bore: 40 })
}

test "a flush can be shortened, saved and corrected back, which leaves the log as it was" {
  var book = after_round()
  for seconds in [267, 100] { retime(edit book, kitchen, seconds) }
  expect done(book) == [yard]
  book = json.decode<Logbook>(json.encode(book))
  retime(edit book, kitchen, 330)
  expect book == after_round()
}

test "a run that was too short when logged can be corrected, but never into a flush" {
  var book = mill.due_on(10)
  book.log_run(kitchen, 10, 260, "")
  for seconds in [120, 267] {
    retime(edit book, kitchen, seconds)
    before = copy book
    expect retime(edit book, kitchen, 268) fails :was_too_short
    expect book == before and latest(book, kitchen).seconds == seconds
  }
}

test "nor into one that a later edit could make a flush" {
  var book = mill.due_on(10)
  book.log_run(kitchen, 10, 260, "")
  lengthen_main(edit book)
  expect retime(edit book, kitchen, 268) fails :was_too_short
}

test "a flush that only an edit has made too short can be lengthened" {
  var book = after_round()
  lengthen_main(edit book)
  retime(edit book, kitchen, 392)
  expect done(book) == [yard]
  retime(edit book, kitchen, 393)
  expect done(book) == mill.outlets
}

test "a run that was logged while the one before it was shortened gets no credit afterward" {
  var book = mill.due_on(10)
  book.log_run(kitchen, 10, 330, "")
  retime(edit book, kitchen, 267)
  book.log_run(shower, 10, 90, "")
  retime(edit book, kitchen, 330)
  expect done(book) == [kitchen]
}

test "a run isn't corrected if it has changed or gone, though its credit today may have" {
  var book = after_round()
  seen = latest(book, shower)
  book.delete_run(kitchen, latest(book, kitchen).id)
  book.correct_run(shower, seen, 90, "Sam")
  expect latest(book, shower).by == "Sam" and done(book) == [yard]
  expect book.correct_run(shower, seen, 90, "Ola") fails :run_has_changed
  expect book.correct_run(sink, seen, 90, "Ola") fails :run_is_gone
}

test "a removed outlet's run can't be corrected, and outlasts a correction of the one before it" {
  var book = after_round()
  book.remove_pipe(sink, 10)
  expect retime(edit book, sink, 40) fails :no_such_pipe
  retime(edit book, kitchen, 267)
  expect done(book) == [yard, sink]
}
