import ./fixtures { basin, shower, sink, small_logbook, wing }
import ./timing

fn names(statuses: [Status]) -> List<Text> { statuses.map(status => status.outlet.name) }

// The shower, the basin and the sink were last flushed on these days.
fn flushed_on(days: [Day]) -> Logbook {
  var book = small_logbook()
  for i, id in [shower, basin, sink] { book.log_run(id, days[i], 200, "") }
  book
}

test "a first round visits every outlet, branch by branch" {
  var book = small_logbook()
  _ = book.add_pipe(wing, fixtures.outlet("Fountain", 5.0, :fountain, 2.0))
  round = plan(book, 0)
  expect names(round.stops) == ["Shower", "Basin", "Fountain", "Sink"]
  expect timing.times(book, round).map(time => (time.seconds, time.volume))
    == [(105, 10_500), (45, 2250), (60, 2000), (45, 4500)]
}

test "the round is on the first due date, and takes in the next two days" {
  round = plan(flushed_on([1, 3, 4]), 5)
  expect round.day == 8 and names(round.stops) == ["Shower", "Basin"]
}

test "a round that's under way stays on today, and then moves on" {
  var book = flushed_on([1, 3, 4])
  book.log_run(shower, 8, 105, "")
  expect plan(book, 8).day == 8 and names(plan(book, 8).stops) == ["Basin"]
  book.log_run(basin, 8, 195, "")
  expect plan(book, 8).day == 11 and names(plan(book, 8).stops) == ["Sink"]
}

test "a daily round doesn't ask twice for the same outlet" {
  var book = flushed_on([1, 1, 1])
  book.set_building("Annex", 1, 1)
  book.log_run(shower, 2, 105, "")
  expect names(plan(book, 2).stops) == ["Basin", "Sink"]
}

test "the round looks ahead by today's interval" {
  var book = flushed_on([1, 3, 6])
  book.set_building("Annex", 30, 8)
  expect names(plan(book, 7).stops) == ["Shower", "Basin"]
  expect names(plan(book, 8).stops) == ["Shower", "Basin", "Sink"]
}

test "a marked outlet is overdue, even after a full run, until its mark is lifted" {
  var book = flushed_on([5, 5, 5])
  book.mark_no_access(basin, 5, "Locked")
  book.log_run(basin, 6, 600, "")
  expect names(status.overdue(book, 6)) == ["Basin"]
  expect names(plan(book, 6).marked) == ["Basin"]
  expect names(plan(book, 6).stops) == ["Shower", "Sink"]
  book.lift_mark(basin, 6)
  expect status.overdue(book, 6).is_empty()
}

test "an outlet is overdue from the day after it's due" {
  book = flushed_on([1, 2, 3])
  expect names(status.overdue(book, 9)) == ["Shower"]
}

test "a building with no outlets has an empty round" {
  expect plan(Logbook("Annex"), 4) == Round { day: 4, stops: [], marked: [] }
}
