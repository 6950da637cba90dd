import ./fixtures { basin, shower, sink, small_logbook }

fn sink_lapses(days: [Day], today: Day) -> List<Lapse> {
  var book = small_logbook(added: 10)
  for day in days { book.log_run(sink, day, 63, "") }
  reports(book, 0, today).filter(report => report.outlet.id == sink).map(report => report.lapse)
}

test "a flush on the due date is in time, and one on the next day isn't" {
  expect sink_lapses([10, 17, 24], 31).is_empty()
  expect sink_lapses([10, 18], 20) == [Lapse { due: 17, end: 18, is_open: false }]
}

test "an outlet that's never flushed is late from the day after it was added" {
  expect sink_lapses([], 10).is_empty()
  expect sink_lapses([], 13) == [Lapse { due: 10, end: 13, is_open: true }]
}

test "runs may be out of order, on the same day, in the future or older than the outlet's entry" {
  expect sink_lapses([30, 2, 30, 900, 12], 40) == [
    Lapse { due: 37, end: 40, is_open: true },
    Lapse { due: 19, end: 30, is_open: false },
    Lapse { due: 9, end: 12, is_open: false },
  ]
}

test "each of an outlet's lapses is listed, even with just a day in time between them" {
  var book = small_logbook(added: 10, interval: 1)
  for day in [11, 13, 15, 15, 17] { book.log_run(sink, day, 63, "") }
  found =
    reports(book, 0, 19).filter(report => report.outlet.id == sink).map(report => report.lapse)
  expect found.map(lapse => (lapse.due, lapse.end, lapse.is_open))
    == [(18, 19, true), (16, 17, false), (14, 15, false), (12, 13, false), (10, 11, false)]
}

test "a long lapse misses several intervals" {
  weekly = Schedule { original: 7 }
  expect [1, 7, 8, 14, 15].map(late => Lapse { due: 0, end: late, is_open: true }.intervals(weekly))
    == [1, 1, 2, 2, 3]
}

test "a lapse says which short runs and marks fell in it" {
  var book = small_logbook()
  for id in [shower, basin, sink] { book.log_run(id, 0, 200, "") }
  for id in [shower, basin] { book.log_run(id, 7, 200, "") }
  book.mark_no_access(sink, 1, "Painting")
  book.lift_mark(sink, 3)
  book.log_run(sink, 6, 20, "")
  book.mark_no_access(sink, 8, "Locked")
  expect reports(book, 0, 12).map(it => (it.outlet.name, it.short_runs, it.marks))
    == [("Sink", 1, [Mark { since: 8, reason: "Locked" }])]
}

test "a short run is noted only on the lapse that it could have prevented or ended" {
  var book = small_logbook()
  for day in [0, 10, 20] { book.log_run(sink, day, 63, "") }
  for day in [1, 10, 11, 15, 20, 21] { book.log_run(sink, day, 62, "") }
  found = reports(book, 0, 22).filter(report => report.outlet.id == sink)
  expect found.map(report => (report.lapse.end, report.short_runs)) == [(20, 3), (10, 2)]
}

test "a lapse that a shorter interval began notes the short runs since its last flush" {
  var book = small_logbook()
  book.log_run(sink, 0, 63, "")
  book.log_run(sink, 1, 62, "")
  book.set_building("Annex", 2, 6)
  book.set_building("Annex", 30, 8)
  found = reports(book, 0, 11).filter(report => report.outlet.id == sink)
  expect found.map(it => (it.lapse.due, it.lapse.intervals(book.schedule), it.short_runs))
    == [(6, 3, 1)]
}

test "a period has the lapses that reach into it" {
  var book = small_logbook()
  for id in [shower, basin] { book.log_run(id, 5, 200, "") }
  book.log_run(sink, 4, 200, "")
  expect reports(book, 5, 6).map(report => report.outlet.name) == ["Shower", "Basin"]
}

type Early = Int where 0 <= it <= 40
type Brief = Int where 55 <= it <= 70

test "the record agrees with the due date that each morning showed" (runs: List<(Early, Brief)>) {
  var book = small_logbook(added: 10)
  for (day, seconds) in runs { book.log_run(sink, day, seconds, "") }
  outlet = book.network.outlet(book.network.pipes[sink]) else panic("the sink is an outlet")
  found = lapses(book, outlet, 35)
  for day in 1..=35 {
    was_late = book.due(outlet, day - 1) < day
    expect found.count(lapse => lapse.due < day <= lapse.end) == if was_late { 1 } else { 0 }
  }
}
