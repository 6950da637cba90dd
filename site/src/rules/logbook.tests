import ./fixtures { backup, basin, main_pipe, shower, sink, small_logbook, stub, wing }

fn due_day(book: Logbook, id: Id, today: Day) -> Int { book.due(book.outlet(id), today) }

test "an outlet that has never been flushed is due on the day that it was added" {
  expect due_day(small_logbook(added: 3), shower, 10) == 3
}

test "a run that's one second short leaves the due date, and a full one resets it" {
  var book = small_logbook()
  book.log_run(shower, 5, 78, "")
  expect due_day(book, shower, 5) == 0
  book.log_run(shower, 5, 79, "")
  expect due_day(book, shower, 5) == 12
  expect due_day(book, basin, 5) == 0
}

test "short runs don't add up, even just after a neighbor has cleared the shared pipes" {
  var book = small_logbook()
  book.log_run(basin, 5, 600, "")
  for _ in 0..10 { book.log_run(shower, 5, 15, "") }
  expect due_day(book, shower, 5) == 0
  book.log_run(shower, 5, 16, "")
  expect due_day(book, shower, 5) == 12
}

test "a run that's entered late doesn't replace a newer one, and a future one doesn't count yet" {
  var book = small_logbook()
  for day in [9, 4, 500] { book.log_run(sink, day, 63, "") }
  expect due_day(book, sink, 10) == 16
  expect due_day(book, sink, 8) == 11
}

test "raising an outlet's flow doesn't make an old short run count" {
  var book = small_logbook()
  book.log_run(sink, 5, 40, "")
  book.describe_pipe(sink, fixtures.outlet("Sink", 10.0, :sink, 60.0))
  expect due_day(book, sink, 5) == 0
}

test "a run stops counting if its pipes turn out to be longer" {
  var book = small_logbook()
  book.log_run(sink, 5, 63, "")
  book.describe_pipe(main_pipe, fixtures.pipe("Main", 11.0))
  expect due_day(book, sink, 5) == 0
}

test "an edit loses the flushes that it makes too short, whatever others it brings back" {
  var book = small_logbook()
  for seconds in [62, 63, 64, 200] { book.log_run(sink, 5, seconds, "") }
  book.log_run(shower, 4, 79, "")
  first = copy book
  book.describe_pipe(main_pipe, fixtures.pipe("Main", 11.0))
  expect book.flushes_lost_since(first) == 3 and first.flushes_lost_since(book) == 0

  second = copy book
  book.describe_pipe(main_pipe, fixtures.pipe("Main", 10.0))
  book.describe_pipe(sink, fixtures.outlet("Sink", 10.0, :sink, 1.0))
  expect book.flushes_lost_since(second) == 1
}

test "an outlet's runs share a route until its pipes change" {
  var book = small_logbook()
  for day in [1, 2] { book.log_run(sink, day, 63, "") }
  book.move_pipe(sink, stub, none)
  book.log_run(sink, 3, 63, "")
  expect book.history(sink).routes.map(route => route.keys())
    == [[main_pipe, sink], [main_pipe, stub, sink]]
}

test "deleting a run puts the due date back" {
  var book = small_logbook()
  for day in [2, 5] { book.log_run(sink, day, 63, "") }
  book.delete_run(sink, 2)
  expect due_day(book, sink, 5) == 9
}

test "only an outlet can be run or marked" {
  var book = small_logbook()
  expect book.log_run(wing, 5, 60, "") fails :no_such_pipe
  expect book.mark_no_access(99, 5, "Locked") fails :no_such_pipe
}

test "a mark is remembered for the days that it lasted" {
  var book = small_logbook()
  book.mark_no_access(sink, 5, "Locked")
  book.mark_no_access(sink, 7, "Key lost")
  book.lift_mark(sink, 9)
  past = book.history(sink)
  expect [4, 5, 6, 7, 8, 9].filter(day => not past.marks_during(day, day).is_empty())
    == [5, 6, 7, 8]
  expect past.marks_during(0, 20) == [Mark { since: 5, reason: "Key lost" }]
}

test "a removed outlet's runs and mark are kept, and nothing can change them" {
  var book = small_logbook()
  book.log_run(shower, 5, 200, "")
  book.mark_no_access(shower, 5, "Locked")
  past = copy book.history(shower)
  book.remove_pipe(wing, 6)
  expect book.delete_run(shower, 1) fails :no_such_pipe
  expect book.lift_mark(shower, 6) fails :no_such_pipe
  expect book.log_run(shower, 6, 200, "") fails :no_such_pipe
  expect book.history(shower) == past
}

type Trace = nothing | deleted_run | short_run | mark | lifted_mark | lapse

test "a removed outlet is forgotten only if it has no run, mark or lapse" {
  var book = small_logbook(added: 5)
  trace = each(Trace.all)
  if trace is :short_run | :deleted_run { book.log_run(sink, 5, 1, "") }
  if trace == :deleted_run { book.delete_run(sink, 1) }
  if trace is :mark | :lifted_mark { book.mark_no_access(sink, 5, "") }
  if trace == :lifted_mark { book.lift_mark(sink, 5) }
  book.remove_pipe(sink, if trace == :lapse { 6 } else { 5 })
  expect book.outlets().any(outlet => outlet.id == sink) == (trace is not :nothing | :deleted_run)
}

test "a backup is unsound if a removed outlet's id isn't its own, or its runs have no route" {
  var book = small_logbook()
  book.log_run(sink, 5, 200, "")
  book.remove_pipe(sink, 6)
  text = json.encode(book)
  expect json.decode_strict<Saved>(text).is_sound()
  (good, bad) = each(
    (`"removed":[[5,{"id":5`, `"removed":[[5,{"id":3`),
    (`"removed":[[5,{"id":5`, `"removed":[[3,{"id":3`),
    (`"removed":[[5,{"id":5`, `"removed":[[7,{"id":7`),
    (`,"removed":6`, ""),
    (`"route":0`, `"route":1`),
  )
  expect not json.decode_strict<Saved>(text.replace(good, bad)).is_sound()
  expect json.decode<Logbook>(text.replace(good, bad)).run_count() == 0
}

test "an outlet can't shed its mark by being described as a plain pipe" {
  var book = small_logbook()
  book.mark_no_access(sink, 5, "Locked")
  before = copy book
  expect book.describe_pipe(sink, fixtures.pipe("Sink", 10.0)) fails :changes_kind
  expect book.describe_pipe(stub, fixtures.outlet("Stub", 5.0, :hose, 9.0)) fails :changes_kind
  expect book == before
}

test "describing an outlet again keeps the day on which it was added" {
  var book = small_logbook(added: 3)
  book.describe_pipe(sink, fixtures.outlet("Kitchen", 4.0, :hose, 9.0, added: 10))
  expect book.network.pipes[sink].details == fixtures.outlet("Kitchen", 4.0, :hose, 9.0, added: 3)
  expect due_day(book, sink, 10) == 3
}

test "a log from the first release is sound, and keeps all that it had, with its own pipework's routes" {
  expect json.decode_strict<Saved>(backup).is_sound()
  expect json.encode(json.decode<Logbook>(backup)) == written_back()
}

fn written_back() -> Text {
  main = `[1,{"from":0,"to":3142}]`
  (to_shower, to_sink) = (`[2,{"from":3142,"to":4713}]`, `[3,{"from":3142,"to":6284}]`)
  backup
    .replace(`"interval":7`, `"interval":7,"interval_changes":[]`)
    .replace(`"histories"`, `"removed":[],"histories"`)
    .replace(`"is_sample"`, `"last_turn":0,"is_sample"`)
    .replace(`"by":"Ines"`, `"by":"Ines","route":0`)
    .replace(`"by":""`, `"by":"","route":0`)
    .replace(`"past_closures":[]`, "\"routes\":[[{main},{to_shower}]],\"past_closures\":[]")
    .replace(`],"closure"`, "],\"routes\":[[{main},{to_sink}]],\"closure\"")
}

test "runs that aren't an outlet's are dropped when a saved log is read" {
  text = fixtures.with_stray_runs()[each(0..2)]
  expect not json.decode<Saved>(text).is_sound()
  book = json.decode<Logbook>(text)
  expect book.histories.keys() == [3]
  expect book.history(3) == json.decode<Logbook>(backup).history(3)
}

test "runs whose numbers clash get new ones when a saved log is read, and nothing else changes" {
  text = fixtures.with_bad_numbers()[each(0..5)]
  expect not json.decode<Saved>(text).is_sound()
  expect json.encode(json.decode<Logbook>(text))
    == written_back()
      .replace(`"id":2,"day"`, `"id":3,"day"`)
      .replace(`"id":3,"day":20877`, `"id":2,"day":20877`)
}

test "whatever a saved log's next run number is, it keeps its runs and takes more" (next: Int) {
  var book = json.decode<Logbook>(backup.replace(`"next_run_id":4`, "\"next_run_id\":{next}"))
  for _ in 0..100 { book.log_run(2, 20_878, 90, "") }
  expect book.run_count() == 103 and book.stand_in().is_sound()
}

test "a removed outlet is saved with the fields that each version gave it, and no others" {
  var book = small_logbook()
  book.log_run(sink, 5, 200, "")
  book.remove_pipe(sink, 6)
  text = json.encode(book)
  newest = `,"last_turn":1,"last_sizes":[[1,3142]]`
  expect text.contains(
    [
      `"removed":[[5,{"id":5,"name":"Sink","outlet":{"fixture":"sink","flow":6.0,"added":0},`,
      `"volume":6284,"upstream":[1],"removed":6`,
      newest,
      `}]]`,
    ].join("")
  )

  older = text.replace(newest, each(newest, `,"last_turn":1`, ""))
  expect json.encode(json.decode<Logbook>(older)) == older
}
