import ./fixtures
import ./measures { Seconds }
import ./mill { floor, kitchen, main_pipe, shower, stub }

fn waits(book: Logbook) -> List<(Int, Wait?)> {
  times(book, round.plan(book, 10)).map(time => (time.seconds, time.wait))
}

test "a stop waits for the first of those above it that share most with it" {
  var book = mill.due_on(10)
  _ = book.add_pipe(floor, fixtures.outlet("Basin", 5.0, :basin, 6.0))
  expect waits(book)[3] == (30, Wait { stop: 1, seconds: 360 })
}

test "a stop doesn't wait for one that saves it less than the rounding takes" {
  var book = mill.due_on(10)
  book.describe_pipe(main_pipe, fixtures.pipe("Main", 0.1))
  expect waits(book)[..2] == [(30, none), (90, none)]
}

test "a later day's round doesn't count on today's flushes" {
  var book = mill.due_on(14)
  book.log_run(shower, 10, 600, "")
  expect waits(book) == [(330, none), (60, Wait { stop: 0, seconds: 360 }), (45, none)]
}

type Choice = Int where 0 <= it <= 3
type Length = Int where 1 <= it <= 400
type Step = run(Choice, Length) | mark(Choice) | move(Choice, Choice) | add(Choice, Length)

test "a round that's run in order flushes every stop in the times first listed" (
  steps: List<Step>,
) {
  var book = mill.due_on(10)
  feeders: List<Id?> = [none, main_pipe, floor, stub]
  for step in steps {
    match step {
      :run(at, seconds) => _ = book.log_run(mill.outlets[at], 10, seconds, "")
      :mark(at) => book.mark_no_access(mill.outlets[at], 10, "")
      :move(at, to) => book.move_pipe(mill.outlets[at], feeders[to], kitchen)
      :add(to, tenths) => _ = book.add_pipe(
        feeders[to],
        fixtures.outlet("Tap", measures.Meters.units(tenths), :basin, 2.0),
      )
    }
  }

  first = round.plan(book, 10)
  day = network.Day(first.day)
  listed = times(book, first).map(time => time.seconds)
  for at, stop in first.stops {
    left = times(book, round.plan(book, day))
    expect left.map(time => time.seconds) == listed[at..] and left[0].wait is none
    expect book.log_run(stop.outlet.id, day, Seconds(listed[at]), "")
  }
}
