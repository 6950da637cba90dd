import ./fixtures { basin, main_pipe, shower, sink, small_logbook, stub, wing }
import ./network { Id }

fn water_in(book: Logbook, id: Id, today: Day) -> List<(Int, Day?)> {
  stretches(book, book.network.pipes[id], today).map(it => (it.to - it.from, it.refreshed))
}

test "a full run refreshes its own path and no other pipe" {
  var book = small_logbook()
  book.log_run(shower, 5, 3600, "")
  expect water_in(book, main_pipe, 5) == [(3142, 5)]
  expect water_in(book, wing, 5) == [(3142, 5)]
  expect water_in(book, shower, 5) == [(1571, 5)]
  expect water_in(book, basin, 5) == [(1571, none)]
  expect water_in(book, sink, 5) == [(3142, none)]
  expect water_in(book, stub, 5) == [(1571, none)]
}

test "a short run refreshes only as far as its volume reaches" {
  var book = small_logbook()
  book.log_run(shower, 1, 79, "")
  book.log_run(shower, 3, 50, "")
  book.log_run(basin, 5, 80, "")
  expect water_in(book, main_pipe, 5) == [(3142, 5)]
  expect water_in(book, wing, 5) == [(858, 5), (1000, 3), (1284, 1)]
  expect water_in(book, shower, 5) == [(1571, 1)]
  expect water_in(book, wing, 2) == [(3142, 1)]
}

test "a run fills the same share of a pipe that's shortened, and no more of one that's lengthened" {
  var book = small_logbook()
  book.log_run(sink, 5, 47, "")
  expect water_in(book, sink, 5) == [(1558, 5), (1584, none)]
  book.describe_pipe(sink, fixtures.outlet("Sink", 1.0, :sink, 6.0))
  expect water_in(book, sink, 5) == [(156, 5), (159, none)]
  book.describe_pipe(sink, fixtures.outlet("Sink", 20.0, :sink, 6.0))
  expect water_in(book, sink, 5) == [(1558, 5), (4726, none)]
}

test "a pipe that an outlet is moved off loses its runs, until the outlet is moved back" {
  var book = small_logbook()
  book.log_run(shower, 5, 200, "")
  book.move_pipe(shower, stub, none)
  expect [main_pipe, wing, stub, shower].map(id => water_in(book, id, 5)[0].1) == [5, none, none, 5]
  book.move_pipe(shower, wing, none)
  expect water_in(book, wing, 5) == [(3142, 5)]
}

test "a week's ages fall into five bands" {
  expect [0, 2, 3, 4, 5, 7, 8, 14, 15].map(days => age_of(20 - days, 20, 7))
    == [:fresh, :fresh, :aging, :aging, :nearly_stale, :nearly_stale, :stale, :stale, :very_stale]
}

type AnyOutlet = Int where shower <= it <= sink
type Brief = Int where 1 <= it <= 170

// This model moves the water itself: each pipe is a queue, with a day for each milliliter. Every
// run in the log really took place, even at an outlet that has been removed since.
fn expect_no_fresher(book: Logbook) {
  pipes = small_logbook().network.pipes
  var queues = Map.of(pipes.values(), pipe => (pipe.id, List.filled(pipe.capacity(), -1)))
  runs =
    book.outlets().flat_map(outlet => book.history(outlet.id).runs.map(run => (outlet.id, run)))
  for (end, run) in runs.sorted_by(((_, run)) => run.turn()) {
    var moving = List.filled(run.volume(), Int(run.day))
    for id in pipes[end].path() {
      joined = moving + queues[id]
      size = queues[id].size
      queues[id] = joined[..size]
      moving = joined[size..]
    }
  }

  for id, pipe in book.network.pipes {
    start = book.network.volume_before(pipe)
    for stretch in stretches(book, pipe, 10) {
      oldest =
        queues[id][stretch.from - start..stretch.to - start].min() else panic("it isn't empty")
      expect (stretch.refreshed else -1) <= oldest
    }
  }
}

test "no water is called fresher than it would be if it really flowed" (
  runs: List<(AnyOutlet, Brief, Bool)>,
) {
  var book = small_logbook()
  var day: Day = 0
  for (id, seconds, is_next_day) in runs[..min(runs.size, 6)] {
    if is_next_day { day += 1 }
    book.log_run(id, day, seconds, "")
  }

  expect_no_fresher(book)
}

type Afterward = remove(AnyOutlet) | delete(AnyOutlet) | shorten(AnyOutlet)

test "nor once outlets are removed, and the flushes that cleared the way are taken back" (
  order: (AnyOutlet, AnyOutlet, AnyOutlet),
  changes: List<Afterward>,
) {
  // Each outlet is run for the least time that makes a flush, so it leans on those before it.
  var book = small_logbook()
  for id in [order.0, order.1, order.2, shower, basin, sink] {
    if not book.history(id).runs.is_empty() { continue }
    end = book.network.pipes[id]
    left = book.network.volume_to_clear(end) - book.network.volume_of(book.cleared(end, 5))
    flow = end.details.fitting?.flow else panic("it's an outlet")
    book.tick(id, 5, measures.Seconds(measures.least_seconds(left, flow)), "")
  }

  for change in changes[..min(changes.size, 4)] {
    match change {
      :remove(id) => book.remove_pipe(id, 5)
      :delete(id) => if run_at(book, id) is some(run) { book.delete_run(id, run.id) }
      :shorten(id) => if run_at(book, id) is some(run) { book.correct_run(id, run, 1, "") }
    }

    expect_no_fresher(book)
  }
}

fn run_at(book: Logbook, id: Id) -> Run? {
  if book.network.pipes.has(id) { book.history(id).runs.first() } else { none }
}
