// How long each stop of a round has to run, now that others have cleared part of its path, or will.
import ./logbook { Flush, Logbook, most_shared, shared }
import ./measures
import ./network { Id, Network }
import ./round { Round }
import ./status { Status }

// `stop` is the place in the round of the one that's waited for, and `seconds` is how long it takes
// if none of the stops above is run.
pub data Wait { stop: Int, seconds: Int }

// `volume` is the milliliters that it draws in that time.
pub data Time { seconds: Int, volume: Int, wait: Wait? }

// One for each stop, in order.
pub fn times(book: Logbook, round: Round) -> List<Time> {
  claim result.size == round.stops.size

  // A stop that doesn't wait is long enough as the log stands. One that does is long enough once
  // the stop that it names has been flushed, and its longer time is without that.
  claim if book.flushes_on(round.day) returns logged {
    every at, stop in round.stops {
      is_timed(result[at], book.network, stop, logged, round.stops[..at])
    }
  }

  flushes = book.flushes_on(round.day)
  List.filled_by(
    round.stops.size,
    at => time_of(book.network, round.stops[at], flushes, round.stops[..at]),
  )
}

spec fn is_timed(
  time: Time,
  pipework: Network,
  stop: Status,
  flushes: [Flush],
  above: [Status],
) -> Bool {
  pipe = pipework.pipes.get(stop.outlet.id) else return false
  path = pipe.upstream
  cleared = path[..most_shared(stop.outlet.id, path, flushes)]
  wait = time.wait else return is_enough(time.seconds, pipework, stop, cleared)
  time.seconds < wait.seconds
    and is_enough(wait.seconds, pipework, stop, cleared)
    and 0 <= wait.stop < above.size
    and pipework.pipes.get(above[wait.stop].outlet.id) is some(other)
    and is_enough(time.seconds, pipework, stop, path[..shared(path, other.upstream)])
}

spec fn is_enough(seconds: Int, pipework: Network, stop: Status, cleared: [Id]) -> Bool {
  (every id in cleared { pipework.pipes.has(id) })
    and stop.outlet.fitting.flow.units * 100 * seconds
      >= (stop.outlet.volume - cleared.sum(id => pipework.pipes[id].capacity())) * 60
}

fn time_of(pipework: Network, stop: Status, flushes: [Flush], above: [Status]) -> Time {
  claim is_timed(result, pipework, stop, flushes, above)

  path = pipework.pipes[stop.outlet.id].upstream
  alone = seconds_after(pipework, stop, path[..most_shared(stop.outlet.id, path, flushes)])
  var seconds = alone, wait: Wait? = none
  if closest(pipework, path, above) is some(at) {
    other = pipework.pipes[above[at].outlet.id]
    sooner = seconds_after(pipework, stop, path[..shared(path, other.upstream)])
    if sooner < alone {
      seconds = sooner
      wait = Wait { stop: at, seconds: alone }
    }
  }

  Time { seconds, volume: measures.volume_drawn(stop.outlet.fitting.flow, seconds), wait }
}

fn seconds_after(pipework: Network, stop: Status, cleared: [Id]) -> Int {
  claim is_enough(result, pipework, stop, cleared)

  measures.planned_seconds(
    stop.outlet.volume - pipework.volume_of(cleared),
    stop.outlet.fitting.flow,
  )
}

// The place of the first of the stops that share most with this path.
fn closest(pipework: Network, path: [Id], stops: [Status]) -> Int? {
  counts = stops.map(stop => shared(path, pipework.pipes[stop.outlet.id].upstream))
  counts.find(try counts.max())
}
