// How long each stop of a round has to run, now that others have cleared part of its path, or will.
import ./logbook { Flush, Logbook, most_shared, shared }
import ./measures
import ./network { Id, Network }
import ./round { Round }
import ./status { Status }

// `stop` is the place in the round of the one that's waited for, and `seconds` is how long it takes
// if none of the stops above is run.
pub data Wait { stop: Int, seconds: Int }

// `volume` is the milliliters that it draws in that time.
pub data Time { seconds: Int, volume: Int, wait: Wait? }

// One for each stop, in order.
pub fn times(book: Logbook, round: Round) -> List<Time> {
  flushes = book.flushes_on(round.day)
  paths = round.stops.map(stop => book.network.pipes[stop.id].upstream)
  List.filled_by(paths.size, at => {
    stop = round.stops[at]
    time_of(book.network, stop, paths[at], most_shared(stop.id, paths[at], flushes), paths[..at])
  })
}

// The first `cleared` pipes of its path are clear already. `above` has the earlier stops' paths.
fn time_of(pipework: Network, stop: Status, path: [Id], cleared: Size, above: [List<Id>]) -> Time {
  alone = seconds_after(pipework, stop, path[..cleared])
  var seconds = alone, wait: Wait? = none
  if closest(path, above) is some(at) {
    sooner = seconds_after(pipework, stop, path[..shared(path, above[at])])
    if sooner < alone {
      seconds = sooner
      wait = Wait { stop: at, seconds: alone }
    }
  }

  Time { seconds, volume: measures.volume_drawn(stop.outlet.flow, seconds), wait }
}

fn seconds_after(pipework: Network, stop: Status, cleared: [Id]) -> Int {
  measures.planned_seconds(stop.volume - pipework.volume_of(cleared), stop.outlet.flow)
}

// The place of the first of the others that share most with this path.
fn closest(path: [Id], others: [List<Id>]) -> Int? {
  counts = others.map(other => shared(path, other))
  counts.find(try counts.max())
}
