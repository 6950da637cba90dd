import ./fixtures { basin, main_pipe, shower, sink, small_network, stub, wing }

test "the volume to clear an outlet counts its own path and no other branch" {
  network = small_network()
  expect network.pipes[shower].path() == [main_pipe, wing, shower]
  expect network.volume_to_clear(network.pipes[shower]) == 3142 + 3142 + 1571
  expect network.volume_to_clear(network.pipes[sink]) == 3142 + 3142
  expect network.volume_before(network.pipes[main_pipe]) == 0
}

test "nothing branches off an outlet, or off a pipe that isn't there" {
  var network = small_network()
  expect network.add(sink, fixtures.pipe("Spur", 1.0)) fails :ends_in_outlet
  expect network.add(99, fixtures.pipe("Spur", 1.0)) fails :no_such_pipe
  expect network.describe(wing, fixtures.outlet("Wing", 1.0, :hose, 9.0)) fails :ends_in_outlet
  expect network == small_network()
}

test "a pipe becomes a dead leg when its last outlet is removed" {
  var network = small_network()
  expect network.pipes.keys().filter(id => network.is_dead_leg(id)) == [stub]
  network.remove(shower)
  expect not network.is_dead_leg(wing)
  network.remove(basin)
  expect network.is_dead_leg(wing)
}

test "removing a pipe removes what it feeds, and their ids aren't used again" {
  var network = small_network()
  network.remove(wing)
  network.remove(stub)
  expect network.pipes.keys() == [main_pipe, sink]
  expect network.add(none, fixtures.pipe("Second main", 1.0)) == 7
}

test "a pipe is moved with all that it feeds, but never into itself or an outlet" {
  var network = small_network()
  expect network.move(main_pipe, wing, none) fails :feeds_itself
  expect network.move(wing, wing, none) fails :feeds_itself
  expect network.move(wing, sink, none) fails :ends_in_outlet
  network.move(wing, stub, none)
  expect network.pipes[basin].path() == [main_pipe, stub, wing, basin]
  network.move(stub, none, main_pipe)
  expect network.in_order().map(pipe => pipe.id) == [stub, wing, shower, basin, main_pipe, sink]
}

test "saved pipework reads back, unless a path has been broken" {
  text = json.encode(small_network())
  expect json.try_decode<Network>(text) == small_network()
  expect json.try_decode<Network>(text.replace("[1,2]", "[2]")) is none
}
