// How much a pipe holds, how much a run draws, and how long an outlet has to run. Every rounding
// errs toward calling water stale: capacities and times round up, and volumes drawn round down.

pub type Tenths = Decimal(1)
pub type Meters = Tenths where 0.1 <= it <= 500, "Give a length from 0.1 to 500 m."
pub type Bore = Int where 4 <= it <= 200, "Give a whole number from 4 to 200 mm."
pub type Flow = Tenths where 0.5 <= it <= 200, "Give a flow from 0.5 to 200 L/min."
pub type Seconds = Int where 1 <= it <= 86_400

// Pipework is only described roughly, so a planned run is this much longer than the bare minimum.
pub const margin_percent = 20

// Planned times are multiples of this many seconds, which are easy to read off a watch.
const time_step = 15

// The milliliters that a pipe holds.
pub fn capacity(length: Meters, bore: Bore) -> Int {
  // It's never less than the cylinder's volume, and is within 1 mL and a millionth of it.
  claim result * 40 * 100_000_000 >= 314_159_266 * bore * bore * length.units
  claim (result - 1) * 40 * 1_000_000 < 3_141_593 * bore * bore * length.units
  claim result > 0

  // 355/113 is a hair more than pi.
  (355 * bore * bore * length.units).ceil_div(113 * 40)
}

// The milliliters that an outlet gives in this time.
pub fn volume_drawn(flow: Flow, seconds: Int) -> Int {
  require seconds >= 0
  claim result * 60 <= flow.units * 100 * seconds < (result + 1) * 60

  flow.units * 100 * seconds / 60
}

// A run beside its path, in milliliters. `held` is all that the path holds, and `cleared` is the
// part of it that earlier flushes have cleared.
pub data Figures { held: Int, cleared: Int, drawn: Int }

// What's left for the run to draw.
pub fn Figures.needed(self) -> Int { @held - @cleared }

// How far from the supply its fresh water gets.
pub fn Figures.reached(self) -> Int { @cleared + @drawn }

// Whether it gets all the way to the outlet.
pub fn Figures.is_enough(self) -> Bool {
  claim result == (@drawn >= @held - @cleared)

  @reached() >= @held
}

// The shortest run that draws this many milliliters.
pub fn least_seconds(volume: Int, flow: Flow) -> Int {
  require volume > 0
  claim result > 0
  claim volume_drawn(flow, result) >= volume > volume_drawn(flow, result - 1)

  (volume * 60).ceil_div(flow.units * 100)
}

// The time that a round asks for.
pub fn planned_seconds(volume: Int, flow: Flow) -> Int {
  require volume > 0
  spec with_margin = least_seconds(volume, flow) * (100 + margin_percent)
  claim with_margin <= result * 100 < with_margin + time_step * 100
  claim result > 0 and volume_drawn(flow, result) >= volume

  (least_seconds(volume, flow) * (100 + margin_percent)).ceil_div(100 * time_step) * time_step
}

test "a pipe's capacity is its cylinder's volume, rounded up" {
  expect capacity(10.0, 20) == 3142
  expect capacity(0.1, 4) == 2
  expect capacity(500.0, 200) == 15_707_965
}

test "a volume drawn is rounded down" {
  expect volume_drawn(6.0, 90) == 9000
  expect volume_drawn(0.5, 1) == 8
}

test "a planned run has a fifth added, and is rounded up to a quarter of a minute" {
  expect least_seconds(10_000, 6.0) == 100 and planned_seconds(10_000, 6.0) == 120
  expect least_seconds(10_001, 6.0) == 101 and planned_seconds(10_001, 6.0) == 135
  expect planned_seconds(1, 200.0) == 15
}
