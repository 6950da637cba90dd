// The pipework: a tree of pipes that starts at the supply. A pipe either branches or ends in an
// outlet, and an outlet goes by the id of its pipe.
import json { Json }
import time
import ./measures { Bore, Figures, Flow, Meters }
import ./rejoin { rejoin }

pub type Id = Int
pub type Day = time.DayNumber
pub type Name = Text where not it.is_blank(), "Give it a name."

pub table Fixture | label: Str          | usual_flow: Flow {
  basin           | "Basin tap"         | 5.0
  sink            | "Sink tap"          | 8.0
  shower          | "Shower"            | 9.0
  fountain        | "Drinking fountain" | 2.0
  toilet          | "Toilet"            | 6.0
  hose            | "Hose tap"          | 15.0
}

// What's at the end of an outlet's pipe. An outlet that has never been flushed is due on the day
// that it was added.
pub data Fitting { fixture: Fixture, flow: Flow, added: Day }

// What a person says about a pipe.
pub data Details { name: Name, length: Meters, bore: Bore, fitting: Fitting? = none }

// Logs have always saved a fitting as "outlet".
pub Details is Json { fitting as "outlet" }
pub SavedOutlet is Json { fitting as "outlet" }

// `upstream` lists the pipes that water passes through to get here, from the supply on.
pub data Pipe { key id: Id, upstream: List<Id>, details: Details }

pub fn Pipe.parent(self) -> Id? { @upstream.last() }

pub fn Pipe.path(self) -> List<Id> { @upstream + [@id] }

// Whether water that leaves the end of this pipe has passed through `other`.
pub fn Pipe.draws_through(self, other: Id) -> Bool { other == @id or @upstream.has(other) }

pub fn Pipe.capacity(self) -> Int {
  // It's this pipe's own cylinder, rounded up.
  spec size = @details.bore * @details.bore * @details.length.units
  claim result * 40 * 100_000_000 >= 314_159_266 * size
  claim result > 0 and (result - 1) * 40 * 1_000_000 < 3_141_593 * size

  measures.capacity(@details.length, @details.bore)
}

// Where a pipe starts and ends, in milliliters from the supply.
pub data Span { from: Int, to: Int } where 0 <= from < to

// The pipes between the supply and an outlet, with the outlet's own.
pub type Route = Map<Id, Span>

// An outlet as its runs are judged, which is as it's described today, or as it was when it was
// removed. `volume` is the milliliters between it and the supply. One that was removed before there
// was any credit has no `upstream`.
pub data Outlet {
  key id: Id,
  name: Text,
  fitting: Fitting,
  volume: Int,
  upstream: List<Id> = [],
  removal: Removal? = none,
}

// How things stood when an outlet was removed. `last_turn` is that of the last run that had been
// logged anywhere, and is none if that was before there was any credit.
pub data Removal { day: Day, last_turn: Size?, sizes: PathSizes }

// The milliliters that each pipe upstream held, or in an older log just the outlet's `volume`.
// They mustn't be a Map. Two Maps are equal whatever their order, which code can still see, so the
// proofs of removal couldn't take one outlet for another that's equal to it.
pub type PathSizes = each_pipe(List<(Id, Size)>) | whole_path_only

// A removal is saved as three fields of its outlet, since each came with a different version.
pub data SavedOutlet {
  id: Id,
  name: Text,
  fitting: Fitting,
  volume: Int,
  upstream: List<Id> = [],
  removed: Day? = none,
  last_turn: Size? = none,
  last_sizes: List<(Id, Size)>? = none,
}

pub Outlet is StandIn {
  fn stand_in(self) -> SavedOutlet {
    plain = SavedOutlet {
      id: @id,
      name: @name,
      fitting: @fitting,
      volume: @volume,
      upstream: @upstream,
    }

    removal = @removal else return plain
    last_sizes = if removal.sizes is :each_pipe(sizes) { some(sizes) } else { none }
    SavedOutlet { ..plain, removed: removal.day, last_turn: removal.last_turn, last_sizes }
  }

  fn from_stand_in(take saved: SavedOutlet) -> Outlet? {
    SavedOutlet { id, name, fitting, volume, upstream, removed, last_turn, last_sizes } = take saved
    sizes: PathSizes = if last_sizes is some(kept) { :each_pipe(kept) } else { :whole_path_only }
    removal = removed.map(day => Removal { day, last_turn, sizes })
    Outlet { id, name, fitting, volume, upstream, removal }
  }
}

pub proof fn outlet_reads_back(outlet: Outlet) {
  claim Outlet.from_stand_in(outlet.stand_in()) == outlet
}

// The last day, up to `today`, on which it had to be flushed.
pub fn Outlet.last_day(self, today: Day) -> Day { min(today, @removal?.day else today) }

// If it has been removed, its flushes give no credit to a run after this turn.
pub fn Outlet.last_turn(self) -> Size? { (try @removal).last_turn }

// A run of this length here, once this many milliliters of the path have been cleared.
pub fn Outlet.figures(self, cleared: Int, seconds: Int) -> Figures {
  Figures { held: @volume, cleared, drawn: measures.volume_drawn(@fitting.flow, seconds) }
}

pub type Refusal =
  | no_such_pipe
  | ends_in_outlet
  | feeds_itself
  | changes_kind
  | too_short
  | run_is_gone
  | run_has_changed
  | was_too_short

pub Refusal is Shown {
  fn text(self) -> LogLine {
    match self {
      :no_such_pipe => "That pipe or outlet has been removed."
      :ends_in_outlet => "Nothing can branch off an outlet."
      :feeds_itself => "A pipe can't be fed from one of its own branches."
      :changes_kind => "A pipe can't become an outlet, or an outlet a pipe."
      :too_short => "That time is no longer enough for a flush, so nothing was logged."
      :run_is_gone => "That run is no longer in the log, so nothing was corrected."
      :run_has_changed =>
        "That run has just been changed, so nothing was corrected. Check it and try again."
      :was_too_short => "This run was too short when logged, so a correction can't make it a flush. If it really ran that long, delete it and log it again."
    }
  }
}

// `order` says which of a pipe's branches comes first.
pub type Network {
  pub readonly pipes: Map<Id, Pipe> = Map(),
  order: List<Id> = [],
  next_id: Id = 1,
}
  claim every id, pipe in @pipes { pipe.id == id and id < @next_id }
  claim every _, pipe in @pipes { is_sound(@pipes, pipe.upstream) }

pub Network is Json

// Each step of a path is a pipe that branches, and is reached by the steps before it. So the path
// leads back to the supply, and has no loop.
pub fn is_sound(pipes: Map<Id, Pipe>, path: [Id]) -> Bool {
  every step, id in path {
    pipes.get(id) is some(feeder)
      and feeder.details.fitting is none
      and feeder.upstream == path[..step]
  }
}

pub fn Network.new() -> Network { Network {} }

// The milliliters that these pipes hold.
pub fn Network.volume_of(self, ids: [Id]) -> Int {
  claim result >= 0

  ids.sum(id => @pipes[id].capacity())
}

// The milliliters that each pipe upstream of this one holds.
pub fn Network.sizes_before(self, end: Pipe) -> List<(Id, Size)> {
  end.upstream.filter_map(id => (id, Size((try @pipes.get(id)).capacity())))
}

// The milliliters between the supply and the start of this pipe.
pub fn Network.volume_before(self, pipe: Pipe) -> Int {
  claim result >= 0

  @volume_of(pipe.upstream)
}

// The milliliters that a run has to draw to bring fresh water to the end of this pipe.
pub fn Network.volume_to_clear(self, pipe: Pipe) -> Int {
  claim result > 0
  claim result == pipe.upstream.sum(id => @pipes[id].capacity()) + pipe.capacity()

  @volume_before(pipe) + pipe.capacity()
}

pub fn Network.span(self, pipe: Pipe) -> Span {
  claim result.from == @volume_before(pipe) and result.to == @volume_to_clear(pipe)

  from = @volume_before(pipe)
  Span { from, to: from + pipe.capacity() }
}

pub fn Network.route(self, end: Pipe) -> Route {
  claim every id: Id { result.has(id) == end.draws_through(id) }
  claim every id, span in result { span == @span(@pipes[id]) }

  Map.of(end.path(), id => (id, @span(@pipes[id])))
}

// It's none for a pipe that doesn't end in an outlet.
pub fn Network.outlet(self, pipe: Pipe) -> Outlet? {
  claim (result is none) == (pipe.details.fitting is none)
  claim if result is some(outlet) {
    (outlet.id == pipe.id
        and outlet.name == pipe.details.name
        and pipe.details.fitting == outlet.fitting)
      and outlet.volume == @volume_to_clear(pipe)
      and outlet.upstream == pipe.upstream
      and outlet.removal is none
  }

  fitting = try pipe.details.fitting
  Outlet {
    id: pipe.id,
    name: pipe.details.name,
    fitting,
    volume: @volume_to_clear(pipe),
    upstream: pipe.upstream,
  }
}

// A run of this length at an outlet, once these pipes have been cleared.
pub fn Network.figures(self, outlet: Outlet, cleared: [Id], seconds: Int) -> Figures {
  outlet.figures(@volume_of(cleared), seconds)
}

// Every outlet, in walking order.
pub fn Network.outlets(self) -> List<Outlet> {
  claim result.all_distinct(outlet => outlet.id)
  claim every outlet in result {
    @pipes.get(outlet.id) is some(pipe) and @outlet(pipe) == outlet
  }

  claim every _, pipe in @pipes {
    if @outlet(pipe) returns some(outlet) { result.has(outlet) }
  }

  @in_order().filter_map(pipe => @outlet(pipe))
}

pub fn Network.upcoming_id(self) -> Id { @next_id }

// Whether an id belongs to no pipe, and will never be given to one.
pub fn Network.is_spent(self, id: Id) -> Bool { id < @next_id and not @pipes.has(id) }

// The other claims go by `draws_through` and by these volumes. This ties them to what a person
// described, which is just the pipe that each one is fed from.
pub proof fn paths_follow_feeders(network: Network, id: Id, other: Id) {
  require network.pipes.has(id)

  spec pipe = network.pipes[id]
  claim if pipe.parent() is some(parent) {
    network.pipes.get(parent) is some(feeder)
      and feeder.details.fitting is none
      and feeder.upstream.size < pipe.upstream.size
      and pipe.draws_through(other) == (other == id or feeder.draws_through(other))
      and if network.volume_before(pipe) returns before {
        if network.volume_to_clear(feeder) returns fed { before == fed }
      }
  } else {
    pipe.draws_through(other) == (other == id) and network.volume_before(pipe) == 0
  }
}

// A path's volume depends on its own pipes alone.
pub proof fn same_path_same_volume(now: Network, before: Network, path: [Id]) {
  require every id in path {
    now.pipes.has(id) and before.pipes.get(id) == now.pipes.get(id)
  }

  claim path.sum(id => now.pipes[id].capacity()) == path.sum(id => before.pipes[id].capacity())

  if path.size > 0 { same_path_same_volume(now, before, path[..path.size - 1]) }
}

// The pipe in which a run's fresh water ends, or none if it gets all the way to the end of `end`.
pub fn Network.stops_in(self, end: Pipe, drawn: Int) -> Pipe? {
  // The form never says "Long enough" of a run that won't count.
  claim if @pipes.get(end.id) == end and result is none { drawn >= @volume_to_clear(end) }

  end.path().map(id => @pipes[id]).first_where(pipe => drawn < @volume_to_clear(pipe))
}

// Every pipe, with each one followed by all that it feeds. That's the order in which they're drawn,
// and in which a round is walked.
pub fn Network.in_order(self) -> List<Pipe> {
  claim is_permutation(result, @pipes.values())
  claim result.all_distinct(pipe => pipe.id)

  places = Map.of_pairs(List.filled_by(@order.size, i => (@order[i], Int(i))))
  keyed = @pipes.values().map(pipe => (pipe.path().map(id => (places.get(id) else 0, id)), pipe))
  keyed.sorted_by(entry => entry.0).map(entry => entry.1)
}

// A dead leg leads to no outlet, so no run can ever refresh it.
pub fn Network.is_dead_leg(self, id: Id) -> Bool {
  not @pipes.any((_, pipe) => pipe.details.fitting is not none and pipe.draws_through(id))
}

// The `upstream` of a pipe that's joined on to `parent`.
fn Network.path_through(self, parent: Id?) -> List<Id> {
  id = parent else return []
  pipe = @pipes.get(id) else fail Refusal.no_such_pipe
  if pipe.details.fitting is not none { fail Refusal.ends_in_outlet }
  pipe.path()
}

pub fn Network.add(edit self, parent: Id?, details: Details) -> Id {
  claim if succeeds {
    @pipes[result].parent() == parent and @pipes[result].details == details
  }

  claim every id, pipe in old @pipes { @pipes.get(id) == pipe }

  id = @next_id
  upstream = @path_through(parent)
  @pipes[id] = Pipe { id, upstream, details }
  @order.push(id)
  @next_id += 1
  id
}

// An outlet keeps the day on which it was added, whatever `details` says. A later day would clear
// the standing and the lapse of one that has never been flushed.
pub fn Network.describe(edit self, id: Id, details: Details) {
  claim succeeds
    == ((old @pipes).get(id) is some(was)
      and (was.details.fitting is none) == (details.fitting is none))
  claim if fails { identical(self, old self) }
  claim every other: Id { other == id or @pipes.get(other) == (old @pipes).get(other) }
  claim if succeeds {
    @pipes[id].upstream == (old @pipes)[id].upstream
      and @pipes[id].details == Details { ..details, fitting: @pipes[id].details.fitting }
      and @pipes[id].details.fitting?.fixture == details.fitting?.fixture
      and @pipes[id].details.fitting?.flow == details.fitting?.flow
      and @pipes[id].details.fitting?.added == (old @pipes)[id].details.fitting?.added
  }

  pipe = @pipes.get(id) else fail Refusal.no_such_pipe
  if details.fitting is not none and @pipes.any((_, other) => other.upstream.has(id)) {
    fail Refusal.ends_in_outlet
  }

  if (details.fitting is none) != (pipe.details.fitting is none) { fail Refusal.changes_kind }
  var saved = copy details
  if pipe.details.fitting is some(before) and edit saved.fitting is some(fitting) {
    fitting.added = before.added
  }

  @pipes[id].details = saved
}

// Joins a pipe, with everything that it feeds, on to `parent`. It goes just ahead of the branch
// `before`, or else last.
pub fn Network.move(edit self, id: Id, parent: Id?, before: Id?) {
  claim if succeeds { @pipes[id].parent() == parent }
  claim every other, pipe in old @pipes { @pipes.get(other)?.details == pipe.details }
  claim every other, pipe in @pipes {
    (old @pipes).get(other) is some(was) and (other == id or pipe.parent() == was.parent())
  }

  if not @pipes.has(id) { fail Refusal.no_such_pipe }
  upstream = @path_through(parent)
  if upstream.has(id) { fail Refusal.feeds_itself }
  @pipes = rejoin(@pipes, id, upstream)
  @order.retain(other => other != id)
  @order.insert(@order.find_where(other => other == before) else @order.size, id)
}

// Removes a pipe with everything that it feeds.
pub fn Network.remove(edit self, id: Id) {
  claim every other, pipe in old @pipes {
    if pipe.draws_through(id) { not @pipes.has(other) } else { @pipes.get(other) == pipe }
  }

  claim every other, pipe in @pipes { (old @pipes).get(other) == pipe }

  // A pipe that stays keeps all of its feeders.
  prove every _, pipe in @pipes {
    pipe.draws_through(id) or every step in pipe.upstream { not @pipes[step].draws_through(id) }
  }

  @pipes.retain((_, pipe) => not pipe.draws_through(id))
  @order.retain(other => @pipes.has(other))
}
