// One path from the supply, laid out in a line, with each pipe as wide as its share of the water.
import ../calendar
import ../inspector
import ../rules/network { Id, Pipe }
import ../rules/water
import ../store
import ../words
import ./pipe_map { Water }

// A run that's being entered or timed is shown flowing in from the end of the `cleared` pipes, to
// `reached` milliliters from the supply.
pub view PathStrip(end: Pipe, cleared: List<Id> = [], reached: Int = 0) {
  <ol class="path" class.flowing={inspector.is_timing} aria-label="Path from the supply">
    for id in end.path() {
      pipe = store.book.network.pipes.get(id) else continue
      <Step pipe={pipe} is_cleared={cleared.has(id)} reached={reached}/>
    }
  </ol>
}

view Step(pipe: Pipe, is_cleared: Bool, reached: Int) {
  live stretches = water.stretches(store.book, pipe, calendar.today)
  live start = store.book.network.volume_before(pipe)
  live percent = (reached - @start).clamp(0, pipe.capacity()) * 100 / pipe.capacity()

  <li class.cleared={is_cleared} style.flex-grow={pipe.capacity()}>
    <span class="tube">
      <Water
        stretches={@stretches}
        bore={pipe.details.bore}
        day={calendar.today}
        interval={store.interval}
      />
      <span class="inflow" data-percent={@percent} style.width="{@percent}%"></span>
    </span>
    <b>{pipe.details.name}</b>
    <small>{words.liters(pipe.capacity())}</small>
  </li>
}
