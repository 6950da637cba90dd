// The first screen: how the building stands, its map, and the next round.
import ../calendar
import ../inspector
import ../rules/round
import ../rules/status
import ../store
import ./access { BlockedList }
import ./pipe_map { Legend, PipeMap }
import ./round_list { RoundList }

pub view Overview() {
  <title>"Quiet Taps"</title>
  if store.book.network.pipes.is_empty() {
    <div class="empty">
      <h1>{store.book.building}</h1>
      <p>"Describe the pipework, and the first round will be planned here."</p>
      <a class="button primary" href="?screen=pipework">"Describe the pipework"</a>
    </div>
  } else {
    <Building/>
  }
}

view Building() {
  live outlets = status.all(store.book, calendar.today)
  live overdue = status.overdue(store.book, calendar.today)
  live next = round.plan(store.book, calendar.today)

  <div class="overview">
    <header class="screen-title">
      <h1>{store.book.building}</h1>
      <p class="headline">
        if @overdue.is_empty() {
          "No outlet is overdue."
        } else {
          <strong>
            "{@overdue.size} of {@outlets.size.with_noun("outlet", "outlets")} overdue"
          </strong>
          ": {@overdue.map(outlet => outlet.name).join(", ")}"
        }
      </p>
    </header>
    <section class="card map-card" aria-label="Age of the water">
      <PipeMap book={store.book} day={calendar.today} on.pick={inspector.open(value)}/>
      <Legend interval={store.book.interval}/>
    </section>
    <div class="side-column">
      <RoundList next={@next} outlets={@outlets}/>
      if not @next.blocked.is_empty() { <BlockedList outlets={@next.blocked}/> }
    </div>
  </div>
}
