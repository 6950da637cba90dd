// The first screen: how the building stands, its map, and the next round.
import ../calendar
import ../inspector
import ../rules/round
import ../rules/status
import ../store
import ../words
import ./access { MarkedList }
import ./pipe_map { Legend, PipeMap }
import ./round_list { RoundList }

pub view Overview() {
  <title>"Quiet Taps"</title>
  if store.book.network.pipes.is_empty() {
    <div class="empty">
      <h1>{store.book.building}</h1>
      <p>"Describe the pipework, and the first round will be planned here."</p>
      <a class="button primary" href="?screen=pipework">"Describe the pipework"</a>
    </div>
  } else {
    <Building/>
  }
}

view Building() {
  live statuses = status.all(store.book, calendar.today)
  live overdue = status.overdue(store.book, calendar.today)
  live next = round.plan(store.book, calendar.today)

  <div class="overview">
    <header class="screen-title">
      <h1>{store.book.building}</h1>
      <p class="headline">
        if @overdue.is_empty() {
          "No outlet is overdue."
        } else {
          <strong>
            "{@overdue.size} of {@statuses.size.with_noun("outlet", "outlets")} overdue"
          </strong>
          ": {words.names(@overdue)}"
        }
      </p>
    </header>
    <MapCard/>
    <div class="side-column">
      <RoundList next={@next} statuses={@statuses}/>
      if not @next.marked.is_empty() { <MarkedList statuses={@next.marked}/> }
    </div>
  </div>
}

// The slider replays the last four weeks, and looks two ahead.
view MapCard() {
  var offset = 0

  live day = calendar.today + @offset

  // Whoever has just logged a run wants to see what it did.
  task return_to_today {
    restart on store.book

    @offset = 0
  }

  <section class="card map-card" aria-label="Age of the water">
    <div class="map-heading">
      <h2>
        "Water age {words.on_day(@day, calendar.today)}"
        if @offset > 0 { ", if nothing is run" }
      </h2>
      <button class="ghost small" class.unneeded={@offset == 0} on.click={@offset = 0}>
        "Back to today"
      </button>
      <label>
        <small>"4 weeks ago"</small>
        <input type="range" aria-label="Days from today" min="-28" max="14" value={edit @offset}/>
        <small>"In 2 weeks"</small>
      </label>
    </div>
    <Legend interval={store.interval}/>
    <PipeMap book={store.book} day={@day} on.pick={inspector.open(value)}/>
  </section>
}
