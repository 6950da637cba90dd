// The pipework as a tree that grows from left to right, with its water colored by age. It's nested
// lists, which pipe_map.css draws as pipes, so it has no coordinates to work out.
import icons { Icon }
import ../calendar
import ../rules/logbook { Logbook }
import ../rules/network { Day, Id, Pipe }
import ../rules/status
import ../rules/water { Age, Stretch }
import ../words
import ./parts { FixtureIcon, Standing }

// The pipe whose path from the supply is picked out, while the rest of the map fades.
var traced: Id? = none

pub fn trace_path(id: Id?) { @traced = id }

pub view PipeMap(book: Logbook, day: Day, on.pick: Id) {
  live pipes = book.network.in_order()
  live columns = @pipes.map(pipe => pipe.upstream.size + 1).max() else 1

  // A row that's removed from under the pointer never hears it leave.
  task clear_trace {
    restart on book

    @traced = none
  }

  <div class="map-frame">
    <div class="map" style.--columns={@columns}>
      <div class="supply"><Icon name={icons.droplets}/><small>"Supply"</small></div>
      <ul class="branches" aria-label="Pipes from the supply" data-age="fresh">
        for pipe in @pipes if pipe.parent() is none {
          <Branch book={book} pipes={@pipes} pipe={pipe} day={day} on.pick={on.pick(value)}/>
        }
      </ul>
    </div>
  </div>
}

view Branch(book: Logbook, pipes: [Pipe], pipe: Pipe, day: Day, on.pick: Id) {
  live stretches = water.stretches(book, pipe, day)
  live oldest = @stretches.last()?.refreshed else none
  live interval = book.schedule.on(calendar.today)
  live age = water.age_of(@oldest, day, @interval)
  live branches = pipes.filter(other => other.parent() == pipe.id)
  live is_faded = @traced is some(id)
    and book.network.pipes.get(id) is some(end)
    and not end.draws_through(pipe.id)

  <li class="branch" class.faded={@is_faded}>
    <button
      class="plain section"
      class.last={@branches.is_empty()}
      data-pipe={pipe.id}
      data-age={@age.name}
      on.click={on.pick(pipe.id)}
      on.pointerenter={trace_path(pipe.id)}
      on.pointerleave={trace_path(none)}
    >
      <span class="run">
        if not @branches.is_empty() { <span class="pipe-name">{pipe.details.name}</span> }
        <Water stretches={@stretches} bore={pipe.details.bore} day={day} interval={@interval}/>
        <span class="water-age">{words.water_age(@oldest, day)}</span>
      </span>
      if @branches.is_empty() { <Ending book={book} pipe={pipe} day={day}/> }
    </button>
    if not @branches.is_empty() {
      <ul class="branches" data-age={@age.name}>
        for branch in @branches {
          <Branch book={book} pipes={pipes} pipe={branch} day={day} on.pick={on.pick(value)}/>
        }
      </ul>
    }
  </li>
}

// One pipe's water. Each stretch is as wide as its share of the pipe.
pub view Water(stretches: [Stretch], bore: Int, day: Day, interval: Int) {
  <span class="water" style.height="{(4 + bore / 3).clamp(6, 20)}px">
    for stretch in stretches key stretch.from {
      <span
        data-age={water.age_of(stretch.refreshed, day, interval).name}
        style.flex-grow={stretch.to - stretch.from}
      ></span>
    }
  </span>
}

view Ending(book: Logbook, pipe: Pipe, day: Day) {
  found = if day < calendar.today {
    status.back_on(book, pipe, day)
  } else {
    status.of(book, pipe, day)
  }

  <span class="ending">
    if found is some(status) {
      <span class="fitting">
        if status.mark is none {
          <FixtureIcon fixture={status.outlet.fitting.fixture}/>
        } else {
          <Icon name={icons.lock}/>
        }
      </span>
      <span class="caption">
        <b>{status.outlet.name}</b><Standing status={status} today={day}/>
      </span>
    } else {
      <span class="cap"></span>
      <span class="caption">
        <b>{pipe.details.name}</b><span class="standing">"Dead leg"</span>
      </span>
    }
  </span>
}

// The days that each color stands for. A short interval has no days for some of them.
pub view Legend(interval: Int) {
  <ul class="legend" aria-label="Days that the water has stood">
    for age in Age.all {
      label = age_range(age, interval) else continue
      <li><span class="swatch" data-age={age.name}></span>{label}</li>
    }
  </ul>
}

fn age_range(age: Age, interval: Int) -> Text? {
  if age == :unknown { return "Never refreshed" }
  if age == :very_stale { return "Over {words.days(2 * interval)}" }
  ages = List
    .filled_by(2 * interval + 1, days => Int(days))
    .filter(days => water.age_of(0, days, interval) == age)
  (least, most) = (try ages.first(), try ages.last())
  if least == most { words.days(most) } else { "{least}–{words.days(most)}" }
}
