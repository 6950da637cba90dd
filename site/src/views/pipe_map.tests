import test_tabs { BoundingBox, BrowserTab, css }
import ../helpers { awkward_names, colors, flushed, open_with, today }
import ../rules/fixtures { basin, main_pipe, shower, sink, stub, wing }
import ../rules/logbook { Logbook }
import ../rules/tower

with test_tabs

test "each pipe shows the age of its own water" {
  tab = open_with(flushed([9, 6, 1]))
  expect [main_pipe, wing, shower, basin, sink, stub].map(id => colors(tab, id))
    == [["fresh"], ["nearly_stale"], ["stale"], ["nearly_stale"], ["fresh"], ["unknown"]]
  expect tab.texts(css(".water-age")) == ["1 day", "6 days", "9 days", "6 days", "1 day", "unknown"]
  expect tab.texts(css(".caption"))
    == ["Shower 2 days overdue", "Basin Due tomorrow", "Sink Due Sun, Mar 7", "Stub Dead leg"]
}

test "a short run colors just the part of a pipe that it reached" {
  var book = flushed([15, 15, 15])
  book.log_run(shower, today, 40, "")
  tab = open_with(book)
  expect colors(tab, wing) == ["fresh", "very_stale"]
  expect tab.texts(css("[data-pipe='{wing}'] .water-age")) == ["15 days"]
  widths = tab.bounding_boxes(css("[data-pipe='{wing}'] .water > span")).map(box => box.width)
  expect (widths[0] / (widths[0] + widths[1]) - 858.0 / 3142.0).abs() < 0.01
}

test "pointing at an outlet fades every pipe that's off its path" {
  tab = open_with(flushed([1, 1, 1]))
  tab.hover(css("[data-pipe='{basin}']"))
  expect tab.texts(css(".faded b")) == ["Shower", "Sink", "Stub"]
  tab.hover(css("h1"))
  expect tab.count(css(".faded")) == 0
}

test "the colors follow the interval" {
  var book = flushed([7, 4, 3])
  book.set_building("Annex", 3, today)
  tab = open_with(book)
  expect [shower, basin, sink].map(id => colors(tab, id))
    == [["very_stale"], ["stale"], ["nearly_stale"]]
  expect [shower, basin, sink].map(
    id => tab.attribute(css("[data-pipe='{id}']"), "data-age") else ""
  ) == ["very_stale", "stale", "nearly_stale"]
}

test "the legend follows the interval" {
  expect open_with(flushed([1, 1, 1])).texts(css(".legend li"))
    == ["0–2 days", "3–4 days", "5–7 days", "8–14 days", "Over 14 days", "Never refreshed"]
  var daily = flushed([1, 1, 1])
  daily.set_building("Annex", 1, today)
  expect open_with(daily).texts(css(".legend li"))
    == ["0 days", "1 day", "2 days", "Over 2 days", "Never refreshed"]
}

// Each name and date is whole and inside the window, with no scrolling sideways.
fn expect_captions_in_sight(tab: BrowserTab, width: Int) {
  for part in ["html", ".map-frame", ".caption", ".caption > *"] {
    expect not tab.overflows_horizontally(css(part))
  }

  expect tab.bounding_boxes(css(".caption > *"))
    .all(box => box.x >= 0.0 and box.x + box.width <= F64(width))
}

test "a tower's map has every outlet's whole name and date in sight" {
  set_time_limit(3m)
  floors = each(9, 20)
  tab = open_with(tower.of(floors, [today - 12]), address: "/?screen={each("round", "pipework")}")
  for width in [1920, 1366, 390] {
    tab.resize(width, 900)
    expect tab.texts(css(".caption"))
      == List.filled_by(6 * floors, i => "{tower.basin_name(i / 6 + 1, i % 6 + 1)} 5 days overdue")
    expect_captions_in_sight(tab, width)
  }
}

// A row of pipes this long, with outlets of every kind of name at both of its ends, and a dead leg.
fn chain_of(depth: Int) -> Logbook {
  var book = Logbook("Chain"), end: Int? = none
  for n in 1..=depth {
    end = book.add_pipe(end, fixtures.pipe("Length of pipe {n}", 1.0))
    if n > 1 and n < depth { continue }
    for name in awkward_names {
      _ = book.add_pipe(end, fixtures.outlet("{name} {n}", 1.0, :hose, 9.0, added: today - 400))
    }
  }

  _ = book.add_pipe(end, fixtures.pipe("Old {awkward_names[1]}", 1.0))
  book
}

test "whatever its depth, its names and the window, the map fits and nothing on it overlaps" {
  set_time_limit(5m)
  book = chain_of(each(1, 4, 12, 30, 80))
  tab = open_with(book, address: "/?screen={each("round", "pipework")}")
  for width in [390, 600, 700, 900, 1100, 1366, 1920] {
    tab.resize(width, 900)
    expect_captions_in_sight(tab, width)

    // Each caption stays in its own row, and each pipe has some length of its own.
    rows = tab.bounding_boxes(css(".section.last"))
    for i, box in tab.bounding_boxes(css(".caption")) {
      expect rows[i].y <= box.y and box.y + box.height <= rows[i].y + rows[i].height
    }

    parts = tab.bounding_boxes(css(".map :is(.supply, .water, .fitting, .cap, .caption)"))
    expect tab.count(css(".water")) == book.network.pipes.size
    for i, box in parts {
      inner = BoundingBox { ..box, x: box.x + 0.1, width: box.width - 0.2 }
      expect box.width >= 1.0 and not parts[..i].any(other => other.overlaps(inner))
    }
  }
}
