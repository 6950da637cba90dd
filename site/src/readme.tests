// The example in README.md, step by step.
import test_tabs { BrowserTab, css, open_tab, wait }
import ./helpers { lapse_rows }

with test_tabs

// Returns the figures that the form showed.
fn add(tab: BrowserTab, button: Str, fields: [(Str, Str)]) -> List<Text> {
  tab.click(button)
  for (label, value) in fields { tab.type(label, value) }
  shown = tab.texts(css(".estimate dd"))
  tab.click("Add")
  shown
}

fn add_outlet(tab: BrowserTab, name: Str, kind: Str, meters: Str) -> List<Text> {
  add(tab, "Add outlet", [
    ("Name", name),
    ("Kind", kind),
    ("Flow (L/min)", "6"),
    ("Pipe length (m)", meters),
    ("Inside diameter (mm)", "20"),
  ])
}

test "the example's steps and figures work as shown" {
  set_time_limit(3m)
  tab = open_tab("/")
  tab.click("Start your own")
  tab.type("Building", "Mill Street")
  expect tab.value("Days between flushes") == "7"
  tab.click("Start")
  main = [("Name", "Main"), ("Pipe length (m)", "20"), ("Inside diameter (mm)", "40")]
  expect add(tab, "Add pipe", main) == ["25.1 L", "25.1 L"]
  expect add_outlet(tab, "Kitchen", "Sink tap", "5") == ["1.6 L", "26.7 L", "5 min 30 s"]
  expect add_outlet(tab, "Shower", "Shower", "10") == ["3.1 L", "28.3 L", "5 min 45 s"]

  tab.click("Round")
  expect tab.texts(css(".stop .standing")) == ["Due today", "Due today"]
  tab.click("Ran Kitchen for 5 min 30 s")
  tab.click("Ran Shower for 45 s")
  expect tab.texts(css(".water-age")) == List.filled(3, Text("fresh today"))
  expect tab.is_visible("Next round: Mon, Mar 8")

  tab.click("Record")
  expect tab.is_visible("No interval was missed in this period.") and tab.is_visible("Print")
  tab.hide()
  wait(9 * 24h)
  tab.show()
  expect lapse_rows(tab) == ["Kitchen|Mar 8, 2027|Not yet|2|1|", "Shower|Mar 8, 2027|Not yet|2|1|"]
  tab.set_printing(true)
  expect tab.is_visible("Signature")
}
