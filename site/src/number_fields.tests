// What each form's number fields take. The building is the one in depot.tests.
import test_tabs { BrowserTab, css }
import ./depot { shower }
import ./helpers { open_on, open_pipe, select }

with test_tabs

test "90 in Seconds is refused with what that field takes" {
  tab = open_on(depot.log)
  open_pipe(tab, shower)
  tab.type("Seconds", "90")
  tab.click("Log run")
  expect tab.is_visible("Seconds takes a whole number from 0 to 59.")
  expect tab.is_disabled("Undo last change")
}

table Form     | button: Str | fields: Int {
  run          | "Log run"   | 2
  pipework     | "Save"      | 3
  settings     | "Save"      | 1
  new_building | "Start"     | 1
}

fn open_form(tab: BrowserTab, form: Form) {
  match form {
    :run => open_pipe(tab, shower)
    :pipework => select(tab, shower)
    :settings => tab.click("Settings")
    :new_building => {
      tab.click("Settings")
      tab.click("Start a new building")
      tab.type("Building", "Mill Street")
    }
  }
}

// Each field, with what it says, and the least and most that it takes.
const number_fields: List<(Text, Text, Text, Text)> = [
  ("Minutes", "Minutes takes a whole number from 0 to 1439.", "0", "1439"),
  ("Seconds", "Seconds takes a whole number from 0 to 59.", "0", "59"),
  ("Flow (L/min)", "Flow takes 0.5 to 200 L/min, with at most one decimal place.", "0.5", "200"),
  (
    "Pipe length (m)",
    "Pipe length takes 0.1 to 500 m, with at most one decimal place.",
    "0.1",
    "500",
  ),
  ("Inside diameter (mm)", "Inside diameter takes a whole number from 4 to 200 mm.", "4", "200"),
  ("Days between flushes", "Days between flushes takes a whole number from 1 to 90.", "1", "90"),
]

test "every number field says what it takes, whatever is wrong, and takes what it says" {
  set_time_limit(2m)
  form = each(Form.all)
  tab = open_on(depot.log)
  open_form(tab, form)
  shown = number_fields.filter(field => tab.is_visible(field.0))
  expect shown.size == form.fields and tab.count(css("input[inputmode]")) == form.fields
  for (label, takes, least, most) in shown {
    for wrong in ["-1", "2.55", "x", "{(most.to_int() else 0) + 1}"] {
      tab.type(label, wrong)
      tab.click(form.button)
      expect tab.texts(css(".problem")) == [takes]
    }

    for right in [least, most] {
      tab.type(label, right)
      expect tab.count(css("input:invalid")) == 0 and not tab.is_visible(takes)
    }
  }

  expect tab.is_disabled("Undo last change")
}
