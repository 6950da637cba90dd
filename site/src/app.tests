import test_tabs { css, open_tab }

with test_tabs

test "a first visit shows the sample building, with a round to do" {
  tab = open_tab("/")
  expect tab.count(css(".fitting")) == 11
  expect tab.texts(css(".headline"))
    == ["3 of 11 outlets overdue: First aid room, Boardroom pantry, Executive shower"]
  expect tab.count(css(".stop")) == 5
}

test "every screen fits a phone, and so does the whole map" {
  tab = open_tab("/")
  tab.resize(360, 740)
  expect not tab.overflows_horizontally(css(".map-frame"))
  for screen in Screen.all {
    tab.click(screen.label)
    expect not tab.overflows_horizontally(css("html"))
  }
}

test "the round prints as a dated checklist, with the locked outlet on it" {
  tab = open_tab("/")
  expect tab.is_visible(css(".map")) and not tab.is_visible("Mar 1, 2027")
  tab.set_printing(true)
  expect tab.is_visible("Mar 1, 2027") and not tab.is_visible(css(".map"))
  expect tab.texts(css(".stop .time"))
    == ["6 min", "4 min 15 s", "6 min 45 s", "4 min 45 s", "4 min 15 s"]
  expect tab.texts(css(".blocked li b")) == ["First aid room"]
}

test "random use never breaks the page" {
  set_time_limit(3m)
  tab = open_tab("/?screen={each("round", "runs", "pipework", "record")}")
  tab.run_random_steps(40)
}
