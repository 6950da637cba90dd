fn weekly_until(settings: [(Day, Interval)]) -> Schedule {
  var schedule = Schedule { original: 7 }
  for (day, interval) in settings { schedule.set(interval, day) }
  schedule
}

test "a shorter interval brings a due date forward, as far as the day on which it's set" {
  expect [11, 13, 15, 17, 18].map(day => weekly_until([(day, 3)]).due(10, 30))
    == [13, 13, 15, 17, 17]
}

test "a longer interval never puts a due date back, even to where it first was" {
  expect weekly_until([(11, 30)]).due(10, 30) == 17
  expect weekly_until([(11, 3), (12, 7)]).due(10, 30) == 13
}

test "a flush earns the last interval that's set on its day" {
  expect weekly_until([(10, 3), (10, 30)]).due(10, 10) == 40
}

test "a due date that's seen from an earlier day knows nothing of later settings" {
  expect [14, 15].map(day => weekly_until([(15, 3)]).due(10, day)) == [17, 15]
}

test "a setting that changes nothing isn't kept, and nor is one that a wrong clock dated ahead" {
  expect weekly_until([(5, 7), (10, 3), (10, 7)]).changes.is_empty()
  expect weekly_until([(900, 30), (10, 3)]).changes == [Change { day: 10, interval: 3 }]
}

test "a period has just the intervals of its own days" {
  schedule = weekly_until([(5, 3), (10, 30), (20, 7), (21, 1)])
  expect schedule.terms(5, 20).map(it => (it.first, it.last, Int(it.interval)))
    == [(5, 9, 3), (10, 19, 30), (20, 20, 7)]
  expect schedule.terms(0, 4) == [Term { first: 0, last: 4, interval: 7 }]
}
