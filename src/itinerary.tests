import ./samples { march, personal_stop, visit }

test "a stop covers its last day, but not that night" {
  stop = visit("a", "Leeds", 2, 4)
  expect [1, 2, 3, 4, 5].filter(day => stop.covers_day(march(day))) == [2, 3, 4]
  expect [1, 2, 3, 4, 5].filter(day => stop.covers_night(march(day))) == [2, 3]
}

test "stops may share a day, or leave a gap" {
  check_stops([])
  check_stops([visit("a", "Leeds", 1, 2), visit("b", "York", 2, 2), visit("c", "Hull", 4, 5)])
}

test "stops that share a night, or are out of order, are refused" {
  expect check_stops([
    visit("a", "Leeds", 1, 3),
    personal_stop("b", "York", 2, 4),
  ]) fails :stops_overlap("a", "b")
  expect check_stops([visit("a", "Leeds", 5, 6), visit("b", "York", 1, 2)]) fails :stops_overlap(
    "a",
    "b",
  )
  expect check_stops([visit("a", "Leeds", 3, 2)]) fails :leaves_before_arriving("a")
}

test "an id names one place on the way" {
  expect check_stops([visit("a", "Leeds", 1, 2), visit("a", "York", 2, 3)]) fails :repeated_stop(
    "a"
  )
  expect check_stops([visit("home", "Leeds", 1, 2)]) fails :reserved_stop_id
}
