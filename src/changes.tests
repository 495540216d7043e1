import ./samples { at_rate, personal_stop, visit }

test "a trip that went to plan has no changes" {
  stops = [visit("a", "Leeds", 1, 2), visit("b", "York", 2, 3)]
  expect changes_between(stops, stops) == []
}

test "a room rate doesn't make a visit count as moved" {
  stop = visit("a", "Leeds", 1, 2)
  expect changes_between([at_rate(90, stop)], [stop]) == []
}

test "visits are matched by id" {
  planned = visit("a", "Leeds", 1, 2)
  made = each(visit("a", "Leeds", 1, 3), visit("a", "York", 1, 2))
  dropped = visit("b", "York", 2, 3)
  added = visit("c", "York", 3, 4)
  expect changes_between([planned, dropped], [made, added])
    == [:moved(Move { approved: planned, actual: made }), :added(added), :dropped(dropped)]
}

test "a visit that turned personal was dropped" {
  planned = visit("a", "Leeds", 1, 2)
  made = personal_stop("a", "Leeds", 1, 2)
  expect changes_between([planned], [made]) == [:personal(made), :dropped(planned)]
}
