import ./samples { fare, march }

test "the fare for the nearest date is used, and the cheaper in a tie" {
  fares = [fare("Leeds", "London", 70, 3), fare("Leeds", "London", 60, 7)]
  expect nearest_fare(fares, "Leeds", "London", march(4)) == 70
  expect nearest_fare(fares, "Leeds", "London", march(5)) == 60
  expect nearest_fare(fares, "Leeds", "London", march(30)) == 60
}

test "staying in one city is free" { expect nearest_fare([], "Leeds", "Leeds", march(1)) == 0 }

test "a fare isn't guessed, even from the way out" {
  expect nearest_fare(
    [fare("London", "Leeds", 70, 1)],
    "Leeds",
    "London",
    march(1),
  ) fails :no_direct_fare("Leeds", "London", _)
}
