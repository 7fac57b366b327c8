import test_tabs { css, open_tab }

with test_tabs

// Choir 1 is dealt 54435 11364 66654 61311.
test "the stage shows each die, each row's harmony, and who is singing it" {
  tab = open_tab("/")
  pips = List.filled_by(20, seat => tab.count(css("#seat-{seat} .pip")))
  expect pips.map(count => "{count}").join("") == "54435113646665461311"
  expect tab.texts(css(".plaque")) == [
    "Sopranos Two duets two pairs 7",
    "Altos Duet a pair 2",
    "Tenors Trio three alike 10",
    "Basses Trio three alike 10",
  ]

  singing = List.filled_by(20, seat => "{tab.count(css("#seat-{seat} .note"))}")
  expect singing.join("") == "11101110001110001011"
}
