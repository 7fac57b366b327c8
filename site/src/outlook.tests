import test_tabs { css }
import ./page_helpers { average, open_choir, open_choir_one, seat }

with test_tabs

// Tariq's average is just under zero.
test "gains and losses each have their color, and a figure that rounds to zero has neither" {
  tab = open_choir(84)
  tab.click(seat(11))
  expect tab.texts(css(".outlook li")) == ["+7.0", "−5.8", "±0", "±0", "+7.0", "−8.5"]
  expect average(tab) == "±0"
  expect tab.texts(css(".outlook .gain")) == ["+7.0", "+7.0"]
  expect tab.texts(css(".outlook .loss")) == ["−5.8", "−8.5"]
}

test "a roll's figure that's exactly halfway between two tenths keeps its rounding" {
  (yawner, roll, shown) = each((10, 6, "−0.3"), (8, 5, "+1.4"))
  tab = open_choir_one()
  tab.click(seat(yawner))
  expect tab.texts(css(".outlook li"))[roll - 1] == shown
}
