import test_tabs { css, wait }
import ./helpers { six_yawners }
import ./page_helpers {
  choir_shown, expect_honest_forecast, open_choir_one, risks, seat, start_yawn,
}

with test_tabs

test "before each of the six yawns, every forecast follows from what's on the stage" {
  set_time_limit(120s)
  tab = open_choir_one()
  for turn, yawner in six_yawners {
    if turn % 2 == 1 { tab.right_click(seat(turn * 2)) }
    shown = choir_shown(tab)
    for first in 0..20 { expect_honest_forecast(tab, shown, Seat(first)) }
    start_yawn(tab, yawner)
    wait(5s)
  }

  expect tab.count(css(".stage .peppermint")) == 3 and tab.count(css(".program")) == 1
}

// Reading a style needs Chromium, so this looks only at the singer who's about to yawn.
test "before each of the six yawns, the depth of the blue follows from what's on the stage" {
  set_time_limit(120s)
  tab = open_choir_one()
  tab.right_click(seat(1))
  for yawner in six_yawners {
    odds = estimate(choir_shown(tab), Seat(yawner))
    tab.click(seat(yawner))
    for other in 0..20 {
      style = tab.attribute(css("#seat-{other} .shade"), "style") else ""
      opacity = style.replace("opacity:", "").replace(";", "").trim().to_float()
      risk = if other == yawner { 0 } else { odds.risk(Seat(other)) }
      expect opacity == F64(min(risk, 20)) / 20.0
    }

    tab.click(seat(yawner))
    wait(5s)
  }
}

// Suki's real roll is a 6, which Asha shows. Selma, Sofia and Asha each have a chance in six of
// catching it from her, and a slight one of catching it the long way round.
test "a die that really will catch the yawn is shaded like any other" {
  tab = open_choir_one()
  for yawner in [7, 4] {
    start_yawn(tab, yawner)
    wait(5s)
  }

  tab.click(seat(3))
  expect risks(tab).filter(((number, _)) => number is 2 | 4 | 8)
    == [(2, "18%"), (4, "17%"), (8, "18%")]
  tab.click(seat(3))
  wait(5s)
  expect tab.texts(css("#seat-8 .turn")) == ["2"]
}

test "a peppermint that's been eaten still keeps a die out of the shading" {
  tab = open_choir_one()
  tab.right_click(seat(1))
  start_yawn(tab, 7)
  wait(5s)
  tab.click(seat(0))

  // Sasha's neighbors are Sunny, in seat 1, and Ada, who may pass it on to Amara.
  expect risks(tab) == [(5, "17%"), (6, "3%")]
}
