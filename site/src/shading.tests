import test_tabs { BrowserTab, css, wait }
import ./page_helpers { choir_shown, open_choir_one, risks, seat, start_yawn }
import ./words

with test_tabs

// Points at each singer in turn. What the page then says has to follow from the dice and
// peppermints that it shows, which leaves no room for the real rolls.
fn expect_honest_forecasts(tab: BrowserTab) {
  shown = choir_shown(tab)
  for first in 0..20 {
    tab.hover(seat(first))
    if shown.has_mint[first] {
      expect risks(tab).is_empty() and tab.count(css(".outlook")) == 0
      continue
    }

    odds = estimate(shown, Seat(first))
    others = List.filled_by(20, other => Seat(other)).filter(other => other != first)
    labeled = others.filter(other => odds.risk(other) >= 3)
    expect risks(tab) == labeled.map(other => (Int(other), "{odds.risk(other)}%"))
    changes = odds.changes.map(change => F64(change) / 100.0) + [F64(odds.changes.sum()) / 600.0]
    expect tab.texts(css(".outlook b")) == changes.map(change => words.signed(change, places: 1))
  }
}

test "before each of the six yawns, every forecast follows from what's on the stage" {
  set_time_limit(120s)
  tab = open_choir_one()
  for turn, yawner in [7, 4, 3, 13, 18, 0] {
    if turn % 2 == 1 { tab.right_click(seat(turn * 2)) }
    expect_honest_forecasts(tab)
    start_yawn(tab, yawner)
    wait(5s)
  }

  expect tab.count(css(".stage .peppermint")) == 3 and tab.count(css(".program")) == 1
}

// Suki's real roll is a 6, which Asha shows. Selma, Sofia and Asha each have a chance in six of
// catching it from her, and a slight one of catching it the long way round.
test "a die that really will catch the yawn is shaded like any other" {
  tab = open_choir_one()
  for yawner in [7, 4] {
    start_yawn(tab, yawner)
    wait(5s)
  }

  tab.click(seat(3))
  expect risks(tab).filter(((number, _)) => number is 2 | 4 | 8)
    == [(2, "18%"), (4, "17%"), (8, "18%")]
  tab.click(seat(3))
  wait(5s)
  expect tab.texts(css("#seat-8 .turn")) == ["2"]
}

test "a peppermint that's been eaten still keeps a die out of the shading" {
  tab = open_choir_one()
  tab.right_click(seat(1))
  start_yawn(tab, 7)
  wait(5s)
  tab.click(seat(0))

  // Sasha's neighbors are Sunny, in seat 1, and Ada, who may pass it on to Amara.
  expect risks(tab) == [(5, "17%"), (6, "3%")]
}
