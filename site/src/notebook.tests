import test_tabs { BrowserTab, css, wait }
import ./choir { Seat }
import ./helpers { six_yawners }
import ./page_helpers {
  average, end_early, finish_after, narration, open_choir, open_choir_one, open_finished_choir_one,
  play_to_last_yawn, play_yawns, seat,
}

with test_tabs

// Each has the choice, the forecast, the change, the luck, the best choice and what was passed up.
fn lines(tab: BrowserTab, whose: Str) -> List<Text> { tab.texts(css(".{whose} tbody tr")) }

// The score as dealt, the forecast, the luck, the final score and what was passed up.
fn totals(tab: BrowserTab, whose: Str) -> Text { tab.texts(css(".{whose} .totals dd")).join(" ") }

fn comparison(tab: BrowserTab) -> Text { tab.texts(css(".comparison")).join(" ") }

test "both concerts have notes, whether yours has just ended or was saved earlier" {
  is_saved = each(false, true)
  tab = if is_saved { open_finished_choir_one() } else { open_choir_one() }
  if not is_saved { play_yawns(tab, six_yawners) }
  expect lines(tab, "player") == [
    "1. Alba +2.4 +2 −0.4 Asha +5.7 3.3",
    "2. Sofia +3.0 −3 −6.0 Selma +3.3 0.3",
    "3. Suki Asha caught it. +0.9 ±0 −0.9 Selma +7.6 6.7",
    "4. Titus Toby and Bo caught it. +0.4 ±0 −0.4 Amara +6.9 6.5",
    "5. Boris −6.0 −8 −2.0 Amara +6.7 12.7",
    "6. Sasha +1.7 +3 +1.3 Amara +7.0 5.3",
  ]
  expect totals(tab, "player") == "29 +2.4 −8.4 23 34.8"

  understudy_lines = lines(tab, "understudy")
  expect understudy_lines.size == 6 and totals(tab, "understudy") == "29 +27.9 +2.1 59 0.2"
  expect understudy_lines[0] == "1. Amara Ada and Sasha caught it. +5.5 +19 +13.5 Asha +5.7 0.2"
  expect understudy_lines[5] == "6. Bruno Peppermint for Basil. +4.4 ±0 −4.4 Bruno +4.4 0.0"
  expect comparison(tab)
    == "The understudy passed up 34.6 fewer points. The understudy was luckier by 10.5."
}

test "a player who made every best choice can still lose to luck" {
  tab = open_choir(87)
  play_yawns(tab, [18, 16, 16, 16, 16, 17])
  expect totals(tab, "player") == "29 +29.5 −27.5 31 0.0"
  expect totals(tab, "understudy") == "29 +29.4 +20.6 79 0.7"
  expect narration(tab).ends_with("The understudy won by 48.")
  expect comparison(tab) == "You passed up 0.7 fewer points. The understudy was luckier by 48.1."
}

test "a peppermint that was taken back isn't noted, and one before the final chord is" {
  tab = open_choir(26)
  for number in [6, 12, 12] { tab.right_click(seat(number)) }
  play_yawns(tab, [7])
  tab.right_click(seat(9))
  end_early(tab)
  tab.click("Skip")
  expect lines(tab, "player") == [
    "1. Alba Toby and Tariq caught it. Peppermint for Amara. +4.9 −6 −10.9 Agnes +7.2 2.3",
    "2. Final chord Peppermint for Agnes. ±0 — — Alba +6.1 6.1",
  ]
  expect totals(tab, "player") == "28 +4.9 −10.9 22 8.4"
}

test "of two singers who tie, the best is the one who yawned, or else the first" {
  first = lines(finish_after(8, [19]), "player")[0]
  expect first.starts_with("1. Bram") and first.ends_with("Bram +7.2 0.0")
  stopped = finish_after(8, [], browser: "other")
  expect lines(stopped, "player") == ["1. Final chord ±0 — — Asha +7.2 7.2"]
}

test "the final chord can be the best choice" {
  (yawned, stopped) = (finish_after(28, [15]), finish_after(28, [], browser: "other"))
  expect lines(yawned, "player")[0].ends_with("−1.2 −20 −18.8 Final chord ±0 1.2")
  expect lines(stopped, "player") == ["1. Final chord ±0 — — Final chord ±0 0.0"]
  expect comparison(stopped)
    == "You were level on points passed up. The understudy was luckier by 14.0."
  for tab in [yawned, stopped] {
    understudy_lines = lines(tab, "understudy")
    expect understudy_lines.size == 5 and understudy_lines[4].starts_with("5. Final chord")
  }
}

test "the comparison can favor your luck, or find both concerts level" {
  expect comparison(finish_after(1, [6])).ends_with("You were luckier by 11.4.")

  // These are the understudy's own moves.
  tab = open_choir(28)
  for (mint, yawner, times) in [(9, 4, 2), (14, 19, 1), (18, 19, 1)] {
    tab.right_click(seat(mint))
    play_yawns(tab, List.filled(times, Seat(yawner)))
  }

  end_early(tab)
  tab.click("Skip")
  expect comparison(tab) == "You were level on points passed up. You were level on luck."
}

// These singers' averages are exactly 3.45, 2.05 and −4.05.
test "a forecast that's halfway between two tenths is noted as it showed" {
  (number, yawner, shown) = each((9, 3, "+3.5"), (14, 8, "+2.0"), (20, 7, "−4.0"))
  tab = open_choir(number)
  tab.click(seat(yawner))
  expect average(tab) == shown
  tab.click(seat(yawner))
  wait(30s)
  end_early(tab)
  tab.click("Skip")
  expect tab.texts(css(".player tbody tr:first-child td:nth-child(2)")) == [shown]
}

test "the notes wait for the last yawn and the final chord" {
  tab = open_choir_one()
  play_to_last_yawn(tab)
  while tab.count(css(".banner")) == 0 {
    expect tab.count(css(".notes")) == 0 and not tab.screen().contains("understudy")
    wait(500ms)
  }

  expect tab.count(css(".notes")) == 2
}

test "the help explains luck and points passed up" {
  tab = open_choir_one()
  tab.click("How to play")
  expect tab.screen().contains("is the real change in score, less the forecast")
  expect tab.screen().contains("are the best choice’s forecast, less that of the choice made")
}
