import test_tabs { BrowserTab, becomes_true, css, wait }
import ./helpers { final_dice, first_dice, six_yawners }
import ./page_helpers {
  average, choir_shown, count_in_seats, dice, end_early, expect_honest_forecast, expect_in_view,
  has_left, narration, open_choir, open_choir_one, open_finished_choir_one, play_to_last_yawn,
  play_yawns, risks, score, seat, start_yawn,
}
import ./choir { Seat }

with test_tabs

const before_boris = "54461 11534 66364 61311"
const nobody = "00000 00000 00000 00000"

fn line(whose: Str, number: Int) -> Text { css(".{whose} tbody tr:nth-child({number}) button") }

fn heading(tab: BrowserTab) -> Text { tab.texts(css(".bookmark")).join(" ") }

fn expect_final_chord(tab: BrowserTab) {
  expect dice(tab) == final_dice and score(tab) == "23" and has_left(tab, "0 yawns")
  expect heading(tab) == "" and tab.count(css(".best")) == 0 and tab.count(css(".outlook")) == 0
  expect narration(tab).ends_with("The understudy won by 36.")
}

test "pressing a line sets the page as it stood, with that yawn's forecast and the best choice" {
  tab = open_finished_choir_one()
  tab.click(line("player", 5))
  expect heading(tab) == "Your concert, line 5 of 6"
  expect dice(tab) == before_boris and score(tab) == "28"
  expect tab.texts(css(".plaque .points")) == ["4", "4", "10", "10"]
  expect has_left(tab, "2 yawns") and has_left(tab, "3 peppermints")
  expect narration(tab) == "If Boris yawns…" and average(tab) == "−6.0"
  expect count_in_seats(tab, ".drowsy") == "00000 00000 00010 00101"
  expect count_in_seats(tab, ".best") == "00000 01000 00000 00000"
  expect tab.name_of(seat(6)) == "Amara, showing 1, the best choice"
  expect tab.texts(css(".choices")) == ["Chosen: Boris −6.0 ★ Best: Amara +6.7"]
  expect tab.texts(css("[aria-current=true]")) == ["5. Boris"]
}

test "pointing at or choosing another singer shows their forecast" {
  tab = open_finished_choir_one()
  tab.click(line("player", 5))
  tab.hover(seat(5))
  expect narration(tab) == "If Ada yawns…" and average(tab) == "+5.7"
  tab.hover("New choir")
  expect average(tab) == "−6.0"
  tab.click(seat(6))
  tab.hover("New choir")
  expect average(tab) == "+6.7"
  tab.press("escape")
  expect average(tab) == "−6.0"
}

test "every forecast in a look back follows from the dice and peppermints of that moment" {
  set_time_limit(120s)
  tab = open_finished_choir_one()
  tab.click(line("understudy", 6))
  shown = choir_shown(tab)
  for first in 0..20 {
    if first != 16 { expect_honest_forecast(tab, shown, Seat(first)) }
  }

  // Basil is protected, so pointing at him leaves Bruno's forecast in view.
  tab.hover(seat(16))
  expect narration(tab) == "If Bruno yawns…"
  tab.click(seat(16))
  expect narration(tab) == "Basil had a peppermint, and couldn’t yawn."
  expect average(tab) == "" and risks(tab).is_empty()
}

test "no move can be made while looking back" {
  tab = open_finished_choir_one()
  saved = tab.stored(:unsent, "concerts")
  tab.click(line(each("player", "understudy"), 5))
  shown = choir_shown(tab)
  start_yawn(tab, 5)
  tab.right_click(seat(5))
  for key in ["y", "p", "enter", "enter"] {
    tab.press(key)
    wait(2s)
    expect choir_shown(tab) == shown and has_left(tab, "2 yawns") and has_left(tab, "3 peppermints")
  }

  expect saved is not none and tab.stored(:unsent, "concerts") == saved
}

test "the understudy's lines can be stepped through, as far as the first and the last" {
  tab = open_finished_choir_one()
  tab.click(line("understudy", 6))
  tab.press_in("Line after", "enter")
  expect heading(tab) == "The understudy’s concert, line 6 of 6"
  expect dice(tab) == "62435 51364 66654 61311" and score(tab) == "59"
  expect count_in_seats(tab, ".peppermint") == "00000 00000 00000 01000"
  expect has_left(tab, "1 yawn") and has_left(tab, "2 peppermints")
  tab.click(seat(3))
  tab.click("Line before")
  expect heading(tab) == "The understudy’s concert, line 5 of 6"
  expect dice(tab) == "23435 51364 66654 61311" and count_in_seats(tab, ".peppermint") == nobody
  expect narration(tab) != "If Suki yawns…"
  for _ in 0..5 { tab.press("enter") }
  expect heading(tab).ends_with("line 1 of 6") and dice(tab) == first_dice
  tab.click("Line after")
  expect heading(tab).ends_with("line 2 of 6") and score(tab) == "48"
}

test "a look back ends at your own final chord, whether you return, reload or come back later" {
  tab = open_finished_choir_one()
  tab.click(line("understudy", 5))
  match each(0..3) {
    0 => tab.click("Back to your final chord")
    1 => tab.reload()
    else => {
      tab.click("New choir")
      tab.back()
    }
  }

  expect_final_chord(tab)
}

test "pressing a line cuts the replay short, and Replay is still your own longest chain" {
  tab = open_choir_one()
  play_to_last_yawn(tab)
  expect becomes_true(20s, () => tab.is_visible("Replay of yawn 4"))
  tab.click(line("understudy", 6))
  wait(10s)
  expect dice(tab) == "62435 51364 66654 61311" and not tab.is_visible("Replay of yawn 4")
  tab.click("Replay your longest chain")
  expect tab.is_visible("Replay of yawn 4") and dice(tab) == "54461 11534 66654 61311"
  expect heading(tab) == "" and score(tab) == "23"
  wait(30s)
  expect_final_chord(tab)
}

test "an early final chord can be looked back at, and can itself be the best choice" {
  tab = open_choir(26)
  tab.right_click(seat(6))
  play_yawns(tab, [7])
  tab.right_click(seat(9))
  end_early(tab)
  tab.click("Skip")
  tab.click(line("player", 2))
  expect count_in_seats(tab, ".peppermint") == "00000 01001 00000 00000"
  expect has_left(tab, "5 yawns") and has_left(tab, "1 peppermint") and average(tab) == ""
  expect count_in_seats(tab, ".best") == "00000 00100 00000 00000"
  expect tab.is_disabled("Play the chain")
  tab.click("Line before")
  expect count_in_seats(tab, ".peppermint") == "00000 01000 00000 00000"
  expect has_left(tab, "6 yawns") and has_left(tab, "2 peppermints")

  tab.visit("/?choir=28")
  end_early(tab)
  tab.click("Skip")
  tab.click(line("player", 1))
  expect tab.texts(css(".choices")) == ["Chosen: Final chord ±0 ★ Best: Final chord ±0"]
  expect count_in_seats(tab, ".best") == nobody
}

test "an unfinished concert shows nothing of the look back that it was opened from" {
  set_time_limit(120s)
  tab = open_choir(26)
  play_yawns(tab, [0, 1, 2, 3, 4])
  unfinished = dice(tab)
  tab.visit("/?choir=1")
  play_yawns(tab, six_yawners)
  tab.click(line("understudy", 3))
  tab.click(seat(5))
  tab.click("Your concerts")
  wait(1s)
  expect tab.texts(css(".history tbody tr"))[0] == "Choir 1 Finished 3 23 59 −36"
  tab.click(css("a", text: "Choir 26"))
  expect dice(tab) == unfinished and has_left(tab, "1 yawn") and tab.is_disabled("Yawn")
  expect tab.count(css(".notes, .best, .bookmark, .banner")) == 0
  expect not tab.screen().contains("understudy")
  tab.resize(800, 360)
  tab.click(seat(17))
  expect_in_view(tab, [".stage", ".outlook", ".moves"], 360)

  // Nor does the look back return once this choir has notes too.
  play_yawns(tab, [5])
  expect tab.count(css(".notes")) == 2 and heading(tab) == ""
}

test "a look back outlasts a move on another choir in another tab, but not the loss of its concert" {
  (tab, other) = (open_finished_choir_one(), open_choir(2))
  tab.click(line("understudy", 6))
  other.right_click(seat(0))
  wait(1s)
  expect heading(tab) == "The understudy’s concert, line 6 of 6"
  tab.store(:unsent, "concerts", `{"entries":[]}`)
  expect dice(tab) == first_dice and has_left(tab, "6 yawns")
  expect not tab.screen().contains("understudy")
}

test "a look back works from the keyboard" {
  tab = open_finished_choir_one()
  tab.press_in(line("player", 4), "enter")
  for _ in 0..2 { tab.press("tab") }
  tab.press("space")
  expect tab.is_focused("Line after") and dice(tab) == before_boris
  for key in ["shift+tab", "shift+tab", "down"] { tab.press(key) }
  expect narration(tab) == "If Ada yawns…" and average(tab) == "+5.7"
  tab.press_in("Play the chain", "enter")
  wait(2s)
  expect score(tab) == "20"
  tab.press_in("Back to your final chord", "enter")
  expect_final_chord(tab)
  expect tab.is_focused(css(".podium"))
}

test "a line's chain can be played, and pointing at a singer then brings back the dice before it" {
  tab = open_finished_choir_one()
  tab.click(line("player", 5))
  tab.click("Play the chain")
  expect narration(tab) == "Boris yawns…" and dice(tab) == before_boris and risks(tab).is_empty()
  wait(30s)
  expect dice(tab) == "54461 11534 66364 61351" and score(tab) == "20" and has_left(tab, "1 yawn")
  expect narration(tab) == "Boris rolled a 5, and nobody caught it. You lost 8 points."
  expect heading(tab) == "Your concert, line 5 of 6" and average(tab) == ""
  if each(false, true) { tab.hover(seat(5)) } else { tab.press_in(seat(5), "enter") }
  expect dice(tab) == before_boris and score(tab) == "28" and has_left(tab, "2 yawns")
  expect average(tab) == "+5.7"
}

test "the understudy's chain is played one die at a time, whatever is pressed on the stage" {
  (tab, other) = (open_finished_choir_one(), open_choir(2))
  tab.click(line("understudy", 1))
  tab.click("Play the chain")
  start_yawn(tab, 9)
  other.right_click(seat(0))
  wait(1s)
  expect narration(tab) == "Amara rolls a 1. Ada catches it!"
  wait(1300ms)
  expect narration(tab) == "Ada rolls a 5. Sasha catches it!"
  wait(2s)
  expect dice(tab) == "24435 51364 66654 61311" and tab.count(css(".hop")) == 2
  expect narration(tab).ends_with("The understudy gained 19 points.")
}

test "a chain stops as soon as the look back moves on" {
  set_time_limit(120s)
  tab = open_finished_choir_one()
  tab.click(line("understudy", 1))
  tab.click("Play the chain")
  wait(1s)
  (pressed, expected) = each(
    ("Line after", "24435 51364 66654 61311"),
    ("5. Boris", before_boris),
    ("Back to your final chord", final_dice),
  )
  tab.click(pressed)
  for _ in 0..4 {
    expect dice(tab) == expected and tab.count(css(".hop, .yawning")) == 0
    wait(1s)
  }
}
