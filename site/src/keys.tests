import test_tabs { role, wait }
import ./page_helpers { count_in_seats, has_left, narration, open_choir_one, seat }

with test_tabs

expect ["ArrowUp", "ArrowLeft", "ArrowRight", "ArrowDown"].map(
  key => Int(seat_after(key, 7) else 0)
) == [2, 6, 8, 12]

expect seat_after("ArrowRight", 4) == 4 and seat_after("ArrowDown", 17) == 17
expect seat_after("a", 7) is none

test "a turn can be played from the keyboard" {
  tab = open_choir_one()
  tab.focus(seat(0))
  for key in ["down", "down", "right", "p", "left", "down"] { tab.press(key) }
  expect count_in_seats(tab, ".peppermint") == "00000 00000 01000 00000"
  expect tab.is_focused(seat(15)) and narration(tab) == "If Bruno yawns…"
  tab.press("y")
  wait(5s)
  expect narration(tab) == "Bruno rolled a 6, and it spread to Theo. The score held."
}

test "holding Enter chooses a singer, but spends no yawns" {
  tab = open_choir_one()
  tab.focus(seat(7))
  tab.key_down("enter")
  for _ in 0..3 { tab.key_repeat("enter") }
  tab.key_up("enter")
  expect narration(tab) == "If Alba yawns…" and has_left(tab, "6 yawns")
  tab.press("escape")
  expect narration(tab) == "Choose a singer to reroll."
}

test "no key plays the game while the rules are open" {
  tab = open_choir_one()
  tab.click(seat(7))
  tab.press("?")
  expect tab.is_visible(role(:dialog, "How to play"))
  tab.press("y")
  tab.click("To the concert")
  expect not tab.is_visible(role(:dialog, "How to play")) and has_left(tab, "6 yawns")
}
