import test_tabs { becomes_true, css, wait }
import ./page_helpers {
  count_in_seats, dice, has_left, narration, open_choir_one, play_six_yawns, score, start_yawn,
}

with test_tabs

const final_dice = "64461 11534 66364 61351"

const final_program: List<Text> = [
  "Sopranos Two duets 7",
  "Altos Phrase 4",
  "Tenors Trio 10",
  "Basses Duet 2",
  "Final chord 23",
]

test "after the sixth yawn the rows are scored in turn, and the longest chain is replayed" {
  tab = open_choir_one()
  play_six_yawns(tab)
  expect tab.count(css(".program")) == 0
  expect becomes_true(5s, () => narration(tab) == "The altos sing a run of three, for 4.")
  expect tab.texts(css(".program li")) == final_program[..2]
  expect tab.texts(css(".riser:not(.offstage) .section")) == ["Altos"]

  expect becomes_true(10s, () => tab.is_visible("Replay of yawn 4"))
  expect dice(tab) == "54461 11534 66654 61311" and score(tab) == "23"
  expect tab.count(css(".place.offstage")) == 17 and tab.count(css("#seat-13.offstage")) == 0
  expect becomes_true(10s, () => narration(tab) == "Bo rolls a 3. Nobody catches it.")
  expect dice(tab) == "54461 11534 66364 61311"
  expect count_in_seats(tab, ".turn") == "00000 00000 00110 00100"

  wait(5s)
  expect dice(tab) == final_dice and tab.texts(css(".program li")) == final_program
  expect tab.is_visible("The longest chain was Titus’s, on yawn 4, with 3 dice.")
  start_yawn(tab, 9)
  wait(5s)
  expect dice(tab) == final_dice
}

test "a replay can be watched again, and skipping it puts the final dice back" {
  tab = open_choir_one()
  play_six_yawns(tab)
  wait(3s)
  tab.click("Skip")
  expect tab.texts(css(".program li")) == final_program
  tab.click("Replay")
  wait(2s)
  expect tab.is_visible("Replay of yawn 4") and dice(tab) != final_dice
  tab.click("Skip")
  wait(1s)
  expect not tab.is_visible("Replay of yawn 4") and dice(tab) == final_dice
}

test "ending early asks first, and with no yawns there's nothing to replay" {
  tab = open_choir_one()
  tab.click("Sing the final chord now")
  expect tab.is_visible("That ends the concert, with 6 yawns unused.")
  tab.click("Keep playing")
  expect tab.count(css(".program")) == 0
  tab.click("Sing the final chord now")
  tab.click("Sing it")
  wait(10s)
  expect tab.texts(css(".total")) == ["Final chord 29"] and not tab.is_visible("Replay")
  expect has_left(tab, "6 yawns")
}

test "a concert in which no yawn spread says so" {
  tab = open_choir_one()
  start_yawn(tab, 7)
  wait(2s)
  tab.click("Sing the final chord now")
  tab.click("Sing it")
  tab.click("Skip")
  expect tab.is_visible("No yawn was caught all night.")
}
