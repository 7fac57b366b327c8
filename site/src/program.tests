import test_tabs { becomes_true, css, wait }
import ./helpers { final_dice, first_dice }
import ./page_helpers {
  count_in_seats, dice, end_early, has_left, narration, open_choir_one, play_to_last_yawn, score,
  seat, start_yawn,
}

with test_tabs

const final_program: List<Text> = [
  "Sopranos Two duets 7",
  "Altos Phrase 4",
  "Tenors Trio 10",
  "Basses Duet 2",
  "Final chord 23",
]

test "after the sixth yawn the rows are scored in turn, and the longest chain is replayed" {
  tab = open_choir_one()
  play_to_last_yawn(tab)
  expect tab.count(css(".program")) == 0
  expect becomes_true(5s, () => narration(tab) == "The altos sing a run of three, for 4.")
  expect tab.texts(css(".program li")) == final_program[..2]
  expect tab.texts(css(".riser:not(.offstage) .section")) == ["Altos"]

  expect becomes_true(10s, () => tab.is_visible("Replay of yawn 4"))
  expect dice(tab) == "54461 11534 66654 61311" and score(tab) == "23"
  expect tab.count(css(".place.offstage")) == 17 and tab.count(css("#seat-13.offstage")) == 0
  expect becomes_true(10s, () => narration(tab) == "Bo rolls a 3. Nobody catches it.")
  expect dice(tab) == "54461 11534 66364 61311"
  expect count_in_seats(tab, ".turn") == "00000 00000 00110 00100"

  wait(5s)
  expect dice(tab) == final_dice and tab.texts(css(".program li")) == final_program
  expect tab.is_visible("The longest chain was Titus’s, on yawn 4, with 3 dice.")
  start_yawn(tab, 9)
  wait(5s)
  expect dice(tab) == final_dice
}

test "a replay can be watched again, and skipping it puts the final dice back" {
  tab = open_choir_one()
  play_to_last_yawn(tab)
  wait(3s)
  tab.click("Skip")
  expect tab.texts(css(".program li")) == final_program
  tab.click("Replay")
  wait(2s)
  expect tab.is_visible("Replay of yawn 4") and dice(tab) != final_dice
  tab.click("Skip")
  wait(1s)
  expect not tab.is_visible("Replay of yawn 4") and dice(tab) == final_dice
}

test "ending early asks first, and with no yawns there's nothing to replay" {
  tab = open_choir_one()
  tab.click("Sing the final chord now")
  expect tab.is_visible("That ends the concert, with 6 yawns unused.")
  tab.click("Keep playing")
  expect tab.count(css(".program")) == 0
  tab.click("Sing the final chord now")
  tab.click("Sing it")
  wait(10s)
  expect tab.texts(css(".total")) == ["Final chord 29"] and not tab.is_visible("Replay")
  expect has_left(tab, "6 yawns")
}

test "a concert that's ended early has its rows scored and its longest chain replayed" {
  tab = open_choir_one()
  start_yawn(tab, 15)
  wait(5s)
  start_yawn(tab, 4)
  wait(5s)
  end_early(tab)
  expect becomes_true(5s, () => narration(tab).starts_with("The basses sing"))
  expect becomes_true(10s, () => tab.is_visible("Replay of yawn 1"))
  expect dice(tab) == first_dice
  expect becomes_true(10s, () => narration(tab) == "Tariq rolls a 2. Nobody catches it.")
  expect dice(tab) == "54435 11364 62654 61311"
  wait(5s)
  expect dice(tab) == "54431 11364 62654 61311"
}

test "a replay shows the peppermints as they were then, and none that was given later" {
  tab = open_choir_one()
  tab.right_click(seat(0))
  start_yawn(tab, 15)
  wait(5s)
  tab.right_click(seat(11))
  end_early(tab)
  expect becomes_true(10s, () => tab.is_visible("Replay of yawn 1"))
  while tab.is_visible("Replay of yawn 1") {
    expect count_in_seats(tab, ".peppermint") == "10000 00000 00000 00000"
    expect not tab.name_of(seat(11)).contains("peppermint")
    wait(500ms)
  }

  expect count_in_seats(tab, ".peppermint") == "10000 00000 01000 00000"
}

test "a concert in which no yawn spread says so" {
  tab = open_choir_one()
  start_yawn(tab, 7)
  wait(2s)
  tab.click("Sing the final chord now")
  tab.click("Sing it")
  tab.click("Skip")
  expect tab.is_visible("No yawn was caught all night.")
}

test "the final chord gives every row its turn, from the top" {
  tab = open_choir_one()
  end_early(tab)
  var said = List<Text>()
  while tab.count(css(".skip")) > 0 {
    if said.last() != narration(tab) { said.push(narration(tab)) }
    wait(500ms)
  }

  expect said == [
    "The sopranos sing two pairs, for 7.",
    "The altos sing a pair, for 2.",
    "The tenors sing three alike, for 10.",
    "The basses sing three alike, for 10.",
    "All together now!",
  ]
}
