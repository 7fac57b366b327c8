import test_tabs { css, wait }
import ./helpers { first_dice }
import ./page_helpers {
  average, count_in_seats, dice, has_left, narration, open_choir_one, risks, score, seat,
  start_yawn,
}

with test_tabs

test "the stage shows each die, each row's harmony, and who is singing it" {
  tab = open_choir_one()
  expect dice(tab) == "54435 11364 66654 61311"
  expect count_in_seats(tab, ".note") == "11101 11000 11100 01011"
  expect tab.texts(css(".plaque")) == [
    "Sopranos Two duets two pairs 7",
    "Altos Duet a pair 2",
    "Tenors Trio three alike 10",
    "Basses Trio three alike 10",
  ]
  expect score(tab) == "29" and has_left(tab, "6 yawns")
}

test "choosing a singer spends nothing, and the button makes them yawn" {
  tab = open_choir_one()
  expect tab.is_disabled("Yawn")
  tab.click(seat(0))
  tab.click(seat(7))
  expect has_left(tab, "6 yawns")
  tab.click("Make Alba yawn")
  wait(2s)
  expect dice(tab) == "54435 11564 66654 61311" and has_left(tab, "5 yawns")
  expect narration(tab) == "Alba rolled a 5, and nobody caught it. You gained 2 points."
}

test "a chain is shown one die at a time, with nothing given away early" {
  tab = open_choir_one()
  start_yawn(tab, 15)
  expect narration(tab) == "Bruno yawns…" and tab.count(css(".hop")) == 0
  wait(1s)
  expect narration(tab) == "Bruno rolls a 6. Theo catches it!"
  expect count_in_seats(tab, ".drowsy") == "00000 00000 10000 00000"
  wait(1300ms)
  expect narration(tab) == "Theo rolls a 6. Tariq catches it!"
  expect dice(tab) == first_dice and score(tab) == "29"
  wait(2s)
  expect dice(tab) == "54435 11364 62654 61311" and score(tab) == "23"
  expect narration(tab) == "Bruno rolled a 6, and it spread to Theo and Tariq. You lost 6 points."
  expect [15, 10, 11].map(number => tab.texts(css("#seat-{number} .turn")).join(""))
    == ["1", "2", "3"]
  expect tab.attribute(css(".hop:first-child"), "transform") == "translate(60 572) rotate(-90)"
  expect tab.attribute(css(".hop:last-child"), "transform") == "translate(60 412) rotate(0)"
}

test "presses during a yawn spend nothing" {
  tab = open_choir_one()
  start_yawn(tab, 15)
  start_yawn(tab, 15)
  start_yawn(tab, 3)
  wait(10s)
  expect has_left(tab, "5 yawns") and tab.is_disabled("Yawn")
}

test "a peppermint stops a chain, and is eaten once there's been a yawn" {
  tab = open_choir_one()
  tab.click(seat(11))
  tab.click("Give a peppermint")
  expect count_in_seats(tab, ".peppermint") == "00000 00000 01000 00000"
  expect tab.name_of(seat(11)) == "Tariq, showing 6, with a peppermint"
  start_yawn(tab, 15)
  wait(5s)
  expect narration(tab) == "Bruno rolled a 6, and it spread to Theo. The score held."
  tab.click(seat(11))
  expect tab.is_disabled("Peppermint eaten")
  tab.right_click(seat(11))
  expect has_left(tab, "2 peppermints")
}

test "a protected singer can't be made to yawn until the peppermint is taken back" {
  tab = open_choir_one()
  tab.right_click(seat(0))
  start_yawn(tab, 0)
  expect tab.is_disabled("Make Sasha yawn") and has_left(tab, "6 yawns")
  tab.click("Take it back")
  expect tab.is_enabled("Make Sasha yawn") and has_left(tab, "3 peppermints")
}

test "there's no fourth peppermint, and none can be given during a yawn" {
  tab = open_choir_one()
  start_yawn(tab, 15)
  tab.right_click(seat(11))
  wait(5s)
  expect has_left(tab, "3 peppermints")
  for number in 0..4 { tab.right_click(seat(number)) }
  expect count_in_seats(tab, ".peppermint") == "11100 00000 00000 00000"
  tab.click(seat(4))
  expect tab.is_disabled("No peppermints left") and has_left(tab, "0 peppermints")
}

test "the shading and the figures are those of the chosen singer" {
  tab = open_choir_one()
  expect risks(tab).is_empty()
  for number in [2, 5, 6] { tab.right_click(seat(number)) }
  tab.click(seat(0))

  // Sasha can reach only Sunny, by rolling a 4. Beside 4 4 3 5, a 2 or a 6 makes a melody, a 3 or
  // a 5 makes two duets, and a 1 leaves a phrase.
  expect risks(tab) == [(1, "17%")]
  expect tab.attribute(css("#seat-1 .shade"), "style")?.contains("opacity: 0.85") == true
  changes = tab.texts(css(".outlook li"))
  expect [0, 1, 2, 4, 5].map(i => changes[i]) == ["−3.0", "+7.0", "±0", "±0", "+7.0"]

  // After a 4, Sunny's roll gives 4, 14, 7, 10, 7 or 14 in place of 7, which is about 2.3 more.
  expect changes[3].starts_with("+2.")
  expect average(tab) == "+2.2"
}

test "looking at every forecast doesn't change the real rolls" {
  tab = open_choir_one()
  for number in 0..20 { tab.click(seat(number)) }
  start_yawn(tab, 15)
  expect risks(tab).is_empty()
  wait(5s)
  expect dice(tab) == "54435 11364 62654 61311"
}

test "the chart gives each harmony's points, and marks the rows that have it" {
  tab = open_choir_one()
  expect tab.texts(css(".chart li")) == [
    "Unison five alike 50",
    "Quartet four alike 30",
    "Full scale a run of five 25",
    "Full house a trio and a pair 20",
    "Melody a run of four 14",
    "Trio three alike T B 10",
    "Two duets two pairs S 7",
    "Phrase a run of three 4",
    "Duet a pair A 2",
  ]
}

test "random presses break nothing" {
  set_time_limit(120s)
  open_choir_one().run_random_steps(60)
}

// In choir 26, Alba rolls a 6, and has a 6 to her left and another below her.
test "a yawn that forks has an arrow to each singer who caught it" {
  tab = open_choir_one()
  tab.visit("/?choir=26")
  start_yawn(tab, 7)
  wait(1s)
  expect narration(tab) == "Alba rolls a 6. Amara and Toby catch it!"
  expect tab.attribute(css(".hop:first-child"), "transform") == "translate(300 252) rotate(180)"
  expect tab.attribute(css(".hop:last-child"), "transform")
    == "translate(300 252) rotate(90) scale(1 -1)"
}

test "spent yawns and peppermints fade, and the chosen singer's neighbors look sleepy" {
  tab = open_choir_one()
  start_yawn(tab, 7)
  wait(2s)
  for number in [0, 1] { tab.right_click(seat(number)) }
  expect tab.count(css(".yawn-token.spent")) == 1 and tab.count(css(".mint-token.spent")) == 2
  tab.click(seat(6))
  expect count_in_seats(tab, ".drowsy") == "00000 10100 01000 00000"
}
