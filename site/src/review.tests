import test_tabs { css, wait }
import ./helpers { six_yawners }
import ./page_helpers {
  average, dice, end_early, has_left, narration, open_choir, open_choir_one, play_yawns, score,
  seat, start_yawn,
}

with test_tabs

test "the understudy's score, which hints at the rolls, isn't given away before the end" {
  tab = open_choir_one()
  for yawner in six_yawners {
    expect not tab.screen().contains("understudy")
    start_yawn(tab, yawner)
    wait(5s)
  }

  wait(30s)
  expect tab.screen().contains("understudy")
}

test "the review compares the score, and offers the choir to a friend" {
  tab = open_choir_one()
  expect tab.count(css(".figures")) == 0
  play_yawns(tab, six_yawners)
  expect tab.texts(css(".figures dd")) == ["29", "23", "59"]
  expect narration(tab) == "The audience has nodded off. The understudy won by 36."

  tab.click("Challenge a friend")
  copied = tab.copied() else ""
  expect copied.starts_with("I scored 23 in") and copied.ends_with("/?choir=1")
  tab.click("Conduct another")
  expect has_left(tab, "6 yawns") and tab.count(css(".figures")) == 0
}

// README.md gives this as its example.
test "a concert of one yawn goes from the forecast to the verdict" {
  tab = open_choir(26)
  expect dice(tab) == "23221 46232 66623 16544" and score(tab) == "28"
  tab.click(seat(7))
  expect average(tab) == "+5.8"
  tab.click(seat(7))
  wait(10s)
  expect narration(tab)
    == "Alba rolled a 6, and it spread to Amara, Toby, Sunny and Tariq. You gained 4 points."
  expect dice(tab) == "21221 43632 61623 16544" and score(tab) == "32"
  end_early(tab)
  wait(30s)
  expect narration(tab) == "The audience has nodded off. The understudy won by 26."
  expect tab.is_visible("The longest chain was Alba’s, on yawn 1, with 5 dice.")
}
