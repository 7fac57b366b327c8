import test_tabs { css, wait }
import ./helpers { six_yawners }
import ./page_helpers { has_left, narration, open_choir_one, play_yawns, start_yawn }

with test_tabs

test "the understudy's score, which hints at the rolls, isn't given away before the end" {
  tab = open_choir_one()
  for yawner in six_yawners {
    expect not tab.screen().contains("understudy")
    start_yawn(tab, yawner)
    wait(5s)
  }

  wait(30s)
  expect tab.screen().contains("understudy")
}

test "the review compares the score, and offers the choir to a friend" {
  tab = open_choir_one()
  expect tab.count(css(".figures")) == 0
  play_yawns(tab, six_yawners)
  expect tab.texts(css(".figures dd")) == ["29", "23", "59"]
  expect narration(tab) == "The audience has nodded off. The understudy won by 36."

  tab.click("Challenge a friend")
  copied = tab.copied() else ""
  expect copied.starts_with("I scored 23 in") and copied.ends_with("/?choir=1")
  tab.click("Conduct another")
  expect has_left(tab, "6 yawns") and tab.count(css(".figures")) == 0
}
