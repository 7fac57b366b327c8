import test_tabs { css, wait }
import ./page_helpers { dice, open_choir_one, play_six_yawns, seat }

with test_tabs

test "past concerts are listed with the latest first, and each can be opened again" {
  set_time_limit(120s)
  tab = open_choir_one()
  play_six_yawns(tab)
  wait(30s)

  // Choir 2 is dealt 15255 24245 53566 15533, which is a trio and three rows of two duets.
  tab.visit("/?choir=2")
  tab.right_click(seat(0))
  tab.click("Your concerts")
  expect tab.texts(css("tbody tr")) == ["Choir 2 6 yawns left 0 31", "Choir 1 Finished 3 23"]
  tab.click(css("a", text: "Choir 1"))
  expect dice(tab) == "64461 11534 66364 61351" and tab.count(css(".history")) == 0
}

test "an empty list says so, and leads to tonight's choir" {
  tab = open_choir_one()
  tab.click("Your concerts")
  expect tab.is_visible("Make a singer yawn, and your first concert will be here.")
  tab.click("Go to tonight’s choir")
  expect tab.is_visible("Tonight’s choir") and tab.count(css(".history")) == 0
}

test "a tab that's been open since yesterday leads to the new day's choir" {
  set_time_limit(120s)
  tab = open_choir_one()
  wait(24h)
  tab.click("Your concerts")
  tab.click("Go to tonight’s choir")
  expect tab.address() == "/?choir=20270302"
}
