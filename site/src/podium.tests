import test_tabs { css }
import ./page_helpers { end_early, narration, open_choir, play_yawns, seat }

with test_tabs

test "the podium follows two peppermints from when they're given to the end of the notes" {
  tab = open_choir(26)
  for number in [6, 12] { tab.right_click(seat(number)) }
  tab.click(seat(12))
  expect narration(tab) == "Toby has a peppermint. You can take it back until the next yawn."
  play_yawns(tab, [7])
  expect narration(tab) == "Alba rolled a 6, and nobody caught it. The score held."
  tab.click(seat(12))
  expect narration(tab) == "Toby has eaten a peppermint, and won’t reroll again."
  end_early(tab)
  tab.click("Skip")
  expect tab.texts(css(".player tbody tr:first-child small")) == ["Peppermints for Amara and Toby."]
  tab.click(css(".player tbody tr:nth-child(2) button"))
  tab.hover("New choir")
  expect narration(tab) == "The concert ended here."
}
