import test_tabs { BrowserTab, becomes_true, css, wait }
import ./page_helpers { end_early, open_choir_one, seat, start_yawn }

with test_tabs

fn is_on_screen(tab: BrowserTab, selector: Str, height: Int) -> Bool {
  box = tab.bounding_box(css(selector))
  box.y >= 0.0 and box.y + box.height <= F64(height)
}

test "on a phone held sideways, the replay can be seen after a concert is ended early" {
  set_time_limit(120s)
  tab = open_choir_one()
  tab.resize(844, 390)
  start_yawn(tab, 15)
  wait(5s)
  end_early(tab)
  expect becomes_true(10s, () => tab.is_visible("Replay of yawn 1"))
  expect is_on_screen(tab, ".stage", 390) and is_on_screen(tab, ".banner", 390)
}

test "in any window, each show brings the whole stage into view" {
  set_time_limit(120s)
  (width, height) = each((320, 480), (360, 640), (667, 375), (932, 430), (1280, 500))
  tab = open_choir_one()
  tab.resize(width, height)

  // Bruno is in the bottom row, so the focus that follows the yawn leaves the top row hidden.
  tab.click(seat(15))
  tab.focus("Sing the final chord now")
  tab.click("Make Bruno yawn")
  expect is_on_screen(tab, ".stage", height)
  wait(5s)
  end_early(tab)
  expect is_on_screen(tab, ".stage", height)
  expect becomes_true(10s, () => tab.is_visible("Replay of yawn 1"))
  expect is_on_screen(tab, ".stage", height) and is_on_screen(tab, ".banner", height)
  tab.click("Skip")
  tab.focus("Challenge a friend")
  tab.click("Replay")
  expect is_on_screen(tab, ".stage", height) and is_on_screen(tab, ".banner", height)
}
