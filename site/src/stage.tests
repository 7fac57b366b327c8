import test_tabs { BrowserTab, becomes_true, css, wait }
import ./page_helpers { end_early, open_choir_one, start_yawn }

with test_tabs

fn is_on_screen(tab: BrowserTab, selector: Str, height: Int) -> Bool {
  box = tab.bounding_box(css(selector))
  box.y >= 0.0 and box.y + box.height <= F64(height)
}

test "on a phone held sideways, the replay can be seen after a concert is ended early" {
  set_time_limit(120s)
  tab = open_choir_one()
  tab.resize(844, 390)
  start_yawn(tab, 15)
  wait(5s)
  end_early(tab)
  expect becomes_true(10s, () => tab.is_visible("Replay of yawn 1"))
  expect is_on_screen(tab, ".stage", 390) and is_on_screen(tab, ".banner", 390)
}
