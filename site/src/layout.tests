// From 320 pixels wide up, with touch or a mouse, nothing has to be scrolled sideways.
import test_tabs { BrowserTab, css }
import ./page_helpers { open_after, six_concerts }

with test_tabs

// The height decides which layout there is, and how wide it may grow. The page is narrowest at 305,
// which is what a scroll bar leaves of 320, and then wherever a new layout begins.
fn windows() -> List<(Int, Int)> {
  var all = List<(Int, Int)>()
  for width in [305, 320, 360, 559, 560, 767, 768, 880] {
    for height in [320, 600] { all.push((width, height)) }
  }

  for width in 880..=1500 by 31 { all.push((width, 1024)) }
  all
}

fn expect_to_fit(tab: BrowserTab, selectors: Str) {
  too_narrow = windows().filter(((width, height)) => {
    tab.resize(width, height)
    tab.overflows_horizontally(css(selectors))
  })

  expect too_narrow == []
}

// Between them, these have the longest best choice, and two-digit changes, luck and points passed
// up.
test "every figure of the notes shows, in any window" {
  set_time_limit(120s)
  number = each(1, 28, 87)
  tab = open_after(six_concerts, number: number, has_touch: each(true, false))
  expect tab.count(css(".notes .data-table")) == 2
  expect_to_fit(tab, ".notebook, .notes, .notes .data-table, .notes :is(tr, td, dl)")
}
