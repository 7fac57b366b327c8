// From 320 pixels wide up, with touch or a mouse, nothing has to be scrolled sideways.
import test_tabs { BrowserTab, css }
import ./page_helpers { end_early, open_after, open_choir, seat, six_concerts }

with test_tabs

// The height decides which layout there is, and how wide it may grow. The page is narrowest at 305,
// which is what a scroll bar leaves of 320, and then wherever a new layout begins.
fn windows() -> List<(Int, Int)> {
  var all = List<(Int, Int)>()
  for width in [305, 320, 360, 559, 560, 767, 768, 880] {
    for height in [320, 600] { all.push((width, height)) }
  }

  for width in 880..=1500 by 31 { all.push((width, 1024)) }
  all
}

fn expect_to_fit(tab: BrowserTab, selectors: Str) {
  too_narrow = windows().filter(((width, height)) => {
    tab.resize(width, height)
    tab.overflows_horizontally(css(selectors))
  })

  expect too_narrow == []
}

// Between them, these have the longest best choice, and two-digit changes, luck and points passed
// up.
test "every figure of the notes shows, in any window" {
  set_time_limit(120s)
  number = each(1, 28, 87)
  tab = open_after(six_concerts, number: number, has_touch: each(true, false))
  expect tab.count(css(".notes .data-table")) == 2
  expect_to_fit(tab, ".notebook, .notes, .notes .data-table, .notes :is(tr, td, dl)")
}

fn expect_whole_on_a_phone(tab: BrowserTab, buttons: [Str]) {
  expect not tab.overflows_horizontally(css("html"))
  for button in buttons {
    box = tab.bounding_box(button)
    expect box.x >= 0.0 and box.x + box.width <= 320.0 and not tab.overflows_horizontally(button)
  }
}

test "on a narrow touch phone, the buttons are whole at the end, and with no peppermints left" {
  set_time_limit(120s)
  tab = open_choir(13, has_touch: true)
  tab.resize(320, 568)
  end_early(tab)
  tab.tap("Skip")
  expect_whole_on_a_phone(tab, ["Conduct another", "Challenge a friend", "Go over both concerts"])

  tab.visit("/?choir=1")
  for number in 0..3 {
    tab.tap(seat(number))
    tab.tap("Give a peppermint")
  }

  tab.tap(seat(6))
  expect_whole_on_a_phone(tab, ["Make Amara yawn", "No peppermints left"])
}
