import test_tabs { css, open_tab, wait }
import ./page_helpers { seat, start_yawn }

// The basses run from C to C, and the altos' 1 is the A below middle C.
expect [pitch(3, 1), pitch(3, 6), pitch(1, 1)].map(hertz => hertz.to_fixed(0))
  == ["131", "262", "220"]

test "the sound stays off after a reload" with test_tabs {
  tab = open_tab("/")
  tab.click("Mute")
  tab.reload()
  tab.click("Unmute")
  expect tab.is_visible("Mute")
}

test "every sound can be made in a real browser" with test_tabs {
  set_time_limit(120s)
  tab = open_tab("/?choir=1")
  tab.right_click(seat(0))
  start_yawn(tab, 7)
  wait(2s)
  tab.click("Sing the final chord now")
  tab.click("Sing it")
  wait(6s)
  expect tab.texts(css(".total")) == ["Final chord 31"]
}
