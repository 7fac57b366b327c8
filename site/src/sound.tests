import test_tabs { open_tab }

// The basses run from C to C, and the altos' 1 is the A below middle C.
expect [pitch(3, 1), pitch(3, 6), pitch(1, 1)].map(hertz => hertz.to_fixed(0))
  == ["131", "262", "220"]

test "the sound stays off after a reload" with test_tabs {
  tab = open_tab("/")
  tab.click("Mute")
  tab.reload()
  tab.click("Unmute")
  expect tab.is_visible("Mute")
}
