import test_tabs { BrowserTab, becomes_true, css, wait }
import ./page_helpers {
  end_early, expect_in_view, is_on_screen, open_choir_one, open_finished_choir_one, score, seat,
  start_yawn,
}

with test_tabs

test "on a phone held sideways, the replay can be seen after a concert is ended early" {
  set_time_limit(120s)
  tab = open_choir_one()
  tab.resize(844, 390)
  start_yawn(tab, 15)
  wait(5s)
  end_early(tab)
  expect becomes_true(10s, () => tab.is_visible("Replay of yawn 1"))
  expect is_on_screen(tab, ".stage", 390) and is_on_screen(tab, ".banner", 390)
}

test "in any window, each show brings the whole stage into view" {
  set_time_limit(120s)
  (width, height) = each((320, 480), (360, 640), (667, 375), (932, 430), (1280, 500))
  tab = open_choir_one()
  tab.resize(width, height)

  // Bruno is in the bottom row, so the focus that follows the yawn leaves the top row hidden.
  tab.click(seat(15))
  tab.focus("Sing the final chord now")
  tab.click("Make Bruno yawn")
  expect is_on_screen(tab, ".stage", height)
  wait(5s)
  end_early(tab)
  expect is_on_screen(tab, ".stage", height)
  expect becomes_true(10s, () => tab.is_visible("Replay of yawn 1"))
  expect is_on_screen(tab, ".stage", height) and is_on_screen(tab, ".banner", height)
  tab.click("Skip")
  tab.focus("Challenge a friend")
  tab.click("Replay")
  expect is_on_screen(tab, ".stage", height) and is_on_screen(tab, ".banner", height)
}

test "on a phone held sideways, the forecast and its buttons are beside the stage" {
  set_time_limit(120s)
  (width, height) = each((800, 360), (568, 320), (748, 280), (932, 430))
  tab = open_choir_one()
  tab.resize(width, height)
  for number in [0, 18] {
    tab.tap(seat(number))
    expect_in_view(tab, [".stage", ".scoreboard", ".outlook", ".moves"], height)
  }

  stage = tab.bounding_box(css(".stage"))
  expect tab.bounding_box(css(".podium")).x >= stage.x + stage.width
}

test "in any window, a look back has the stage and its controls in view, and a finger can work it" {
  set_time_limit(120s)
  tab = open_finished_choir_one()
  for (width, height) in [(320, 480), (360, 640), (568, 320), (800, 360), (800, 600), (1280, 500)] {
    tab.resize(width, height)
    together: List<Str> = [".stage", ".banner", ".scoreboard", ".bookmark", ".steps"]

    // Any part of a line can be pressed.
    tab.focus("6. Bruno")
    row = tab.bounding_box(css(".understudy tbody tr:last-child"))
    tab.finger_down(css(".understudy tbody tr:last-child"), row.width - 20.0, 10.0)
    tab.finger_up()
    expect score(tab) == "59"
    expect_in_view(tab, together, height)
    if min(width, height) >= 360 { expect_in_view(tab, [".outlook"], height) }

    for control in ["Line before", seat(0), "Play the chain"] {
      tab.tap(control)
      expect_in_view(tab, together, height)
    }

    tab.tap("Back to your final chord")
    expect score(tab) == "23" and is_on_screen(tab, ".stage", height)
  }
}

fn is_banner_clear(tab: BrowserTab) -> Bool {
  banner = tab.bounding_box(css(".banner"))
  parts = tab.bounding_boxes(css(".stage .head, .stage .die"))
  parts.size == 40 and parts.all(part => not part.overlaps(banner))
}

test "the banner of a look back is in view, and covers no singer's head or die" {
  set_time_limit(120s)
  tab = open_finished_choir_one()
  for (width, height) in [(800, 360), (568, 320), (932, 430), (360, 640), (1280, 800)] {
    tab.resize(width, height)
    tab.click("6. Bruno")
    for _ in 0..6 {
      expect is_banner_clear(tab) and is_on_screen(tab, ".banner", height)
      tab.press_in("Line before", "enter")
    }
  }
}
