// From 320 pixels wide up, with touch or a mouse, nothing has to be scrolled sideways.
import test_tabs { BrowserTab, becomes_true, css, wait }
import ./game { Move }
import ./page_helpers {
  diary_text, end_early, expect_in_view, has_left, narration, open_choir, open_choir_one,
  open_finished_choir_one, open_record, seat, six_concerts, start_yawn,
}

with test_tabs

// The height decides which layout there is, and how wide it may grow. The page is narrowest at 305,
// which is what a scroll bar leaves of 320, and then wherever a new layout begins.
fn windows(wide_step: Int) -> List<(Int, Int)> {
  var all = List<(Int, Int)>()
  for width in [305, 320, 360, 559, 560, 767, 768, 880] {
    for height in [320, 600] { all.push((width, height)) }
  }

  for width in 880..=1500 by wide_step { all.push((width, 1024)) }
  all
}

fn expect_to_fit(tab: BrowserTab, selectors: Str, wide_step: Int = 300) {
  too_narrow = windows(wide_step).filter(((width, height)) => {
    tab.resize(width, height)
    tab.overflows_horizontally(css(selectors))
  })

  expect too_narrow == []
}

// Between them, these have the longest best choice, and two-digit changes, luck and points passed
// up.
test "every figure of the notes shows, in any window" {
  set_time_limit(120s)
  number = each(1, 28, 87)
  tab = open_choir(number, saved: diary_text(six_concerts), has_touch: each(true, false))
  expect tab.count(css(".notes .data-table")) == 2
  expect_to_fit(tab, ".notebook, .notes, .notes .data-table, .notes :is(tr, td, dl)", wide_step: 31)
}

type Sight =
  | deal
  | forecast
  | mint_given
  | mint_eaten
  | no_mints_left
  | high_score
  | yawn
  | question
  | scoring
  | replay
  | review
  | look_back
  | rules
  | record
  | alerts

// Amara has the widest name, choir 28 ends with a score of three digits, and all four rows of choir
// 11 are on one line of the chart.
fn open_at(sight: Sight, has_touch: Bool) -> BrowserTab {
  moves: List<Move> = match sight {
    :mint_given => [:give_mint(6)]
    :mint_eaten => [:give_mint(6), :yawn(0)]
    :no_mints_left => [:give_mint(0), :give_mint(1), :give_mint(2)]
    :high_score | :scoring | :replay => [:yawn(17), :yawn(1), :yawn(10), :yawn(2)]
    :review | :look_back => [:yawn(17), :yawn(1), :yawn(10), :yawn(2), :finish]
    else => []
  }

  saved = diary_text([(99_999_999, [:yawn(0)]), (1, [:finish]), (28, moves)])
  tab = open_choir(28, saved: saved, has_touch: has_touch)
  match sight {
    :deal => tab.visit("/?choir=11")
    :review => {}
    :forecast | :mint_given | :mint_eaten | :no_mints_left | :high_score => tab.click(seat(6))
    :yawn => start_yawn(tab, 6)
    :question => tab.click("Sing the final chord now")
    :scoring => end_early(tab)
    :replay => {
      end_early(tab)
      expect becomes_true(10s, () => tab.count(css(".banner")) == 1)
    }
    :look_back => tab.click("4. Selma")
    :rules => tab.click("How to play")
    :record => {
      tab.click("Your concerts")
      wait(1s)
    }
    :alerts => {
      tab.store(:unsent, "concerts", "[nonsense")
      tab.visit("/?choir=banana")
    }
  }

  tab
}

// The singers may overhang their places, so of the stage only the plaques are measured.
test "at every point in a concert, all that's on the page fits any window" {
  set_time_limit(120s)
  tab = open_at(each(Sight.all), each(true, false))
  expect_to_fit(
    tab,
    "html, header, dialog, .alert, .data-table, .plaque, .wings *, footer, footer *",
  )
}

fn expect_whole_on_a_phone(tab: BrowserTab, buttons: [Str]) {
  expect not tab.overflows_horizontally(css("html"))
  for button in buttons {
    box = tab.bounding_box(button)
    expect box.x >= 0.0 and box.x + box.width <= 320.0 and not tab.overflows_horizontally(button)
  }
}

test "on a narrow touch phone, the buttons are whole at the end, and with no peppermints left" {
  set_time_limit(120s)
  tab = open_choir(13, has_touch: true)
  tab.resize(320, 568)
  end_early(tab)
  tab.tap("Skip")
  expect_whole_on_a_phone(tab, ["Conduct another", "Challenge a friend", "Go over both concerts"])

  tab.visit("/?choir=1")
  for number in 0..3 {
    tab.tap(seat(number))
    tab.tap("Give a peppermint")
  }

  tab.tap(seat(6))
  expect_whole_on_a_phone(tab, ["Make Amara yawn", "No peppermints left"])
}

test "the page fits a phone, and a finger can play it" {
  set_time_limit(120s)
  tab = open_choir_one()
  tab.resize(360, 700)
  tab.tap(seat(7))
  expect narration(tab) == "If Alba yawns…" and has_left(tab, "6 yawns")
  expect not tab.overflows_horizontally(css("html"))
    and not tab.overflows_horizontally(css(".plaque"))
  button = tab.bounding_box("Make Alba yawn")
  expect button.y + button.height <= 700.0
  tab.tap(seat(7))
  expect has_left(tab, "5 yawns")
}

test "a button leads to the notes, and they fit any window" {
  set_time_limit(120s)
  tab = open_finished_choir_one()
  for width in [320, 767, 768, 880, 1280] {
    tab.resize(width, 640)
    tab.click("Go over both concerts")
    expect 0.0 <= tab.bounding_box(css(".player h2")).y < 300.0
    expect not tab.overflows_horizontally(css("html"))
    expect not tab.overflows_horizontally(css(".data-table"))
  }
}

test "on a sideways tablet, the points passed up show without scrolling" {
  set_time_limit(120s)
  tab = open_choir(28, saved: diary_text(six_concerts), has_touch: each(true, false))
  for (width, height) in [(1180, 820), (1280, 800), (1366, 1024)] {
    tab.resize(width, height)
    tab.click("Go over both concerts")
    expect tab.texts(css(".player td:last-child")) == ["5.0", "3.0", "3.1", "7.9", "0.0"]
    expect tab.texts(css(".understudy td:last-child")) == ["0.0", "0.0", "0.0", "0.0", "0.0"]
    expect not tab.overflows_horizontally(css("html, .data-table"))
  }
}

test "in any window, the counts and every figure can be read without scrolling sideways" {
  set_time_limit(120s)
  tab = open_choir(201, saved: diary_text(six_concerts + [(20270228, [:yawn(0)])]))
  open_record(tab)
  for (width, height) in [
    (320, 480), (360, 640), (568, 320), (768, 1024), (800, 360), (1280, 800),
  ] {
    tab.resize(width, height)
    expect_in_view(tab, [".counts", ".history footer"], height)
    frame = tab.bounding_box(css(".counts"))
    expect frame.x >= 0.0 and frame.x + frame.width <= F64(width)
    for box in tab.bounding_boxes(css(".history b, .history .blank, .history .row-link")) {
      expect box.x >= frame.x and box.x + box.width <= frame.x + frame.width
    }

    for part in [".history", ".history div:has(> table)", ".history td"] {
      expect not tab.overflows_horizontally(css(part))
    }
  }
}
