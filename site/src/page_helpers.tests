import json
import test_tabs { BrowserTab, css, open_blank_tab, role, wait }
import ./choir { Choir, Seat }
import ./diary { Diary }
import ./forecast { estimate }
import ./game { ChoirNumber, Move }
import ./helpers { choir_of }
import ./words

// Most page tests use choir 1. These are its deal, and what each seat would roll in each yawn:
//
//     deal  54435 11364 66654 61311
//     1     25614 51511 62512 62245
//     2     33561 34252 13151 45644
//     3     23562 12532 44511 34634
//     4     33613 23456 66364 14314
//     5     62232 12115 14232 55652
//     6     65523 45354 11265 51661
pub fn open_choir_one() -> BrowserTab { open_choir(1) }

// The sound is turned off, since a page that makes any has to be tested in Chromium, which is slow.
pub fn open_choir(number: Int, browser: Str = "tab", has_touch: Bool = false) -> BrowserTab {
  tab = open_blank_tab(browser: browser)
  if has_touch { tab.add_touch_screen() }
  tab.store(:local, "muted", "true")
  tab.visit("/?choir={number}")
  tab
}

pub type Played = (ChoirNumber, List<Move>)

pub const six_concerts: List<Played> = [
  (1, [:yawn(7), :yawn(4), :yawn(3), :yawn(13), :yawn(18), :yawn(0)]),
  (87, [:yawn(18), :yawn(16), :yawn(16), :yawn(16), :yawn(16), :yawn(17)]),
  (13, [:finish]),
  (9, [:yawn(8), :yawn(4), :yawn(1), :yawn(6), :finish]),
  (28, [:yawn(17), :yawn(1), :yawn(10), :yawn(2), :finish]),
  (63, [:finish]),
]

// What's saved once these have been played in order.
pub fn diary_text(played: [Played]) -> Text {
  var saved = Diary()
  for (number, moves) in played {
    for move in moves { expect saved.play(number, move) }
  }

  json.encode(saved)
}

// Opens a choir, in a browser where these have been played in order.
pub fn open_after(played: [Played], number: Int = 201, has_touch: Bool = false) -> BrowserTab {
  tab = open_choir(number, has_touch: has_touch)
  tab.store(:unsent, "concerts", diary_text(played))
  tab
}

// A digit for each seat, in rows, as in "54435 11364 66654 61311".
pub fn count_in_seats(tab: BrowserTab, selector: Str) -> Text {
  digits = List.filled_by(20, seat => "{tab.count(css("#seat-{seat} {selector}"))}")
  digits.chunks(5).map(row => row.join("")).join(" ")
}

pub fn dice(tab: BrowserTab) -> Text { count_in_seats(tab, ".pip") }

pub fn choir_shown(tab: BrowserTab) -> Choir {
  seats = List.filled_by(20, number => Int(number))
  choir_of(
    dice(tab),
    mints: seats.filter(number => tab.count(css("#seat-{number} .peppermint")) > 0),
  )
}

// Each seat that has its risk written on it, and what's written.
pub fn risks(tab: BrowserTab) -> List<(Int, Text)> {
  all = List.filled_by(20, number => (Int(number), tab.texts(css("#seat-{number} .risk")).join("")))
  all.filter(((_, risk)) => not risk.is_empty())
}

pub fn seat(number: Int) -> Text { css("#seat-{number}") }

pub fn score(tab: BrowserTab) -> Text { tab.texts(css(".score")).join(" ") }

pub fn narration(tab: BrowserTab) -> Text { tab.texts(css(".narration")).join(" ") }

pub fn tells_of_damage(tab: BrowserTab) -> Bool {
  tab.texts(role(:alert)).any(text => text.contains("Something saved couldn’t be read"))
}

pub fn has_left(tab: BrowserTab, amount: Str) -> Bool {
  tab.is_visible(role(:img, "{amount} left"))
}

pub fn start_yawn(tab: BrowserTab, number: Int) {
  tab.click(seat(number))
  tab.click(seat(number))
}

pub fn end_early(tab: BrowserTab) {
  tab.click("Sing the final chord now")
  tab.click("Sing it")
}

// Makes these singers yawn, and waits for the last show to end.
pub fn play_yawns(tab: BrowserTab, seats: [Int]) {
  for number in seats {
    start_yawn(tab, number)
    wait(30s)
  }
}

// Opens choir 1 as an earlier visit left it, after the yawns of `play_six_yawns`.
pub fn open_saved_concert() -> BrowserTab {
  moves = [7, 4, 3, 13, 18, 0].map(number => "\{\"yawn\":{number}}").join(",")
  tab = open_choir_one()
  tab.store(:unsent, "concerts", `{"entries":[{"number":1,"moves":[` + moves + "]}]}")
  tab.reload()
  tab
}

// Points at a singer. What the page then says has to follow from `shown` alone, which leaves no
// room for the real rolls.
pub fn expect_honest_forecast(tab: BrowserTab, shown: Choir, first: Seat) {
  tab.press("escape")
  tab.hover("New choir")
  tab.hover(seat(first))
  if shown.has_mint[first] {
    expect risks(tab).is_empty() and tab.count(css(".outlook")) == 0
    return
  }

  odds = estimate(shown, first)
  others = List.filled_by(20, other => Seat(other)).filter(other => other != first)
  labeled = others.filter(other => odds.risk(other) >= 3)
  expect risks(tab) == labeled.map(other => (Int(other), "{odds.risk(other)}%"))
  sleepy = others.filter(other => odds.risk(other) >= 10)
  expect tab.count(css(".stage .drowsy")) == sleepy.size
  expect sleepy.all(other => tab.count(css("#seat-{other} .drowsy")) == 1)
  changes = odds.changes.map(change => F64(change) / 100.0) + [F64(odds.changes.sum()) / 600.0]
  expect tab.texts(css(".outlook b")) == changes.map(change => words.signed(change, places: 1))
}

// Plays choir 1 to its last yawn, which has only just begun. By hand, the dice end up as
// 64461 11534 66364 61351, and the longest chain is the fourth: Titus, Toby and Bo.
pub fn play_six_yawns(tab: BrowserTab) {
  for number in [7, 4, 3, 13, 18] {
    start_yawn(tab, number)
    wait(5s)
  }

  start_yawn(tab, 0)
}

pub fn is_on_screen(tab: BrowserTab, selector: Str, height: Int) -> Bool {
  box = tab.bounding_box(css(selector))
  box.y >= 0.0 and box.y + box.height <= F64(height)
}

pub fn expect_in_view(tab: BrowserTab, selectors: [Str], height: Int) {
  expect selectors.filter(selector => not is_on_screen(tab, selector, height)).is_empty()
  expect not tab.overflows_horizontally(css("html"))
}
