import json
import test_tabs { BrowserTab, css, open_blank_tab, role, wait }
import ./choir { Choir, Seat }
import ./diary { Diary }
import ./forecast { estimate }
import ./game { ChoirNumber, Move }
import ./helpers { choir_of, six_yawners, written_by_hand, yawns }

// `saved` is the diary's text, as an earlier visit left it. The sound is turned off, since a page
// that makes any has to be tested in Chromium, which is slow.
pub fn open_choir(
  number: Int,
  saved: Str? = none,
  browser: Str = "tab",
  has_touch: Bool = false,
) -> BrowserTab {
  tab = open_blank_tab(browser: browser)
  if has_touch { tab.add_touch_screen() }
  tab.store(:local, "muted", "true")
  tab.visit("/?choir={number}")

  // A test can write to `:unsent` only once the page is open.
  if saved is not none {
    tab.store(:unsent, "concerts", saved)
    tab.reload()
  }

  tab
}

pub fn open_choir_one() -> BrowserTab { open_choir(1) }

pub fn open_finished_choir_one() -> BrowserTab {
  open_choir(1, saved: diary_text([(1, yawns(six_yawners))]))
}

pub type Played = (ChoirNumber, List<Move>)

pub const six_concerts: List<Played> = [
  (1, yawns(six_yawners)),
  (87, yawns([18, 16, 16, 16, 16, 17])),
  (13, [:finish]),
  (9, [:yawn(8), :yawn(4), :yawn(1), :yawn(6), :finish]),
  (28, [:yawn(17), :yawn(1), :yawn(10), :yawn(2), :finish]),
  (63, [:finish]),
]

// What's saved once these have been played in order.
pub fn diary_text(played: [Played]) -> Text {
  var saved = Diary()
  for (number, moves) in played {
    for move in moves { expect saved.play(number, move) }
  }

  json.encode(saved)
}

// A digit for each seat, in rows, as in "54435 11364 66654 61311".
pub fn count_in_seats(tab: BrowserTab, selector: Str) -> Text {
  digits = List.filled_by(20, seat => "{tab.count(css("#seat-{seat} {selector}"))}")
  digits.chunks(5).map(row => row.join("")).join(" ")
}

pub fn dice(tab: BrowserTab) -> Text { count_in_seats(tab, ".pip") }

pub fn choir_shown(tab: BrowserTab) -> Choir {
  seats = List.filled_by(20, number => Int(number))
  choir_of(
    dice(tab),
    mints: seats.filter(number => tab.count(css("#seat-{number} .peppermint")) > 0),
  )
}

// Each seat that has its risk written on it, and what's written.
pub fn risks(tab: BrowserTab) -> List<(Int, Text)> {
  all = List.filled_by(20, number => (Int(number), tab.texts(css("#seat-{number} .risk")).join("")))
  all.filter(((_, risk)) => not risk.is_empty())
}

pub fn seat(number: Int) -> Text { css("#seat-{number}") }

pub fn score(tab: BrowserTab) -> Text { tab.texts(css(".score")).join(" ") }

pub fn narration(tab: BrowserTab) -> Text { tab.texts(css(".narration")).join(" ") }

// The forecast's average change, as the podium writes it.
pub fn average(tab: BrowserTab) -> Text { tab.texts(css(".outlook p b")).join(" ") }

pub fn has_left(tab: BrowserTab, amount: Str) -> Bool {
  tab.is_visible(role(:img, "{amount} left"))
}

pub fn start_yawn(tab: BrowserTab, number: Int) {
  tab.click(seat(number))
  tab.click(seat(number))
}

pub fn end_early(tab: BrowserTab) {
  tab.click("Sing the final chord now")
  tab.click("Sing it")
}

// Makes these singers yawn, and waits for the last show to end.
pub fn play_yawns(tab: BrowserTab, seats: [Seat]) {
  for number in seats {
    start_yawn(tab, number)
    wait(30s)
  }
}

// Opens a choir, makes these singers yawn, sings the final chord early and skips the show.
pub fn finish_after(number: Int, seats: [Seat], browser: Str = "tab") -> BrowserTab {
  tab = open_choir(number, browser: browser)
  play_yawns(tab, seats)
  end_early(tab)
  tab.click("Skip")
  tab
}

// Plays choir 1's concert, and returns as its last yawn begins.
pub fn play_to_last_yawn(tab: BrowserTab) {
  play_yawns(tab, six_yawners[..5])
  start_yawn(tab, six_yawners[5])
}

// Points at a singer. What the page then says has to follow from `shown` alone, which leaves no
// room for the real rolls.
pub fn expect_honest_forecast(tab: BrowserTab, shown: Choir, first: Seat) {
  tab.press("escape")
  tab.hover("New choir")
  tab.hover(seat(first))
  if shown.has_mint[first] {
    expect risks(tab).is_empty() and tab.count(css(".outlook")) == 0
    return
  }

  odds = estimate(shown, first)
  others = List.filled_by(20, other => Seat(other)).filter(other => other != first)
  labeled = others.filter(other => odds.risk(other) >= 3)
  expect risks(tab) == labeled.map(other => (Int(other), "{odds.risk(other)}%"))
  sleepy = others.filter(other => odds.risk(other) >= 10)
  expect tab.count(css(".stage .drowsy")) == sleepy.size
  expect sleepy.all(other => tab.count(css("#seat-{other} .drowsy")) == 1)
  changes = odds.changes.map(change => F64(change) / 100.0) + [F64(odds.changes.sum()) / 600.0]
  expect tab.texts(css(".outlook b")) == changes.map(change => written_by_hand(change))
}

pub fn is_on_screen(tab: BrowserTab, selector: Str, height: Int) -> Bool {
  box = tab.bounding_box(css(selector))
  box.y >= 0.0 and box.y + box.height <= F64(height)
}

// A part that's beside the window isn't in view either, so the page mustn't be wider than that.
pub fn expect_in_view(tab: BrowserTab, selectors: [Str], height: Int) {
  expect selectors.filter(selector => not is_on_screen(tab, selector, height)).is_empty()
  expect not tab.overflows_horizontally(css("html"))
}

// Opens "Your concerts", and waits until its figures have filled in.
pub fn open_record(tab: BrowserTab) {
  tab.click("Your concerts")
  wait(5s)
}

pub fn record_rows(tab: BrowserTab) -> List<Text> { tab.texts(css(".history tbody tr:has(a)")) }

pub fn listed_choirs(tab: BrowserTab) -> Text {
  tab.texts(css(".history .row-link")).join(" ").replace("Choir ", "")
}

pub fn record_counts(tab: BrowserTab) -> Text { tab.texts(css(".counts")).join(" ") }
