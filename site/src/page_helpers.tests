import test_tabs { BrowserTab, css, open_blank_tab, role, wait }
import ./choir { Choir }
import ./helpers { choir_of }

// Most page tests use choir 1. These are its deal, and what each seat would roll in each yawn:
//
//     deal  54435 11364 66654 61311
//     1     25614 51511 62512 62245
//     2     33561 34252 13151 45644
//     3     23562 12532 44511 34634
//     4     33613 23456 66364 14314
//     5     62232 12115 14232 55652
//     6     65523 45354 11265 51661
//
// The sound is turned off, since a page that makes any has to be tested in Chromium, which is slow.
pub fn open_choir_one() -> BrowserTab {
  tab = open_blank_tab()
  tab.store(:local, "muted", "true")
  tab.visit("/?choir=1")
  tab
}

// A digit for each seat, in rows, as in "54435 11364 66654 61311".
pub fn count_in_seats(tab: BrowserTab, selector: Str) -> Text {
  digits = List.filled_by(20, seat => "{tab.count(css("#seat-{seat} {selector}"))}")
  digits.chunks(5).map(row => row.join("")).join(" ")
}

pub fn dice(tab: BrowserTab) -> Text { count_in_seats(tab, ".pip") }

pub fn choir_shown(tab: BrowserTab) -> Choir {
  seats = List.filled_by(20, number => Int(number))
  choir_of(
    dice(tab),
    mints: seats.filter(number => tab.count(css("#seat-{number} .peppermint")) > 0),
  )
}

// Each seat that has its risk written on it, and what's written.
pub fn risks(tab: BrowserTab) -> List<(Int, Text)> {
  all = List.filled_by(20, number => (Int(number), tab.texts(css("#seat-{number} .risk")).join("")))
  all.filter(((_, risk)) => not risk.is_empty())
}

pub fn seat(number: Int) -> Text { css("#seat-{number}") }

pub fn score(tab: BrowserTab) -> Text { tab.texts(css(".score")).join(" ") }

pub fn narration(tab: BrowserTab) -> Text { tab.texts(css(".narration")).join(" ") }

pub fn has_left(tab: BrowserTab, amount: Str) -> Bool {
  tab.is_visible(role(:img, "{amount} left"))
}

pub fn start_yawn(tab: BrowserTab, number: Int) {
  tab.click(seat(number))
  tab.click(seat(number))
}

// Plays choir 1 to its last yawn, which has only just begun. By hand, the dice end up as
// 64461 11534 66364 61351, and the longest chain is the fourth: Titus, Toby and Bo.
pub fn play_six_yawns(tab: BrowserTab) {
  for number in [7, 4, 3, 13, 18] {
    start_yawn(tab, number)
    wait(5s)
  }

  start_yawn(tab, 0)
}
