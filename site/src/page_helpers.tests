import test_tabs { BrowserTab, css, role, wait }

// A digit for each seat, in rows, as in "54435 11364 66654 61311".
pub fn count_in_seats(tab: BrowserTab, selector: Str) -> Text {
  digits = List.filled_by(20, seat => "{tab.count(css("#seat-{seat} {selector}"))}")
  digits.chunks(5).map(row => row.join("")).join(" ")
}

pub fn dice(tab: BrowserTab) -> Text { count_in_seats(tab, ".pip") }

pub fn seat(number: Int) -> Text { css("#seat-{number}") }

pub fn score(tab: BrowserTab) -> Text { tab.texts(css(".score")).join(" ") }

pub fn narration(tab: BrowserTab) -> Text { tab.texts(css(".narration")).join(" ") }

pub fn has_left(tab: BrowserTab, amount: Str) -> Bool {
  tab.is_visible(role(:img, "{amount} left"))
}

pub fn start_yawn(tab: BrowserTab, number: Int) {
  tab.click(seat(number))
  tab.click(seat(number))
}

// Plays choir 1 to its last yawn, which has only just begun. By hand, the dice end up as
// 64461 11534 66364 61351, and the longest chain is the fourth: Titus, Toby and Bo.
pub fn play_six_yawns(tab: BrowserTab) {
  for number in [7, 4, 3, 13, 18] {
    start_yawn(tab, number)
    wait(5s)
  }

  start_yawn(tab, 0)
}
