import test_tabs { BrowserTab, css, role }

// A digit for each seat, in rows, as in "54435 11364 66654 61311".
pub fn count_in_seats(tab: BrowserTab, selector: Str) -> Text {
  digits = List.filled_by(20, seat => "{tab.count(css("#seat-{seat} {selector}"))}")
  digits.chunks(5).map(row => row.join("")).join(" ")
}

pub fn dice(tab: BrowserTab) -> Text { count_in_seats(tab, ".pip") }

pub fn seat(number: Int) -> Text { css("#seat-{number}") }

pub fn score(tab: BrowserTab) -> Text { tab.texts(css(".score")).join(" ") }

pub fn narration(tab: BrowserTab) -> Text { tab.texts(css(".narration")).join(" ") }

pub fn has_left(tab: BrowserTab, amount: Str) -> Bool {
  tab.is_visible(role(:img, "{amount} left"))
}

pub fn start_yawn(tab: BrowserTab, number: Int) {
  tab.click(seat(number))
  tab.click(seat(number))
}
