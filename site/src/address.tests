import test_tabs { BrowserTab, open_blank_tab, open_tab, role, wait }
import ./game { Move }
import ./page_helpers { diary_text, dice, finish_after, narration, open_choir, score, start_yawn }

with test_tabs

expect choir_for(Date { year: 2027, month: 1, day: 8 }) == 20270108
expect ["0", "-1", "100000000", "seven", ""].all(text => parse_number(text) is none)

test "the page opens on the choir for the player's own date" {
  expect dice(open_tab("/")) == dice(open_tab("/?choir=20270301"))
  tab = open_blank_tab(browser: "honolulu")
  tab.set_time_zone("Pacific/Honolulu")
  tab.visit("/")
  expect tab.is_visible("Tonight’s choir") and dice(tab) == dice(open_tab("/?choir=20270228"))
}

test "an address that names no choir says so" {
  tab = open_tab("/?choir={each("banana", "0", "100000000")}")
  expect tab.texts(role(:alert)) == ["There’s no choir with that number, so here is tonight’s."]
  expect tab.is_visible("Tonight’s choir")
}

test "the highest number has a choir" {
  tab = open_choir(99_999_999)
  expect dice(tab) == "66113 12453 52611 23344" and score(tab) == "41"
  expect tab.count(role(:alert)) == 0
}

// The clock starts just after 09:00 on 1 March.
test "at any hour, only that day's choir is called tonight's, and no game is interrupted" {
  set_time_limit(120s)
  first = open_choir(20270301)
  first.visit("/")
  start_yawn(first, 7)
  wait(5m)
  playing = dice(first)
  tabs = [first, open_choir(20270302), open_choir(20270303)]
  for hour in 10..=50 {
    wait(1h)
    for day, tab in tabs {
      expect tab.is_visible("Tonight’s choir") == (day == hour / 24)
    }

    expect dice(first) == playing
  }
}

// A page seeds its random numbers from the test's, so with this every tab draws the same ones.
type SameSeed {}

SameSeed is Random {
  fn below(self, _n: Int) -> Int { 0 }
  fn bytes(self, n: Int) -> List<u8> { List.filled(n, u8(1)) }
}

// Presses "New choir" twice in another browser, to learn what a tab is about to draw. What the page
// shows may use up random numbers too, so both have to be at the same point in a concert.
fn rehearse_draws(rehearsal: BrowserTab) -> List<ChoirNumber> {
  List.filled_by(2, _ => {
    rehearsal.click("New choir")
    ChoirNumber(rehearsal.address().replace("/?choir=", "").to_int() else panic("it has a number"))
  })
}

test "conducting another choir doesn't open one that's finished" with Random = SameSeed {} {
  draws = rehearse_draws(finish_after(1, [], browser: "rehearsal"))
  tab = finish_after(draws[0], [])
  tab.click("Conduct another")
  expect narration(tab) == "Choose a singer to reroll."
  expect tab.address() == "/?choir={draws[1]}"
}

test "a new choir is the first to be drawn that's neither open nor in the diary"
    with Random = SameSeed {} {
  (is_open, is_known) = (each(false, true), each(false, true))
  move = each(Move.yawn(7), Move.give_mint(7), Move.finish)

  // Choirs 1 and 2 aren't drawn, so they can stand in for the first draw.
  stand_in: ChoirNumber = if is_open and is_known { 1 } else { 2 }
  draws =
    rehearse_draws(open_choir(1, saved: diary_text([(stand_in, [move])]), browser: "rehearsal"))
  open = if is_open { draws[0] } else { 1 }
  known = if is_known { draws[0] } else { 2 }
  tab = open_choir(open, saved: diary_text([(known, [move])]))
  tab.click("New choir")
  expect tab.address() == "/?choir={if is_open or is_known { draws[1] } else { draws[0] }}"
}
