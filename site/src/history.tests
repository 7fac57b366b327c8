import test_tabs { BrowserTab, becomes_true, css, wait }
import ./choir { Seat }
import ./game { ChoirNumber, Move }
import ./helpers { final_dice, six_yawners }
import ./page_helpers {
  Played, diary_text, dice, end_early, expect_in_view, listed_choirs, narration, open_choir,
  open_choir_one, open_finished_choir_one, open_record, play_yawns, record_counts, record_rows,
  score, seat, six_concerts,
}

with test_tabs

fn sort_by(tab: BrowserTab, heading: Str) { tab.click(css(".history th button", text: heading)) }

test "past concerts are listed with the latest first, and each can be opened again" {
  set_time_limit(120s)
  tab = open_choir_one()
  play_yawns(tab, six_yawners)

  // Choir 2 is dealt 15255 24245 53566 15533, which is a trio and three rows of two duets.
  tab.visit("/?choir=2")
  tab.right_click(seat(0))
  for is_reloaded in [false, true] {
    if is_reloaded { tab.reload() }
    open_record(tab)
    expect record_rows(tab) == ["Choir 2 6 yawns left 0 31 — —", "Choir 1 Finished 3 23 59 −36"]
    expect record_counts(tab) == "You’re ahead in 0, behind in 1 and level in 0, with 1 unfinished."
  }

  tab.click(css("a", text: "Choir 1"))
  expect dice(tab) == final_dice and tab.count(css(".history")) == 0
}

test "an empty list says so, and leads to tonight's choir" {
  tab = open_choir_one()
  tab.click("Your concerts")
  expect tab.is_visible("Make a singer yawn, and your first concert will be here.")
  expect tab.count(css(".counts")) == 0
  tab.click("Go to tonight’s choir")
  expect tab.is_visible("Tonight’s choir") and tab.count(css(".history")) == 0
}

test "a tab that's been open since yesterday leads to the new day's choir" {
  set_time_limit(120s)
  tab = open_choir_one()
  wait(24h)
  tab.click("Your concerts")
  tab.click("Go to tonight’s choir")
  expect tab.address() == "/?choir=20270302"
}

test "each row has the understudy's score and the lead, as the concert's own verdict does" {
  set_time_limit(120s)
  tab = open_choir(201, saved: diary_text(six_concerts))
  open_record(tab)
  expect listed_choirs(tab) == "63 28 9 13 87 1"
  expect record_counts(tab) == "You’re ahead in 2, behind in 3 and level in 1."
  expect tab.texts(css("td .ahead")) == ["+13", "+5"]
  expect tab.texts(css("td .behind")) == ["−6", "−48", "−36"]
  expected: List<(Int, Str, Str, Str)> = [
    (63, "26 13", "+13", "You beat the understudy by 13."),
    (28, "105 100", "+5", "You beat the understudy by 5."),
    (9, "52 58", "−6", "The understudy won by 6."),
    (13, "27 27", "±0", "you tied with the understudy."),
    (87, "31 79", "−48", "The understudy won by 48."),
    (1, "23 59", "−36", "The understudy won by 36."),
  ]
  for at, (number, scores, lead, verdict) in expected {
    expect record_rows(tab)[at].ends_with(" {scores} {lead}")
    tab.click(css("a", text: "Choir {number}"))
    expect narration(tab).ends_with(verdict)
    expect tab.texts(css(".figures dd"))[1..].join(" ") == scores
    open_record(tab)
  }
}

test "both columns sort as numbers, with an unfinished concert last, and nothing is saved" {
  set_time_limit(120s)
  tab = open_choir(201, saved: diary_text(six_concerts + [(2, [:yawn(0)])]))
  saved = tab.stored(:unsent, "concerts")
  open_record(tab)
  sort_by(tab, "Lead")
  expect listed_choirs(tab) == "87 1 9 13 28 63 2"
  sort_by(tab, "Lead")
  expect listed_choirs(tab) == "63 28 13 9 1 87 2"
  sort_by(tab, "Understudy")
  expect listed_choirs(tab) == "63 13 9 1 87 28 2"
  expect record_counts(tab) == "You’re ahead in 2, behind in 3 and level in 1, with 1 unfinished."
  tab.click(css("a", text: "Choir 28"))
  expect narration(tab) == "Bravo! You beat the understudy by 5."
  open_record(tab)
  expect listed_choirs(tab) == "2 63 28 9 13 87 1"
  expect saved is not none and tab.stored(:unsent, "concerts") == saved
}

test "each kind of verdict comes at its own lead, and the list sorts by the longest chain" {
  set_time_limit(120s)
  tab = open_choir_one()
  concerts: List<(Int, List<Seat>, Str, Str)> = [
    (47, [13], "50 30", "A standing ovation! You beat the understudy by 20."),
    (13, [5, 6], "46 27", "Bravo! You beat the understudy by 19."),
    (1, [4], "40 59", "Polite applause. The understudy won by 19."),
    (2, [], "31 51", "The audience has nodded off. The understudy won by 20."),
  ]
  for (number, yawners, scores, verdict) in concerts {
    tab.visit("/?choir={number}")
    play_yawns(tab, yawners)
    end_early(tab)
    tab.click("Skip")
    expect tab.texts(css(".figures dd"))[1..].join(" ") == scores and narration(tab) == verdict
  }

  open_record(tab)
  expect listed_choirs(tab) == "2 1 13 47"
  sort_by(tab, "Longest chain")
  expect listed_choirs(tab) == "2 47 1 13"
}

test "the list has the final figures during a look back, and doesn't end it" {
  tab = open_finished_choir_one()
  tab.click("6. Bruno")
  open_record(tab)
  expect record_rows(tab) == ["Choir 1 Finished 3 23 59 −36"]
  if each(false, true) { tab.click("Close") } else { tab.press("escape") }
  expect tab.is_visible("The understudy’s concert, line 6 of 6") and score(tab) == "59"
}

test "an open list follows another tab, and keeps the score of a choir that's begun afresh secret" {
  set_time_limit(120s)
  (tab, other) = (open_finished_choir_one(), open_choir(63))
  other.right_click(seat(0))
  open_record(tab)
  expect record_rows(tab)[0] == "Choir 63 6 yawns left 0 26 — —"
  end_early(other)
  wait(1s)
  expect record_rows(tab) == ["Choir 63 Finished 0 26 13 +13", "Choir 1 Finished 3 23 59 −36"]
  expect record_counts(tab) == "You’re ahead in 1, behind in 1 and level in 0."
  tab.store(:unsent, "concerts", `{"entries":[{"number":1,"moves":[{"yawn":7}]}]}`)
  wait(1s)
  expect record_rows(tab) == ["Choir 1 5 yawns left 1 31 — —"]
  expect record_counts(tab) == "You’re ahead in 0, behind in 0 and level in 0, with 1 unfinished."
}

fn sung_at_once(count: Int) -> List<Played> {
  List.filled_by(count, at => (ChoirNumber(at + 1), [Move.finish]))
}

test "the list can be scrolled, closed or left for a concert while its figures fill in" {
  set_time_limit(120s)
  tab = open_choir(201, saved: diary_text(sung_at_once(200)))
  tab.click("Your concerts")
  expect record_rows(tab)[0] == "Choir 200 Finished 0 19 … …"
  expect record_counts(tab) == "Working out your record… 200 to go"
  wait(50ms)
  tab.click("Close")
  tab.click("Your concerts")
  expect record_rows(tab)[0] == "Choir 200 Finished 0 19 40 −21"
    and record_counts(tab).starts_with("Working")

  // New figures don't move the list.
  tab.scroll_by(css("a", text: "Choir 199"), 0.0, 1200.0)
  wait(50ms)
  link = css("a", text: "Choir 168")
  place = tab.bounding_box(link)
  wait(300ms)
  expect tab.bounding_box(link) == place and record_rows(tab).any(row => row.ends_with("−65"))
  expect record_counts(tab).starts_with("Working")
  tab.click(link)
  expect narration(tab).ends_with("The understudy won by 65.")
}

test "a full diary has no counts but the whole ones, and the oldest concert is still the next to go" {
  set_time_limit(5m)
  whole = "You’re ahead in 7, behind in 187 and level in 6."
  tab = open_choir(201, saved: diary_text(sung_at_once(200)))
  tab.click("Your concerts")
  sort_by(tab, "Lead")
  expect becomes_true(5s, () => not record_counts(tab).starts_with("Working out your record…"))
  expect record_counts(tab) == whole
  expect listed_choirs(tab).starts_with("168 ") and record_rows(tab)[0].ends_with(" −65")
  tab.click("Close")

  end_early(tab)
  open_record(tab)
  expect record_rows(tab)[..2]
    == ["Choir 201 Finished 0 56 92 −36", "Choir 200 Finished 0 19 40 −21"]
  expect record_counts(tab) == whole
  tab.scroll_by(css("a", text: "Choir 199"), 0.0, 20_000.0)
  wait(1s)
  expect listed_choirs(tab).ends_with(" 4 3 2")
}

test "on a phone, a long list can be sorted and scrolled to its end" {
  set_time_limit(120s)
  tab = open_choir(201, saved: diary_text(sung_at_once(200)))
  tab.resize(360, 640)
  open_record(tab)
  tab.type(css(".history select"), "Lead, descending")
  tab.scroll_by(css(".history select"), 0.0, 40_000.0)
  wait(1s)
  expect listed_choirs(tab).ends_with(" 168")
  expect_in_view(tab, [`tr:has([href="?choir=168"])`], 640)
}
