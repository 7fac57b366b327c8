import json
import test_tabs {
  BrowserTab, TabStorageArea, becomes_true, css, open_blank_tab, open_tab, role, wait,
}
import ./helpers { first_dice }
import ./page_helpers {
  Played, count_in_seats, diary_text, dice, end_early, has_left, narration, open_choir,
  open_choir_one, play_to_last_yawn, seat, six_concerts, start_yawn, tells_of_damage,
}

with test_tabs

const after_bruno = "54435 11364 62654 61311"

test "the page opens on the choir for the player's own date" {
  expect dice(open_tab("/")) == dice(open_tab("/?choir=20270301"))
  tab = open_blank_tab(browser: "honolulu")
  tab.set_time_zone("Pacific/Honolulu")
  tab.visit("/")
  expect tab.is_visible("Tonight’s choir") and dice(tab) == dice(open_tab("/?choir=20270228"))
}

test "an address that names no choir says so" {
  tab = open_tab("/?choir=banana")
  expect tab.texts(role(:alert)) == ["There’s no choir with that number, so here is tonight’s."]
  expect tab.is_visible("Tonight’s choir")
}

test "a reload in the middle of a yawn neither loses it nor takes it back" {
  tab = open_choir_one()
  tab.right_click(seat(0))
  start_yawn(tab, 15)
  tab.reload()
  expect dice(tab) == after_bruno and has_left(tab, "5 yawns") and has_left(tab, "2 peppermints")
}

test "a new choir stops the old one's show, and Back returns to that game" {
  tab = open_choir_one()
  start_yawn(tab, 15)
  tab.click("New choir")
  dealt = dice(tab)
  wait(5s)
  expect dealt != first_dice and dice(tab) == dealt and has_left(tab, "6 yawns")
  tab.click(seat(3))
  tab.back()
  expect dice(tab) == after_bruno and has_left(tab, "5 yawns") and tab.is_disabled("Yawn")
}

test "two tabs share one concert, and its six yawns" {
  (one, other) = (open_choir_one(), open_choir_one())
  for _ in 0..4 {
    start_yawn(one, 7)
    start_yawn(other, 4)
    wait(5s)
  }

  wait(30s)
  expect has_left(one, "0 yawns") and has_left(other, "0 yawns") and dice(one) == dice(other)
}

test "a question that's left open doesn't end another choir's concert" {
  tab = open_choir_one()
  tab.click("New choir")
  tab.click("Sing the final chord now")
  expect tab.is_visible("Sing it")
  tab.back()
  expect not tab.is_visible("Sing it") and narration(tab) == "Choose a singer to reroll."
}

test "saved moves that break the rules are passed over, and nonsense is ignored" {
  tab = open_choir_one()
  tab.right_click(seat(0))
  stored = tab.stored(:unsent, "concerts") else panic("nothing was saved")
  (_, some(rest)) = stored.cut_text(`"moves":[`) else panic("no moves were saved")
  (mint, _) = rest.cut(']')
  mints = List.filled_by(5, i => mint.replace("0", "{i}"))
  tab.store(:unsent, "concerts", stored.replace(mint, mints.join(",")))
  tab.reload()
  expect count_in_seats(tab, ".peppermint") == "11100 00000 00000 00000"
  tab.store(:unsent, "concerts", "[nonsense")
  tab.reload()
  expect dice(tab) == first_dice and tab.count(css(".stage .peppermint")) == 0
}

test "the game goes on when nothing can be saved" {
  tab = open_choir_one()
  tab.set_storage_full(true)
  start_yawn(tab, 15)
  wait(5s)
  start_yawn(tab, 12)
  wait(5s)
  expect dice(tab) == "54435 11364 62154 61311" and has_left(tab, "4 yawns")
}

test "a move in another tab replaces the trail that's showing" {
  (one, other) = (open_choir_one(), open_choir_one())
  start_yawn(one, 15)
  wait(5s)
  start_yawn(other, 12)
  wait(5s)
  expect dice(one) == "54435 11364 62154 61311"
}

test "a move on another choir, in another tab, doesn't cancel the replay" {
  (one, other) = (open_choir(1), open_choir(2))
  play_to_last_yawn(one)
  wait(3s)
  other.right_click(seat(0))
  expect becomes_true(20s, () => one.is_visible("Replay of yawn 4"))
}

// What's said and shown, from a yawn to the end of the replay. `meanwhile` runs during each frame.
fn watch_a_concert(tab: BrowserTab, meanwhile: fn(Int)) -> List<Text> {
  var seen = List<Text>()
  start_yawn(tab, 15)
  for tick in 0..50 {
    if tick == 12 { end_early(tab) }
    frame = "{narration(tab)} {dice(tab)}"
    if seen.last() != frame {
      seen.push(frame)
      meanwhile(seen.size)
    }

    wait(500ms)
  }

  seen
}

type Elsewhere = peppermint | yawn | finish

test "whatever is done with other choirs in another tab, a concert looks just the same" {
  set_time_limit(120s)
  alone = watch_a_concert(open_choir(1, browser: "alone"), _ => {})
  expect alone.any(frame => frame.starts_with("Here’s the longest chain again."))

  done = each(Elsewhere.all)
  other = open_choir(2)
  beside_another = watch_a_concert(open_choir(1), frame => {
    other.visit("/?choir={frame + 1}")
    match done {
      :peppermint => other.right_click(seat(0))
      :yawn => start_yawn(other, 0)
      :finish => end_early(other)
    }
  })

  expect beside_another == alone
}

// The clock starts just after 09:00 on 1 March.
test "at any hour, only that day's choir is called tonight's, and no game is interrupted" {
  set_time_limit(120s)
  first = open_choir(20270301)
  first.visit("/")
  start_yawn(first, 7)
  wait(5m)
  playing = dice(first)
  tabs = [first, open_choir(20270302), open_choir(20270303)]
  for hour in 10..=50 {
    wait(1h)
    for day, tab in tabs {
      expect tab.is_visible("Tonight’s choir") == (day == hour / 24)
    }

    expect dice(first) == playing
  }
}

// A test's random numbers are the same on every run, and these are the first choirs that it draws.
const draws: List<Int> = [601809, 546366]

// The notes' tables use up some of those numbers for their ids.
const draws_after_notes: List<Int> = [935926, 196908]

test "conducting another choir doesn't open one that's finished" {
  tab = open_choir(draws_after_notes[0])
  end_early(tab)
  tab.click("Skip")
  tab.click("Conduct another")
  expect narration(tab) == "Choose a singer to reroll."
  expect tab.address() == "/?choir={draws_after_notes[1]}"
}

test "a new choir is the first to be drawn that's neither open nor in the diary" {
  (open, known) = (each(1, draws[0]), each(2, draws[0]))
  var diary = Diary()
  expect diary.play(ChoirNumber(known), each(Move.yawn(7), Move.give_mint(7), Move.finish))
  tab = open_choir(open)
  tab.store(:unsent, "concerts", json.encode(diary))
  drawn = if tab.count(css(".notes")) > 0 { draws_after_notes } else { draws }
  tab.click("New choir")
  expected = if drawn[0] == open or drawn[0] == known { drawn[1] } else { drawn[0] }
  expect tab.address() == "/?choir={expected}"
}

test "concerts that an earlier version saved are carried on" {
  old_text = `{"entries":[{"number":1,"moves":[{"yawn":15}]},{"number":2,"moves":["finish"]}]}`
  tab = open_choir_one()
  tab.store(:local, "concerts", old_text)
  tab.reload()
  expect dice(tab) == after_bruno
  start_yawn(tab, 12)
  tab.reload()
  expect dice(tab) == "54435 11364 62154 61311" and has_left(tab, "4 yawns")
  tab.visit("/?choir=2")
  expect tab.count(css(".program")) == 1 and tab.stored(:local, "concerts") == old_text
}

// What may take the place of choir N's concert. Some begin with a move that can be read.
table Damage    | text: Str {
  high_seat     | `{"number":N,"moves":[{"yawn":3},{"yawn":20}]}`
  low_seat      | `{"number":N,"moves":[{"give_mint":-1},"finish"]}`
  unknown_move  | `{"number":N,"moves":[{"yawn":3},"sneeze"]}`
  null_move     | `{"number":N,"moves":[null]}`
  no_moves      | `{"number":N}`
  no_number     | `{"moves":["finish"]}`
  quoted_number | `{"number":"N","moves":["finish"]}`
  huge_number   | `{"number":N00000000000000000000,"moves":["finish"]}`
  not_a_concert | `[N]`
  nothing       | `null`
}

// The six concerts' text with some of them damaged, and the concerts that are left.
fn damaged(damages: [Damage?; 6]) -> (Text, List<Played>) {
  var entries = List<Text>(), left = List<Played>()
  for at, (number, moves) in six_concerts {
    if damages[at] is some(damage) {
      entries.push(damage.text.replace("N", "{number}"))
    } else {
      entries.push(`{"number":` + "{number}" + `,"moves":` + json.encode(moves) + "}")
      left.push((number, moves))
    }
  }

  (`{"entries":[` + entries.reversed().join(",") + "]}", left)
}

fn is_in_storage(tab: BrowserTab, text: Str) -> Bool {
  areas: List<TabStorageArea> = [:local, :unsent]
  areas.any(area => tab.stored_keys(area).any(key => tab.stored(area, key) == text))
}

// The first move has to add its concert to those that are `left`, and lose nothing that was saved.
fn expect_to_carry_on(tab: BrowserTab, saved: Str, left: List<Played>) {
  expect tells_of_damage(tab) == (left.size < 6)
  tab.right_click(seat(7))
  expect tab.stored(:unsent, "concerts") == diary_text(left + [(500, [:give_mint(7)])])
  expect not tells_of_damage(tab) and (left.size == 6 or is_in_storage(tab, saved))
}

// An earlier version's diary is in `:local`.
test "whichever concerts are damaged, and however, the others are kept as they were" (
  damages: [Damage?; 6],
  is_from_earlier_version: Bool,
  is_reloaded: Bool,
) {
  set_time_limit(120s)
  (text, left) = damaged(damages)
  tab = open_choir(500)
  tab.store(if is_from_earlier_version { :local } else { :unsent }, "concerts", text)
  if is_reloaded { tab.reload() }
  expect_to_carry_on(tab, text, left)
}

test "text that isn't a diary at all is reported too" {
  text = each("", "null", "[]", `{"entries":7}`, `{"entrees":[]}`, `{"entries":[{"number":1,"mo`)
  tab = open_choir(500)
  tab.store(each(TabStorageArea.local, TabStorageArea.unsent), "concerts", text)
  tab.reload()
  expect_to_carry_on(tab, text, [])
}

test "a move that's refused leaves the damaged text and the message" {
  text = `{"entries":[null,{"number":500,"moves":[{"give_mint":7},{"yawn":0}]}]}`
  tab = open_choir(500)
  tab.store(:unsent, "concerts", text)
  tab.right_click(seat(7))
  expect has_left(tab, "2 peppermints")
  expect tells_of_damage(tab) and tab.stored(:unsent, "concerts") == text
}

test "moves that can't be saved leave the damaged text and the message, until one can be" {
  text = each(damaged([:high_seat, none, none, none, none, none]).0, "[nonsense")
  area = each(TabStorageArea.local, TabStorageArea.unsent)
  tab = open_choir(500)
  tab.store(area, "concerts", text)
  tab.set_storage_full(true)
  for number in 0..4 { tab.right_click(seat(number)) }
  expect count_in_seats(tab, ".peppermint") == "11100 00000 00000 00000"
  expect tells_of_damage(tab) and tab.stored(area, "concerts") == text
  tab.set_storage_full(false)
  start_yawn(tab, 7)
  expect narration(tab) == "Alba yawns…" and not tells_of_damage(tab) and is_in_storage(tab, text)
  tab.reload()
  expect has_left(tab, "5 yawns") and has_left(tab, "0 peppermints") and not tells_of_damage(tab)
}

test "a tab that was open before the damage keeps the other concerts too, even if it hasn't heard" {
  (text, left) = damaged([none, none, :unknown_move, none, none, none])
  tab = open_choir(500)
  if each(false, true) { tab.right_click(seat(3)) }
  tab.store(:unsent, "concerts", text, is_heard: each(false, true))
  tab.right_click(seat(7))
  expect tab.stored(:unsent, "concerts") == diary_text(left + [(500, [:give_mint(7)])])
  expect is_in_storage(tab, text)
}

test "a concert that's damaged while it's open can be played again, with the same move" {
  tab = open_choir(500)
  tab.right_click(seat(7))
  text = `{"entries":[{"number":500,"moves":[{"give_mint":70}]}]}`
  tab.store(:unsent, "concerts", text)
  expect has_left(tab, "3 peppermints")
  expect_to_carry_on(tab, text, [])
}

test "damage to an earlier version's diary doesn't matter once there's a newer one" {
  tab = open_choir(500)
  tab.store(:local, "concerts", "[nonsense")
  tab.store(:unsent, "concerts", diary_text(six_concerts))
  tab.reload()
  expect_to_carry_on(tab, diary_text(six_concerts), six_concerts)
}

test "damage that comes while a yawn is playing stops it only if it's to that concert" {
  is_to_this_one = each(true, false)
  tab = open_choir_one()
  tab.store(:unsent, "concerts", `{"entries":[null]}`)
  start_yawn(tab, 15)
  entries = if is_to_this_one { "null" } else { `{"number":1,"moves":[{"yawn":15}]},null` }
  tab.store(:unsent, "concerts", `{"entries":[` + entries + "]}")
  expect narration(tab)
    == if is_to_this_one { "Choose a singer to reroll." } else { "Bruno yawns…" }
}
