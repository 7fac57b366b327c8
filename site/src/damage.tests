import json
import test_tabs { BrowserTab, TabStorageArea, css, role }
import ./page_helpers {
  Played, count_in_seats, diary_text, has_left, listed_choirs, narration, open_choir,
  open_choir_one, open_record, record_counts, record_rows, score, seat, six_concerts, start_yawn,
}

with test_tabs

fn tells_of_damage(tab: BrowserTab) -> Bool {
  tab.texts(role(:alert)).any(text => text.contains("Something saved couldn’t be read"))
}

test "one damaged move leaves out only its own concert, and the page says so until the next move" {
  set_time_limit(120s)
  tab = open_choir(500, saved: diary_text(six_concerts).replace(`"yawn":7`, `"yawn":20`))
  expect tells_of_damage(tab)
  open_record(tab)
  expect listed_choirs(tab) == "63 28 9 13 87"
  expect record_counts(tab) == "You’re ahead in 2, behind in 2 and level in 1."
  tab.visit("/?choir=28")
  expect score(tab) == "105" and tab.count(css(".program")) == 1 and tells_of_damage(tab)
  tab.visit("/?choir=500")
  tab.right_click(seat(7))
  tab.reload()
  expect not tells_of_damage(tab)
  open_record(tab)
  expect listed_choirs(tab) == "500 63 28 9 13 87"
}

test "if the saved text is cut in half, the page says so, and starts afresh" {
  set_time_limit(120s)
  whole = diary_text(six_concerts)
  expect not tells_of_damage(open_choir(500))
  expect not tells_of_damage(open_choir(500, saved: whole))
  tab = open_choir(500, saved: whole.first_bytes(whole.size / 2))
  expect tells_of_damage(tab)
  open_record(tab)
  expect record_rows(tab).is_empty()
  tab.click("Close")
  tab.right_click(seat(7))
  tab.reload()
  open_record(tab)
  expect listed_choirs(tab) == "500" and not tells_of_damage(tab)
}

// What may take the place of choir N's concert. Some begin with a move that can be read.
table Damage    | text: Str {
  high_seat     | `{"number":N,"moves":[{"yawn":3},{"yawn":20}]}`
  low_seat      | `{"number":N,"moves":[{"give_mint":-1},"finish"]}`
  unknown_move  | `{"number":N,"moves":[{"yawn":3},"sneeze"]}`
  null_move     | `{"number":N,"moves":[null]}`
  no_moves      | `{"number":N}`
  no_number     | `{"moves":["finish"]}`
  quoted_number | `{"number":"N","moves":["finish"]}`
  huge_number   | `{"number":N00000000000000000000,"moves":["finish"]}`
  not_a_concert | `[N]`
  nothing       | `null`
}

// The six concerts' text with some of them damaged, and the concerts that are left.
fn damaged(damages: [Damage?; 6]) -> (Text, List<Played>) {
  var entries = List<Text>(), left = List<Played>()
  for at, (number, moves) in six_concerts {
    if damages[at] is some(damage) {
      entries.push(damage.text.replace("N", "{number}"))
    } else {
      entries.push(`{"number":` + "{number}" + `,"moves":` + json.encode(moves) + "}")
      left.push((number, moves))
    }
  }

  (`{"entries":[` + entries.reversed().join(",") + "]}", left)
}

fn is_in_storage(tab: BrowserTab, text: Str) -> Bool {
  areas: List<TabStorageArea> = [:local, :unsent]
  areas.any(area => tab.stored_keys(area).any(key => tab.stored(area, key) == text))
}

// The first move has to add its concert to those that are `left`, and lose nothing that was saved.
fn expect_to_carry_on(tab: BrowserTab, saved: Str, left: List<Played>) {
  expect tells_of_damage(tab) == (left.size < 6)
  tab.right_click(seat(7))
  expect tab.stored(:unsent, "concerts") == diary_text(left + [(500, [:give_mint(7)])])
  expect not tells_of_damage(tab) and (left.size == 6 or is_in_storage(tab, saved))
}

// An earlier version's diary is in `:local`.
test "whichever concerts are damaged, and however, the others are kept as they were" (
  damages: [Damage?; 6],
  is_from_earlier_version: Bool,
  is_reloaded: Bool,
) {
  set_time_limit(120s)
  (text, left) = damaged(damages)
  tab = open_choir(500)
  tab.store(if is_from_earlier_version { :local } else { :unsent }, "concerts", text)
  if is_reloaded { tab.reload() }
  expect_to_carry_on(tab, text, left)
}

test "text that isn't a diary at all is reported too" {
  text = each("", "null", "[]", `{"entries":7}`, `{"entrees":[]}`, `{"entries":[{"number":1,"mo`)
  tab = open_choir(500)
  tab.store(each(TabStorageArea.local, TabStorageArea.unsent), "concerts", text)
  tab.reload()
  expect_to_carry_on(tab, text, [])
}

test "a move that's refused leaves the damaged text and the message" {
  text = `{"entries":[null,{"number":500,"moves":[{"give_mint":7},{"yawn":0}]}]}`
  tab = open_choir(500)
  tab.store(:unsent, "concerts", text)
  tab.right_click(seat(7))
  expect has_left(tab, "2 peppermints")
  expect tells_of_damage(tab) and tab.stored(:unsent, "concerts") == text
}

test "moves that can't be saved leave the damaged text and the message, until one can be" {
  text = each(damaged([:high_seat, none, none, none, none, none]).0, "[nonsense")
  area = each(TabStorageArea.local, TabStorageArea.unsent)
  tab = open_choir(500)
  tab.store(area, "concerts", text)
  tab.set_storage_full(true)
  for number in 0..4 { tab.right_click(seat(number)) }
  expect count_in_seats(tab, ".peppermint") == "11100 00000 00000 00000"
  expect tells_of_damage(tab) and tab.stored(area, "concerts") == text
  tab.set_storage_full(false)
  start_yawn(tab, 7)
  expect narration(tab) == "Alba yawns…" and not tells_of_damage(tab) and is_in_storage(tab, text)
  tab.reload()
  expect has_left(tab, "5 yawns") and has_left(tab, "0 peppermints") and not tells_of_damage(tab)
}

test "a tab that was open before the damage keeps the other concerts too, even if it hasn't heard" {
  (text, left) = damaged([none, none, :unknown_move, none, none, none])
  tab = open_choir(500)
  if each(false, true) { tab.right_click(seat(3)) }
  tab.store(:unsent, "concerts", text, is_heard: each(false, true))
  tab.right_click(seat(7))
  expect tab.stored(:unsent, "concerts") == diary_text(left + [(500, [:give_mint(7)])])
  expect is_in_storage(tab, text)
}

test "a concert that's damaged while it's open can be played again, with the same move" {
  tab = open_choir(500)
  tab.right_click(seat(7))
  text = `{"entries":[{"number":500,"moves":[{"give_mint":70}]}]}`
  tab.store(:unsent, "concerts", text)
  expect has_left(tab, "3 peppermints")
  expect_to_carry_on(tab, text, [])
}

test "damage to an earlier version's diary doesn't matter once there's a newer one" {
  tab = open_choir(500)
  tab.store(:local, "concerts", "[nonsense")
  tab.store(:unsent, "concerts", diary_text(six_concerts))
  tab.reload()
  expect_to_carry_on(tab, diary_text(six_concerts), six_concerts)
}

test "an earlier version's diary stands in for a newer one that can't be read at all" {
  tab = open_choir(500, saved: "[nonsense")
  tab.store(:local, "concerts", diary_text(six_concerts))
  tab.reload()
  expect tells_of_damage(tab)
  tab.right_click(seat(7))
  expect tab.stored(:unsent, "concerts") == diary_text(six_concerts + [(500, [:give_mint(7)])])
  expect not tells_of_damage(tab) and tab.stored(:unsent, "concerts.unread") == "[nonsense"
}

test "damage that comes while a yawn is playing stops it only if it's to that concert" {
  is_to_this_one = each(true, false)
  tab = open_choir_one()
  tab.store(:unsent, "concerts", `{"entries":[null]}`)
  start_yawn(tab, 15)
  entries = if is_to_this_one { "null" } else { `{"number":1,"moves":[{"yawn":15}]},null` }
  tab.store(:unsent, "concerts", `{"entries":[` + entries + "]}")
  expect narration(tab)
    == if is_to_this_one { "Choose a singer to reroll." } else { "Bruno yawns…" }
}

test "a wrong address is reported before the damage, and still is after a move" {
  no_choir = "There’s no choir with that number, so here is tonight’s."
  left_out = "Something saved couldn’t be read, and has been left out of your concerts."
  tab = open_choir(each(0, 100_000_000), saved: "[nonsense")
  expect tab.texts(role(:alert)) == [no_choir, left_out]
  tab.right_click(seat(7))
  expect tab.texts(role(:alert)) == [no_choir]
}
