import test_tabs { BrowserTab, becomes_true, css, wait }
import ./helpers { first_dice }
import ./page_helpers {
  count_in_seats, dice, end_early, has_left, narration, open_choir, open_choir_one,
  play_to_last_yawn, seat, start_yawn,
}

with test_tabs

const after_bruno = "54435 11364 62654 61311"

test "a reload in the middle of a yawn neither loses it nor takes it back" {
  tab = open_choir_one()
  tab.right_click(seat(0))
  start_yawn(tab, 15)
  tab.reload()
  expect dice(tab) == after_bruno and has_left(tab, "5 yawns") and has_left(tab, "2 peppermints")
}

test "a new choir stops the old one's show, and Back returns to that game" {
  tab = open_choir_one()
  start_yawn(tab, 15)
  tab.click("New choir")
  dealt = dice(tab)
  wait(5s)
  expect dealt != first_dice and dice(tab) == dealt and has_left(tab, "6 yawns")
  tab.click(seat(3))
  tab.back()
  expect dice(tab) == after_bruno and has_left(tab, "5 yawns") and tab.is_disabled("Yawn")
}

test "two tabs share one concert, and its six yawns" {
  (one, other) = (open_choir_one(), open_choir_one())
  for _ in 0..4 {
    start_yawn(one, 7)
    start_yawn(other, 4)
    wait(5s)
  }

  wait(30s)
  expect has_left(one, "0 yawns") and has_left(other, "0 yawns") and dice(one) == dice(other)
}

test "a question that's left open doesn't end another choir's concert" {
  tab = open_choir_one()
  tab.click("New choir")
  tab.click("Sing the final chord now")
  expect tab.is_visible("Sing it")
  tab.back()
  expect not tab.is_visible("Sing it") and narration(tab) == "Choose a singer to reroll."
}

test "saved moves that break the rules are passed over, and nonsense is ignored" {
  tab = open_choir_one()
  tab.right_click(seat(0))
  stored = tab.stored(:unsent, "concerts") else panic("nothing was saved")
  (_, some(rest)) = stored.cut_text(`"moves":[`) else panic("no moves were saved")
  (mint, _) = rest.cut(']')
  mints = List.filled_by(5, i => mint.replace("0", "{i}"))
  tab.store(:unsent, "concerts", stored.replace(mint, mints.join(",")))
  tab.reload()
  expect count_in_seats(tab, ".peppermint") == "11100 00000 00000 00000"
  tab.store(:unsent, "concerts", "[nonsense")
  tab.reload()
  expect dice(tab) == first_dice and tab.count(css(".stage .peppermint")) == 0
}

test "the game goes on when nothing can be saved" {
  tab = open_choir_one()
  tab.set_storage_full(true)
  start_yawn(tab, 15)
  wait(5s)
  start_yawn(tab, 12)
  wait(5s)
  expect dice(tab) == "54435 11364 62154 61311" and has_left(tab, "4 yawns")
}

test "a move in another tab replaces the trail that's showing" {
  (one, other) = (open_choir_one(), open_choir_one())
  start_yawn(one, 15)
  wait(5s)
  start_yawn(other, 12)
  wait(5s)
  expect dice(one) == "54435 11364 62154 61311"
}

test "a move on another choir, in another tab, doesn't cancel the replay" {
  (one, other) = (open_choir(1), open_choir(2))
  play_to_last_yawn(one)
  wait(3s)
  other.right_click(seat(0))
  expect becomes_true(20s, () => one.is_visible("Replay of yawn 4"))
}

// What's said and shown, from a yawn to the end of the replay. `meanwhile` runs during each frame.
fn watch_a_concert(tab: BrowserTab, meanwhile: fn(Int)) -> List<Text> {
  var seen = List<Text>()
  start_yawn(tab, 15)
  for tick in 0..50 {
    if tick == 12 { end_early(tab) }
    frame = "{narration(tab)} {dice(tab)}"
    if seen.last() != frame {
      seen.push(frame)
      meanwhile(seen.size)
    }

    wait(500ms)
  }

  seen
}

type Elsewhere = peppermint | yawn | finish

test "whatever is done with other choirs in another tab, a concert looks just the same" {
  set_time_limit(120s)
  alone = watch_a_concert(open_choir(1, browser: "alone"), _ => {})
  expect alone.any(frame => frame.starts_with("Here’s the longest chain again."))

  done = each(Elsewhere.all)
  other = open_choir(2)
  beside_another = watch_a_concert(open_choir(1), frame => {
    other.visit("/?choir={frame + 1}")
    match done {
      :peppermint => other.right_click(seat(0))
      :yawn => start_yawn(other, 0)
      :finish => end_early(other)
    }
  })

  expect beside_another == alone
}

test "concerts that an earlier version saved are carried on" {
  old_text = `{"entries":[{"number":1,"moves":[{"yawn":15}]},{"number":2,"moves":["finish"]}]}`
  tab = open_choir_one()
  tab.store(:local, "concerts", old_text)
  tab.reload()
  expect dice(tab) == after_bruno
  start_yawn(tab, 12)
  tab.reload()
  expect dice(tab) == "54435 11364 62154 61311" and has_left(tab, "4 yawns")
  tab.visit("/?choir=2")
  expect tab.count(css(".program")) == 1 and tab.stored(:local, "concerts") == old_text
}
