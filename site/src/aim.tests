import random
import test_tabs { BrowserTab, css, role, wait }
import ./cast
import ./page_helpers {
  average, count_in_seats, dice, has_left, narration, open_choir, open_choir_one, risks, score,
  seat, start_yawn,
}

with test_tabs

test "Y acts on the singer whom the podium is talking about" {
  tab = open_choir_one()
  tab.click(seat(0))
  tab.hover(seat(7))
  tab.press("y")
  wait(5s)
  expect dice(tab) == "54435 11564 66654 61311"
}

test "the shading follows the pointer, and goes back to the chosen singer" {
  tab = open_choir_one()
  tab.click(seat(0))
  shaded = risks(tab)
  tab.hover(seat(19))
  expect narration(tab) == "If Bram yawns…" and risks(tab) != shaded
  tab.hover("Make Sasha yawn")
  expect narration(tab) == "If Sasha yawns…" and risks(tab) == shaded
}

test "a right-click's peppermint shows at once in the chosen singer's forecast" {
  tab = open_choir_one()
  tab.click(seat(0))
  expect risks(tab).any(((number, _)) => number == 1)
  tab.right_click(seat(1))
  expect narration(tab) == "If Sasha yawns…" and risks(tab).all(((number, _)) => number != 1)
}

// Only Chromium tells a page what has come under a resting pointer, and measuring moves a test
// there.
fn open_with_pointer_on(number: Int) -> BrowserTab {
  tab = open_choir_one()
  _ = tab.bounding_box(css(".stage"))
  tab.click(seat(number))
  tab
}

test "after a look at the rules, Y still goes to the singer that the arrows chose" {
  set_time_limit(120s)
  tab = open_with_pointer_on(12)
  for key in ["up", "?", "escape"] { tab.press(key) }
  wait(1s)
  tab.press("y")
  expect narration(tab) == "Alba yawns…"
}

type Interruption = rules | history | question | resize

test "however the page moves under a resting pointer, the podium stays with the chosen singer" {
  set_time_limit(120s)
  tab = open_with_pointer_on(each(4, 12))
  tab.press("left")
  before = narration(tab)
  match each(Interruption.all) {
    :rules => tab.press_in("How to play", "enter")
    :history => tab.press_in("Your concerts", "enter")
    :question => tab.press_in("Sing the final chord now", "enter")
    :resize => tab.resize(1280, 620)
  }

  wait(1s)
  if tab.count(role(:dialog)) > 0 { tab.press("escape") }
  wait(1s)
  expect narration(tab) == before
  tab.hover(seat(0))
  expect narration(tab) == "If Sasha yawns…"
}

test "a pointer that stirs on the singer who has just yawned leaves the trail in view" {
  tab = open_choir_one()
  start_yawn(tab, 15)
  wait(5s)
  tab.point_at(seat(15), 30.0, 40.0)
  expect tab.count(css(".hop")) == 2

  // Coming back to him is more than a stir.
  tab.hover("New choir")
  tab.hover(seat(15))
  expect narration(tab) == "If Bruno yawns…"
}

test "a second P takes back the peppermint that the first gave" {
  tab = open_choir_one()
  tab.click(seat(0))
  tab.hover(seat(1))
  tab.press("p")
  expect count_in_seats(tab, ".peppermint") == "01000 00000 00000 00000"
  tab.press("p")
  expect count_in_seats(tab, ".peppermint") == "00000 00000 00000 00000"
}

test "P does what a right-click would, whoever is chosen or protected" {
  set_time_limit(120s)
  (by_key, by_mouse) = (open_choir(1), open_choir(1, browser: "mouse"))
  (pressed, protected, pointed) = (each(0..3), each(0..3), each(0..2))
  for tab in [by_key, by_mouse] {
    tab.right_click(seat(protected))
    tab.click(seat(pressed))
    tab.hover("New choir")
    tab.hover(seat(pointed))
  }

  for _ in 0..2 {
    by_key.press("p")
    by_mouse.right_click(seat(pointed))
    expect count_in_seats(by_key, ".peppermint") == count_in_seats(by_mouse, ".peppermint")
  }
}

test "the pointer can reach a singer during a yawn, and then P and Y act on them" {
  set_time_limit(120s)
  tab = open_choir_one()
  start_yawn(tab, 7)
  tab.hover(seat(12))
  wait(5s)
  expect score(tab) == "31"
  tab.point_at(seat(12), 30.0, 40.0)
  expect narration(tab) == "If Toby yawns…" and average(tab) == "−2.4"
  tab.press("p")
  expect count_in_seats(tab, ".peppermint") == "00000 00000 00100 00000"
  expect has_left(tab, "2 peppermints")
  tab.press("p")
  expect has_left(tab, "3 peppermints")
  tab.press("y")
  expect narration(tab) == "Toby yawns…"
  wait(5s)
  expect score(tab) == "25"
}

test "P protects the singer who has just yawned, but not while she's yawning, and Y leaves her be" {
  set_time_limit(120s)
  tab = open_choir_one()
  start_yawn(tab, 7)
  tab.press("p")
  wait(5s)
  if each(false, true) { tab.point_at(seat(7), 30.0, 40.0) }
  tab.press("y")
  expect narration(tab).starts_with("Alba rolled a 5")
  expect has_left(tab, "5 yawns") and has_left(tab, "3 peppermints")
  tab.press("p")
  expect count_in_seats(tab, ".peppermint") == "00000 00100 00000 00000"
}

test "P goes to the chosen singer, until the pointer that rests on another moves" {
  set_time_limit(120s)
  tab = open_with_pointer_on(12)
  for key in ["up", "p"] { tab.press(key) }
  expect count_in_seats(tab, ".peppermint") == "00000 00100 00000 00000"
  tab.press("end")
  expect narration(tab) == "If Agnes yawns…" and tab.is_visible("Make Agnes yawn")
  tab.press("home")
  expect narration(tab) == "If Ada yawns…" and tab.is_visible("Make Ada yawn")
  tab.point_at(seat(12), 30.0, 40.0)
  expect narration(tab) == "If Toby yawns…"
  tab.press("p")
  expect count_in_seats(tab, ".peppermint") == "00000 00100 00100 00000"
}

test "pointing at a protected singer leaves Y with the chosen one" {
  tab = open_choir_one()
  tab.right_click(seat(12))
  tab.click(seat(7))
  tab.hover(seat(12))
  expect narration(tab) == "If Alba yawns…"
  tab.press("y")
  expect narration(tab) == "Alba yawns…"
}

test "a pointer that came to rest during a yawn is enough for P, but not for Y" {
  tab = open_choir_one()
  start_yawn(tab, 7)
  tab.hover(seat(12))
  wait(5s)
  tab.press("y")
  expect narration(tab).starts_with("Alba rolled a 5") and has_left(tab, "5 yawns")
  tab.press("p")
  expect count_in_seats(tab, ".peppermint") == "00000 00000 00100 00000"
}

type Happening =
  | arrive
  | stir
  | leave
  | yawn_by_mouse
  | yawn_by_key
  | pause
  | arrow
  | escape
  | rules
  | new_choir
  | resize

// The browser's own answer, which owes nothing to the page's handlers.
fn seat_under_pointer(tab: BrowserTab) -> Seat? {
  if tab.count(css(".place:hover")) == 0 { return none }
  id = tab.attribute(css(".place:hover"), "id") else panic("a singer has an id")
  Seat(id.replace("seat-", "").to_int() else panic("the id has the seat"))
}

fn stir(tab: BrowserTab, edit rng: random.Rng) {
  under = seat_under_pointer(tab) else return
  tab.point_at(seat(under), 20.0 + 40.0 * rng.float(), 30.0 + 40.0 * rng.float())
}

fn bring_about(tab: BrowserTab, happening: Happening, edit rng: random.Rng) {
  singer = seat([7, 12][rng.below(2)])
  match happening {
    :arrive => tab.hover(singer)
    :stir => stir(tab, edit rng)
    :leave => tab.hover(css("h1"))
    :yawn_by_mouse => for _ in 0..2 { tab.click(singer) }
    :yawn_by_key => for key in ["enter", "y"] { tab.press_in(singer, key) }
    :pause => wait(10s)
    :arrow => tab.press_in(singer, "left")
    :escape => tab.press("escape")
    :rules => for key in ["?", "escape"] { tab.press(key) }
    :new_choir => tab.press_in("New choir", "enter")
    :resize => tab.resize(1280, rng.between(620, 900))
  }
}

test "whatever came before, the keys and the forecast go by where the pointer is" {
  set_time_limit(120s)
  var rng = random.new(each(0..12))
  tab = open_with_pointer_on(7)
  for _ in 0..6 {
    tab.press_in("New choir", "enter")
    story = List.filled_by(rng.between(1, 5), _ => Happening.all[rng.below(Happening.all.size)])
    for happening in story { bring_about(tab, happening, edit rng) }
    wait(15s)
    under = seat_under_pointer(tab) else continue
    if rng.chance(0.5) {
      has_just_yawned = tab.texts(css("#seat-{under} .turn")) == ["1"]
      expected = if has_just_yawned { narration(tab) } else { "If {cast.name(under)} yawns…" }
      stir(tab, edit rng)
      expect (story, narration(tab)) == (story, expected)
    } else if tab.count(css(".place[aria-pressed=true]")) > 0 {
      // P goes to the singer whose forecast shows, who may be the chosen one.
      name = narration(tab).replace("If ", "").replace(" yawns…", "")
      tab.press("p")
      expect tab.name_of(css(".place:has(.peppermint)")).starts_with("{name},")
      continue
    }

    tab.press("p")
    expect (story, tab.count(css("#seat-{under} .peppermint"))) == (story, 1)
  }
}
