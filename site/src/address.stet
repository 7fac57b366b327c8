// Which choir is open: the one in the address, or else that of the day on which the page loaded.
import browser
import router
import time { Date }
import ./game { ChoirNumber }

pub var tonight = choir_for(local_date())

// It's fixed when the page loads, so that midnight doesn't interrupt a game.
var default_choir = @tonight

// One long sleep would wake late on a device that has itself been asleep.
task follow_the_date {
  loop {
    await sleep(1m)
    @tonight = choir_for(local_date())
  }
}

fn local_date() -> Date { time.date(Clock.now() + 1m * Window.utc_offset_minutes()) }

// Each date has a choir of its own, such as 20270108.
fn choir_for(date: Date) -> ChoirNumber {
  ChoirNumber(date.year * 10_000 + date.month * 100 + date.day)
}

live asked_for: ChoirNumber? = parse_number(router.query("choir") else "")

pub live is_wrong = router.query("choir") is not none and @asked_for is none
pub live number: ChoirNumber = @asked_for else @default_choir

fn parse_number(text: Str) -> ChoirNumber? { ChoirNumber.of(try text.to_int()) }

pub fn open_new_choir(played: [ChoirNumber]) {
  var drawn = @number
  while drawn == @number or played.has(drawn) { drawn = ChoirNumber(1 + Random.below(999_999)) }

  router.push("?choir={drawn}")
}

pub fn link() -> Text {
  "{window.location.origin}{window.location.pathname}?choir={@number}"
}

pub fn title(of: ChoirNumber) -> Text {
  if of == @tonight { "Tonight’s choir" } else { "Choir {of}" }
}
