// How good a choice was. This file is given only the choir as it showed and the choice that was
// made, so it has no hindsight.
import ./choir { Choir, Seat, seat_count }
import ./forecast { Points, estimate }

pub type Choice = yawn(seat: Seat) | final_chord

pub data Judgment { forecast: Points, best: Choice, best_forecast: Points }

pub fn Judgment.passed_up(self) -> Points { @best_forecast - @forecast }

pub fn is_open(choir: Choir, choice: Choice) -> Bool {
  if choice is :yawn(seat) { not choir.has_mint[seat] } else { true }
}

pub fn forecast_of(choir: Choir, choice: Choice) -> Points {
  require is_open(choir, choice)

  if choice is :yawn(seat) { estimate(choir, seat).as_shown() } else { 0.0 }
}

// Only a higher forecast takes the lead, so a tie goes to the choice that was made, or else to the
// one that's tried first.
pub fn judge(choir: Choir, made: Choice) -> Judgment {
  require is_open(choir, made)

  forecast = forecast_of(choir, made)
  var best = made, best_forecast = forecast
  for place in 0..=seat_count {
    other: Choice = if place < seat_count { :yawn(Seat(place)) } else { :final_chord }
    if other == made or not is_open(choir, other) { continue }
    worth = forecast_of(choir, other)
    if worth > best_forecast { (best, best_forecast) = (other, worth) }
  }

  Judgment { forecast, best, best_forecast }
}
