// How good a choice was. This file is given only the choir as it showed and the choice that was
// made, so it has no hindsight.
import ./choir { Choir, Seat, seat_count }
import ./forecast { Points, estimate }
import ./game

pub type Choice = yawn(seat: Seat) | final_chord

pub data Judgment { forecast: Points, best: Choice, best_forecast: Points }

pub fn Judgment.passed_up(self) -> Points { @best_forecast - @forecast }

pub fn is_open(choir: Choir, choice: Choice) -> Bool {
  if choice is :yawn(seat) { not choir.has_mint[seat] } else { true }
}

pub fn forecast_of(choir: Choir, choice: Choice) -> Points {
  require is_open(choir, choice)
  claim if choice is :yawn(seat) { result == estimate(choir, seat, sets: 100).as_shown() }
  claim if choice == :final_chord { result == 0.0 }

  if choice is :yawn(seat) { estimate(choir, seat).as_shown() } else { 0.0 }
}

// Only a higher forecast takes the lead, so a tie goes to the choice that was made, or else to the
// one that's tried first.
pub fn judge(choir: Choir, made: Choice) -> Judgment {
  require is_open(choir, made)
  claim never uses game.real_rolls
  claim result.forecast == forecast_of(choir, made)
  claim is_open(choir, result.best) and result.best_forecast == forecast_of(choir, result.best)

  // No choice has a higher forecast than the best, which wins any tie as `precedence` says.
  claim every seat: Seat {
    if not choir.has_mint[seat] { is_no_better(choir, :yawn(seat), result.best, made) }
  }

  claim is_no_better(choir, :final_chord, result.best, made)

  // A player is never told to do harm, or blamed when nothing was better.
  claim result.best_forecast >= 0.0 and result.best_forecast >= result.forecast
  claim (result.best_forecast == result.forecast) == (result.best == made)

  forecast = forecast_of(choir, made)
  var best = made, best_forecast = forecast
  for place in 0..=seat_count {
    invariant is_open(choir, best) and best_forecast == forecast_of(choir, best)
    invariant best == made or (best_forecast > forecast and precedence(best, made) < place)
    invariant place <= seat_count or is_no_better(choir, :final_chord, best, made)
    invariant every seat: Seat {
      if seat < place and not choir.has_mint[seat] { is_no_better(choir, :yawn(seat), best, made) }
    }

    other: Choice = if place < seat_count { :yawn(Seat(place)) } else { :final_chord }
    if other == made or not is_open(choir, other) { continue }
    worth = forecast_of(choir, other)
    if worth > best_forecast { (best, best_forecast) = (other, worth) }
  }

  Judgment { forecast, best, best_forecast }
}

spec fn is_no_better(choir: Choir, other: Choice, best: Choice, made: Choice) -> Bool {
  forecast_of(choir, other) < forecast_of(choir, best)
    or (forecast_of(choir, other) == forecast_of(choir, best)
      and precedence(best, made) <= precedence(other, made))
}

// The choice that was made, then the singers from the top left, and then the final chord.
spec fn precedence(choice: Choice, made: Choice) -> Int {
  if choice == made { return -1 }
  if choice is :yawn(seat) { seat } else { 20 }
}
