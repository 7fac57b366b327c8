// What the page may tell a player about a yawn that they're considering.
import ./choir { Choir, Seat }
import ./forecast { Forecast, estimate }
import ./game { Game }

// It's none if nobody is being considered, or if that singer is protected.
pub fn forecast_for(choir: Choir, considered: Seat?) -> Forecast? {
  claim never uses game.real_rolls
  claim (result is not none) == (considered is some(seat) and not choir.has_mint[seat])

  // It's the trials' answer for the choir as it stands, with every peppermint, old or new.
  claim if considered is some(seat) and not choir.has_mint[seat] {
    result == estimate(choir, seat, sets: 100)
  }

  seat = try considered
  if choir.has_mint[seat] { none } else { estimate(choir, seat) }
}

// The chance, as a percentage, that the singer at `seat` catches the yawn from another.
pub fn risk_to(outlook: Forecast?, seat: Seat) -> Int {
  claim result == if outlook is some(odds) and odds.first != seat { odds.risk(seat) } else { 0 }

  odds = outlook else return 0
  if odds.first == seat { 0 } else { odds.risk(seat) }
}

// Two concerts that look alike have the same forecast, whatever rolls each has in store.
pub proof fn gives_nothing_away(one: Game, other: Game, considered: Seat?) {
  require one.choir == other.choir
  claim forecast_for(one.choir, considered) == forecast_for(other.choir, considered)
}

pub proof fn never_shades_a_protected_die(concert: Game, considered: Seat?, seat: Seat) {
  require concert.choir.has_mint[seat]
  claim risk_to(forecast_for(concert.choir, considered), seat) == 0
}
