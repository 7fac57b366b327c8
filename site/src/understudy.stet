// A rival who conducts the same choir, so that a score has something to be measured against. It
// sees only what a player sees, and looks just one yawn ahead.
import ./choir { Choir, Seat, neighbors, seat_count }
import ./forecast { estimate }
import ./game { ChoirNumber, Game, Move }

// There are many plans to try, so each gets only a rough forecast.
const trial_sets = 8

// A peppermint has to add this many points, on average, to be worth spending.
const mint_price = 0.7

data Plan { yawner: Seat, protected: Seat?, worth: F64 }

pub fn conduct(number: ChoirNumber) -> Game {
  var game = Game(number)
  while not game.is_over() {
    for move in next_moves(game.choir, game.mints_left() > 0) {
      if not game.play(move) { panic("the understudy made a move that isn't allowed") }
    }
  }

  game
}

fn next_moves(choir: Choir, has_mints: Bool) -> List<Move> {
  best = plans(choir, has_mints).max_by(plan => plan.worth) else return [:finish]
  if best.worth < 0.0 { return [:finish] }
  if best.protected is some(seat) {
    [:give_mint(seat), :yawn(best.yawner)]
  } else {
    [:yawn(best.yawner)]
  }
}

// Every yawn, with no peppermint and with one for each neighbor.
fn plans(choir: Choir, has_mints: Bool) -> List<Plan> {
  var found = List<Plan>()
  for number in 0..seat_count {
    yawner = Seat(number)
    if choir.has_mint[yawner] { continue }
    found.push(Plan {
      yawner,
      protected: none,
      worth: estimate(choir, yawner, sets: trial_sets).average_change(),
    })

    if not has_mints { continue }

    for neighbor in neighbors(yawner) {
      if choir.has_mint[neighbor] { continue }
      var guarded = choir
      guarded.has_mint[neighbor] = true
      worth = estimate(guarded, yawner, sets: trial_sets).average_change() - mint_price
      found.push(Plan { yawner, protected: neighbor, worth })
    }
  }

  found
}
