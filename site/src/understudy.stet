// A computer that conducts the same choir, so that a score has something to be measured against. It
// sees only what a player sees, and looks just one yawn ahead.
import ./choir { Choir, Seat, neighbors, seat_count }
import ./forecast { estimate }
import ./game { ChoirNumber, Game, Move, after_moves }

// There are many plans to try, so each gets only a rough forecast.
const trial_sets = 8

// A peppermint has to add this many points, on average, to be worth spending.
const mint_price = 0.7

data Plan { yawner: Seat, protected: Seat?, worth: F64 }

// The understudy's concert with the same choir. Its dice show the rolls to come, and even its score
// would hint at them, so it's none until the player's concert ends.
pub fn concert_beside(concert: Game) -> Game? {
  claim (result is not none) == concert.is_over()
  claim if concert.is_over() { result == conduct(concert.number) }

  if concert.is_over() { conduct(concert.number) } else { none }
}

// The understudy's score with one choir.
pub type Score { number: ChoirNumber, points: Int }
  claim @points == conduct(@number).score()

pub fn score_beside(concert: Game) -> Score? {
  claim (result is not none) == concert.is_over()
  claim if result is some(score) { score.number == concert.number }

  own = try concert_beside(concert)
  Score { number: concert.number, points: own.score() }
}

// The scores that have been worked out so far, since each takes thousands of trials.
pub type Scores { known: Map<ChoirNumber, Int> = Map() }
  claim every number, points in @known { points == conduct(number).score() }

pub fn Scores.new() -> Scores { Scores {} }

pub fn Scores.add(edit self, score: Score) {
  claim @known.has(score.number) and every number, _ in old @known { @known.has(number) }

  @known[score.number] = score.points
}

// A choir that the diary has forgotten can be played afresh, and its score is then a secret again.
pub fn Scores.beside(self, concert: Game) -> Int? {
  claim (result is not none) == (concert.is_over() and @known.has(concert.number))

  // It's the score of the very concert that the verdict goes by.
  claim if result is not none { result == concert_beside(concert)?.score() }

  if concert.is_over() { @known.get(concert.number) } else { none }
}

fn conduct(number: ChoirNumber) -> Game {
  // It plays a whole concert, and makes no move but those that `next_moves` picks from what shows.
  claim result.is_over() and any turns in 1..=6 { after_turns(Game(number), turns) == result }

  var game = Game(number)
  spec var turns = 0
  while not game.is_over() {
    invariant after_turns(Game(number), turns) == game
    invariant if game.is_over() { 1 <= turns <= 6 } else { turns == game.chains.size }
    decreases 6 - turns

    spec before = game
    moves = next_moves(game.choir, game.choir.mints_left() > 0)
    for made, move in moves {
      invariant after_moves(before, moves[..made]) == game
      invariant if made < moves.size {
        game.chains.size == turns
      } else {
        game.is_over() or game.chains.size == turns + 1
      }

      invariant if made == 0 { game == before }
      invariant if made == 1 and moves is [:give_mint(_), :yawn(seat)] { game.allows(:yawn(seat)) }

      was_allowed = game.play(move)
      prove was_allowed
    }

    spec turns += 1
  }

  game
}

spec fn after_turns(start: Game, turns: Int) -> Game? {
  if turns <= 0 { return start }
  game = try after_turns(start, turns - 1)
  after_moves(game, next_moves(game.choir, game.choir.mints_left() > 0))
}

fn next_moves(choir: Choir, has_mints: Bool) -> List<Move> {
  claim never uses game.real_rolls
  claim result is [:finish] | [:yawn(_)] | [:give_mint(_), :yawn(_)]
  claim if result is [:yawn(yawner)] { not choir.has_mint[yawner] }
  claim if result is [:give_mint(seat), :yawn(yawner)] {
    has_mints and seat != yawner and not choir.has_mint[seat] and not choir.has_mint[yawner]
  }

  best = plans(choir, has_mints).max_by(plan => plan.worth) else return [:finish]
  if best.worth < 0.0 { return [:finish] }
  if best.protected is some(seat) {
    [:give_mint(seat), :yawn(best.yawner)]
  } else {
    [:yawn(best.yawner)]
  }
}

// Every yawn, with no peppermint and with one for each neighbor.
fn plans(choir: Choir, has_mints: Bool) -> List<Plan> {
  claim every plan in result { is_playable(plan, choir, has_mints) }

  var found = List<Plan>()
  for number in 0..seat_count {
    yawner = Seat(number)
    if choir.has_mint[yawner] { continue }
    found.push(Plan {
      yawner,
      protected: none,
      worth: estimate(choir, yawner, sets: trial_sets).average_change(),
    })

    if not has_mints { continue }

    for neighbor in neighbors(yawner) {
      if choir.has_mint[neighbor] { continue }
      var guarded = choir
      guarded.has_mint[neighbor] = true
      worth = estimate(guarded, yawner, sets: trial_sets).average_change() - mint_price
      found.push(Plan { yawner, protected: neighbor, worth })
    }
  }

  found
}

spec fn is_playable(plan: Plan, choir: Choir, has_mints: Bool) -> Bool {
  not choir.has_mint[plan.yawner]
    and if plan.protected is some(seat) {
      has_mints and seat != plan.yawner and not choir.has_mint[seat]
    }
}
