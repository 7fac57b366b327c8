// One concert: six yawns, three peppermints, and the real rolls, which stay private to this file.
import json { Json }
import random
import ./chain { Chain, spread }
import ./choir { Choir, Face, Faces, Seat, seat_count }
import ./scoring

pub const yawn_count = 6

// A choir's number decides its opening dice and all of its rolls, so friends can try the same one.
pub type ChoirNumber = Int where 1 <= it <= 99_999_999

pub type Move = yawn(seat: Seat) | give_mint(seat: Seat) | take_mint(seat: Seat) | finish
pub Move is Json

pub type Game {
  pub readonly number: ChoirNumber,
  pub readonly choir: Choir,
  pub readonly chains: List<Chain> = [],
  has_finished_early: Bool = false,
}
  claim @chains.size <= 6
  claim @choir.has_mint.count(it => it) <= 3
  // The chains are the whole story. Each starts from the numbers that the last one left.
  claim every at, chain in @chains { chain.before.faces == faces_after(@number, @chains[..at]) }
  claim @choir.faces == faces_after(@number, @chains)
  // A roll depends only on the choir's number, the yawn and the seat, so nothing else can alter it.
  claim every at, chain in @chains {
    every link in chain.links { link.rolled == real_rolls(@number, at + 1)[link.seat] }
  }
  // A die that was protected during any yawn is still protected, and still has the same number.
  claim every chain in @chains {
    every seat: Seat {
      if chain.before.has_mint[seat] {
        @choir.has_mint[seat]
          and @choir.faces[seat] == chain.before.faces[seat]
          and @chains[@chains.size - 1].before.has_mint[seat]
      }
    }
  }

spec fn faces_after(number: ChoirNumber, chains: [Chain]) -> Faces {
  if chains.last() is some(latest) { latest.after().faces } else { real_rolls(number, 0) }
}

pub fn Game.new(number: ChoirNumber) -> Game {
  claim result.number == number and result.chains.is_empty() and not result.is_over()
  claim every seat: Seat { not result.choir.has_mint[seat] }

  Game { number, choir: Choir { faces: real_rolls(number, 0) } }
}

// Turn 0 is the deal, and each yawn is a turn. Nothing is used up by asking, so no other roll that
// the page makes can change these.
fn real_rolls(number: ChoirNumber, turn: Int) -> Faces {
  var rng = random.stream(number, turn)
  var faces: Faces = [1; seat_count]
  for edit face in faces { face = Face(1 + rng.below(6)) }
  faces
}

pub fn Game.score(self) -> Int { scoring.total(@choir.faces) }

pub fn Game.yawns_left(self) -> Int { yawn_count - @chains.size }

pub fn Game.is_over(self) -> Bool {
  claim result == (@has_finished_early or @chains.size == 6)

  @has_finished_early or @yawns_left() == 0
}

// A peppermint can be taken back until the next yawn. After that it has been eaten.
pub fn Game.has_eaten_mint(self, seat: Seat) -> Bool {
  latest = @chains.last() else return false
  latest.before.has_mint[seat]
}

pub fn Game.allows(self, move: Move) -> Bool {
  if @is_over() { return false }
  match move {
    :yawn(seat) => not @choir.has_mint[seat]
    :give_mint(seat) => not @choir.has_mint[seat] and @choir.mints_left() > 0
    :take_mint(seat) => @choir.has_mint[seat] and not @has_eaten_mint(seat)
    :finish => true
  }
}

// Returns false, and changes nothing, if the move isn't allowed.
pub fn Game.play(edit self, move: Move) -> Bool {
  spec before = old self
  claim result == before.allows(move)
  claim if before.is_over() or not result { identical(self, before) }

  // Until the concert ends, anyone without a peppermint can be made to yawn.
  claim if move is :yawn(seat) {
    result
      == (before.chains.size < 6
        and not before.has_finished_early
        and not before.choir.has_mint[seat])
  }

  // Any of three peppermints can go to a die that has none, and can come back until a yawn follows.
  claim if move is :give_mint(seat) and not before.is_over() {
    result == (not before.choir.has_mint[seat] and before.choir.has_mint.count(it => it) < 3)
  }

  claim if move is :take_mint(seat) and not before.is_over() {
    result
      == (before.choir.has_mint[seat]
        and before.chains.all(chain => not chain.before.has_mint[seat]))
  }

  // A concert ends early when the player asks, and only then.
  claim @has_finished_early == (before.has_finished_early or (move == :finish and @chains.size < 6))
  claim @number == before.number

  // A yawn adds one chain, which starts at the chosen die and is all that changes the choir.
  claim if result and move is :yawn(first) {
    @chains == before.chains + [spread(before.choir, first, real_rolls(@number, @chains.size))]
      and @choir == @chains[@chains.size - 1].after()
  }

  claim if move is not :yawn(_) {
    @choir.faces == before.choir.faces and @chains == before.chains
  }

  // A peppermint comes or goes only where the player asks.
  claim every seat: Seat {
    @choir.has_mint[seat] == match move {
      :give_mint(to) if result and to == seat => true
      :take_mint(from) if result and from == seat => false
      else => before.choir.has_mint[seat]
    }
  }

  // Whatever the move, a protected die keeps its number, and an eaten peppermint stays.
  claim every seat: Seat {
    if before.choir.has_mint[seat] { @choir.faces[seat] == before.choir.faces[seat] }
  }

  claim every seat: Seat {
    if before.choir.has_mint[seat] and before.has_eaten_mint(seat) {
      @choir.has_mint[seat] and @has_eaten_mint(seat)
    }
  }

  if not @allows(move) { return false }
  match move {
    :yawn(seat) => {
      chain = spread(@choir, seat, real_rolls(@number, @chains.size + 1))
      @choir = chain.after()
      @chains.push(chain)
    }
    :give_mint(seat) => @choir.has_mint[seat] = true
    :take_mint(seat) => @choir.has_mint[seat] = false
    :finish => @has_finished_early = true
  }

  true
}

// The game that these moves lead to. Any that aren't allowed are passed over.
pub fn rebuild(number: ChoirNumber, moves: [Move]) -> Game {
  claim result == after_moves(Game(number), moves)

  var game = Game(number)
  for move in moves { _ = game.play(move) }
  game
}

// What `Game.play` makes of a game. This looks ahead, so app.stet lets only claims call it. It's
// optional so that they needn't prove that a chain fits in memory.
pub fn after_move(game: Game, move: Move) -> Game? {
  var next = game
  _ = next.play(move)
  next
}

pub spec fn after_moves(start: Game, moves: [Move]) -> Game? {
  latest = moves.last() else return start
  after_move(try after_moves(start, moves[..moves.size - 1]), latest)
}

// Which yawn rerolled the most dice, counting from 0. The earliest wins a tie.
pub fn Game.longest_yawn(self) -> Int? {
  claim (result is none) == @chains.is_empty()
  claim if result is some(longest) {
    0 <= longest < @chains.size and every at, chain in @chains {
      chain.links.size < @chains[longest].links.size
        or (chain.links.size == @chains[longest].links.size and at >= longest)
    }
  }

  most = try @chains.map(chain => chain.links.size).max()
  @chains.find_where(chain => chain.links.size == most)
}
