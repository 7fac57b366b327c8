import ./choir { column_of, row_of }
import ./helpers { faces }

test "there are six yawns, and nothing can be done after the last" {
  var game = Game(1)
  for left in reverse 0..6 {
    expect not game.is_over() and game.play(:yawn(3))
    expect game.yawns_left() == left
  }

  expect game.is_over()
  expect not game.play(:yawn(3)) and not game.play(:give_mint(3))
}

test "there are three peppermints, and a die takes only one" {
  var game = Game(1)
  expect game.play(:give_mint(0)) and not game.play(:give_mint(0))
  expect game.play(:give_mint(1)) and game.play(:give_mint(2))
  expect game.choir.mints_left() == 0 and not game.play(:give_mint(3))
  expect not game.play(:yawn(0)) and game.yawns_left() == 6
}

test "a peppermint can be taken back only until the next yawn" {
  var game = rebuild(1, [:give_mint(0), :yawn(19), :give_mint(1)])
  expect not game.play(:take_mint(0)) and not game.play(:take_mint(2))
  expect game.play(:take_mint(1)) and game.choir.mints_left() == 2
}

test "a concert can end early, with no chain to replay" {
  game = rebuild(1, [:finish, :yawn(0)])
  expect game.is_over() and game.longest_yawn() is none
}

test "the real rolls are fair, and don't repeat from turn to turn" {
  var counts = [0; 6], repeats = 0
  for number in 1..=300 {
    (dealt, rolled) = (real_rolls(ChoirNumber(number), 0), real_rolls(ChoirNumber(number), 1))
    for seat, face in rolled {
      counts[face - 1] += 1
      if face == dealt[seat] { repeats += 1 }
    }
  }

  expect counts.all(count => 900 < count < 1100) and 900 < repeats < 1100
}

// Saved concerts and shared links hold no rolls, so a change here would rewrite them all.
test "a choir's number always gives the same rolls" {
  expect List.filled_by(7, turn => real_rolls(1, turn)) == [
    faces("54435 11364 66654 61311"),
    faces("25614 51511 62512 62245"),
    faces("33561 34252 13151 45644"),
    faces("23562 12532 44511 34634"),
    faces("33613 23456 66364 14314"),
    faces("62232 12115 14232 55652"),
    faces("65523 45354 11265 51661"),
  ]
}

// This rerolls the dice in place, as someone would at a table.
fn yawn_by_hand(edit table_top: Choir, first: Seat, rolls: Faces) -> List<Seat> {
  var waiting: List<Seat> = [first], done = List<Seat>()
  while not waiting.is_empty() {
    seat = waiting.remove(0)
    done.push(seat)
    table_top.faces[seat] = rolls[seat]
    for other in 0..seat_count {
      is_beside = row_of(other) == row_of(seat) and (other - seat).abs() == 1
      is_in_line = column_of(other) == column_of(seat) and (other - seat).abs() == 5
      is_free = not (table_top.has_mint[other] or done.has(other) or waiting.has(other))
      if (is_beside or is_in_line) and is_free and table_top.faces[other] == table_top.faces[seat] {
        waiting.push(other)
      }
    }
  }

  done
}

test "any game matches one that's played by hand" (number: ChoirNumber, moves: List<Move>) {
  var game = Game(number)
  for move in moves {
    var expected = copy game.choir
    if not game.play(move) { continue }
    match move {
      :yawn(seat) => {
        order = yawn_by_hand(edit expected, seat, real_rolls(number, game.chains.size))
        expect game.chains.last()?.links.map(link => link.seat) == order
      }
      :give_mint(seat) => expected.has_mint[seat] = true
      :take_mint(seat) => expected.has_mint[seat] = false
      :finish => expect game.is_over()
    }

    expect game.choir == expected
  }
}
