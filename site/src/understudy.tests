import ./helpers { choir_of }

test "it protects the die that would spoil a unison" {
  expect next_moves(choir_of("24444 11111 33333 55555", mints: [5]), true)
    == [:give_mint(1), :yawn(0)]
}

test "it stops when every yawn would do harm" {
  expect next_moves(choir_of("44444 11111 33333 55555"), true) == [:finish]
}

test "it finishes its concerts, and usually improves the choir" {
  numbers = List.filled_by(10, i => ChoirNumber(i + 1))
  gains = numbers.map(n => conduct(n).score() - Game(n).score())
  expect gains.count(gain => gain > 0) >= 7
}

test "each yawn is the one that it would pick from the dice that were showing" {
  for number in 1..=5 {
    concert = conduct(ChoirNumber(number))
    var showing = Game(ChoirNumber(number)).choir
    for chain in concert.chains {
      picked = next_moves(showing, showing.has_mint.count(it => it) < 3)
      if picked[0] is :give_mint(seat) { showing.has_mint[seat] = true }
      expect picked.last() == :yawn(chain.links[0].seat) and chain.before == showing
      showing = chain.after()
    }

    expect concert.choir == showing
  }
}

test "its concert is with the player's own choir" {
  number = ChoirNumber(each(1..=3))
  expect concert_beside(game.rebuild(number, [:yawn(0), :finish])) == conduct(number)
}
