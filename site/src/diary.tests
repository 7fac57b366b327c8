test "each choir keeps its own moves, and a refused one isn't kept" {
  var diary = Diary {}
  expect diary.play(1, :give_mint(4)) and diary.play(2, :yawn(4))
  expect not diary.play(1, :yawn(4)) and diary.play(1, :yawn(5))
  expect diary.entries == [
    Entry { number: 1, moves: [:give_mint(4), :yawn(5)] },
    Entry { number: 2, moves: [:yawn(4)] },
  ]
}

test "a full diary forgets the concert that was played longest ago" {
  var diary = Diary {}
  for number in 1..=201 { expect diary.play(ChoirNumber(number), :finish) }
  expect not diary.concert(1).is_over() and diary.concert(2).is_over()
}

// The other tests let the diary write their saved texts, so they wouldn't notice a change of
// format.
test "a text that's already in a player's browser can be read" {
  text = `{"entries":[{"number":1,"moves":[{"give_mint":0},{"take_mint":0},{"yawn":7},"finish"]}]}`
  moves: List<Move> = [:give_mint(0), :take_mint(0), :yawn(7), :finish]
  expect from_text(text) == Diary { entries: [Entry { number: 1, moves }] }
}

type Few = Int where 1 <= it <= 3

test "concerts that are saved and read back match games that never were" (steps: [(Few, Move)]) {
  var diary = Diary {}, games = List.filled_by(3, i => Game(ChoirNumber(i + 1)))
  for (number, move) in steps {
    expect diary.play(number, move) == games[number - 1].play(move)
    diary = json.decode<Diary>(json.encode(diary))
    for i, game in games { expect diary.concert(ChoirNumber(i + 1)) == game }
  }
}
