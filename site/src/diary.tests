test "each choir keeps its own moves, and a refused one isn't kept" {
  var diary = Diary {}
  expect diary.play(1, :give_mint(4)) and diary.play(2, :yawn(4))
  expect not diary.play(1, :yawn(4)) and diary.play(1, :yawn(5))
  expect diary.entries == [
    Entry { number: 1, moves: [:give_mint(4), :yawn(5)] },
    Entry { number: 2, moves: [:yawn(4)] },
  ]
}

test "a full diary forgets the concert that was played longest ago" {
  var diary = Diary {}
  for number in 1..=201 { expect diary.play(ChoirNumber(number), :finish) }
  expect not diary.concert(1).is_over() and diary.concert(2).is_over()
}

expect choir_for(Date { year: 2027, month: 1, day: 8 }) == 20270108
expect ["0", "-1", "100000000", "seven", ""].all(text => parse_number(text) is none)
