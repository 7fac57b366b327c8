import ./helpers { choir_of, faces }

fn seats(chain: Chain) -> List<Int> { chain.links.map(link => Int(link.seat)) }

const all_sixes = "66666 66666 66666 66666"

test "a yawn stops if no neighbor shows the number that was rolled" {
  chain = spread(choir_of("11111 11111 11111 11116"), 7, faces(all_sixes))
  expect seats(chain) == [7]
  expect chain.after() == choir_of("11111 11611 11111 11116")
}

test "a yawn travels by each new roll, and not by the first" {
  chain = spread(choir_of("12345 11211 11111 11111"), 0, faces("23466 66666 66666 66666"))
  expect seats(chain) == [0, 1, 2, 3]
  expect chain.partway(2) == choir_of("23345 11211 11111 11111")
  expect chain.after() == choir_of("23465 11211 11111 11111")
}

test "a yawn doesn't go diagonally, or round the end of a row" {
  expect seats(spread(choir_of("11111 61161 11111 11116"), 4, faces(all_sixes))) == [4]
}

test "neighbors yawn in reading order, before any die that they pass it to" {
  chain = spread(choir_of("11661 16161 11611 11111"), 7, faces(all_sixes))
  expect seats(chain) == [7, 2, 6, 8, 12, 3]
  expect chain.links.map(link => Int(link.source)) == [0, 0, 0, 0, 0, 1]
}

test "a choir that keeps rolling its own number yawns once each" {
  expect seats(spread(choir_of(all_sixes), 0, faces(all_sixes))).sorted()
    == List.filled_by(20, i => i)
}

test "peppermints wall a yawn in" {
  expect seats(spread(choir_of(all_sixes, mints: [2, 5, 6]), 0, faces(all_sixes))) == [0, 1]
}
