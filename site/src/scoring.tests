import ./helpers { faces }

expect harmony_of([4, 4, 4, 4, 4]) == :unison
expect harmony_of([4, 4, 1, 4, 4]) == :quartet
expect harmony_of([6, 2, 4, 3, 5]) == :full_scale
expect harmony_of([2, 5, 2, 5, 2]) == :full_house
expect harmony_of([3, 1, 3, 2, 4]) == :melody
expect harmony_of([2, 1, 2, 3, 2]) == :trio
expect harmony_of([4, 5, 5, 6, 6]) == :two_duets
expect harmony_of([1, 2, 4, 5, 6]) == :phrase
expect harmony_of([5, 6, 1, 2, 2]) == :duet

expect total(faces("44444 62435 21232 56122")) == 50 + 25 + 10 + 2

fn singers(hand: Hand) -> List<Int> { [0, 1, 2, 3, 4].filter(column => is_singing(hand, column)) }

expect singers([3, 1, 3, 2, 4]) == [0, 1, 3, 4]
expect singers([1, 2, 4, 5, 6]) == [2, 3, 4]
expect singers([2, 1, 2, 3, 2]) == [0, 2, 4]
expect singers([4, 5, 5, 6, 6]) == [1, 2, 3, 4]

fn every_hand() -> List<Hand> {
  List.filled_by(7776, n => {
    digit = [n, n / 6, n / 36, n / 216, n / 1296].map(part => Face(part % 6 + 1))
    [digit[0], digit[1], digit[2], digit[3], digit[4]]
  })
}

// The figures are the well-known ones for poker dice. Of the 1,200 runs of four or more, 240 are
// runs of five.
test "each harmony comes up as often as it should" {
  found = every_hand().map(hand => harmony_of(hand))
  counts = Harmony.all.map(harmony => Int(found.count(it => it == harmony)))
  expect counts[..7] == [6, 150, 240, 300, 960, 1200, 1800]
}

test "as many dice sing as the harmony needs" {
  voices = [5, 4, 5, 5, 4, 3, 4, 3, 2]
  for hand in every_hand() { expect singers(hand).size == voices[Int(harmony_of(hand))] }
}
