// What a row of five dice is worth. The order of the dice doesn't matter.
import ./chain { Chain }
import ./choir { Face, Faces, Row, row_count, row_size }

pub type Hand = [Face; row_size]

// They're listed from best to worst. A match pays more than a run of its size, since a die that
// rolls its neighbor's number sets that neighbor off.
pub table Harmony | title: Str   | meaning: Str        | points: Int {
  unison          | "Unison"     | "five alike"        | 50
  quartet         | "Quartet"    | "four alike"        | 30
  full_scale      | "Full scale" | "a run of five"     | 25
  full_house      | "Full house" | "a trio and a pair" | 20
  melody          | "Melody"     | "a run of four"     | 14
  trio            | "Trio"       | "three alike"       | 10
  two_duets       | "Two duets"  | "two pairs"         | 7
  phrase          | "Phrase"     | "a run of three"    | 4
  duet            | "Duet"       | "a pair"            | 2
}

pub fn hand_in(faces: Faces, row: Row) -> Hand {
  claim every column in 0..row_size { result[column] == faces[row * row_size + column] }

  first = row * row_size
  [faces[first], faces[first + 1], faces[first + 2], faces[first + 3], faces[first + 4]]
}

// The best harmony in a row. Five dice always have one, since if no two are alike, three of them
// are in a run.
pub fn harmony_of(hand: Hand) -> Harmony {
  claim holds(hand, result)
  claim every other: Harmony {
    if holds(hand, other) { other.points <= result.points }
  }

  match (matching_pairs(hand), longest_run(hand).size) {
    (10, _) => :unison
    (6, _) => :quartet
    (_, 5) => :full_scale
    (4, _) => :full_house
    (_, 4) => :melody
    (3, _) => :trio
    (2, _) => :two_duets
    (_, 3) => :phrase
    else => :duet
  }
}

pub fn total(faces: Faces) -> Int {
  claim result
    == row_points(faces, 0) + row_points(faces, 1) + row_points(faces, 2) + row_points(faces, 3)

  var points = 0
  for row in 0..row_count { points += harmony_of(hand_in(faces, row)).points }
  points
}

pub fn change_from(chain: Chain) -> Int { total(chain.after().faces) - total(chain.before.faces) }

// Whether the die in this column is one of those that make the row's harmony. If a run has a number
// twice, the one on the left sings.
pub fn is_singing(hand: Hand, column: Int) -> Bool {
  face = hand[column]
  if harmony_of(hand) is :full_scale | :melody | :phrase {
    run = longest_run(hand)
    return run.lowest <= face < run.lowest + run.size and not hand[..column].has(face)
  }

  hand.count(other => other == face) >= 2
}

// How many ways there are to pick two dice that are alike. That tells all the matches apart: three
// alike have 3, a full house has 4, four alike have 6, and five have 10.
fn matching_pairs(hand: Hand) -> Int {
  var pairs = 0
  for later in 1..row_size {
    for earlier in 0..later {
      if hand[earlier] == hand[later] { pairs += 1 }
    }
  }

  pairs
}

data Run { lowest: Int, size: Int }

fn longest_run(hand: Hand) -> Run {
  var longest = Run { lowest: 1, size: 0 }, size = 0
  for face in 1..=6 {
    size = if hand.has(face) { size + 1 } else { 0 }
    if size > longest.size { longest = Run { lowest: face - size + 1, size } }
  }

  longest
}

spec fn row_points(faces: Faces, row: Row) -> Int { harmony_of(hand_in(faces, row)).points }

// What each harmony means, as the page explains it.
spec fn holds(hand: Hand, harmony: Harmony) -> Bool {
  match harmony {
    :unison => has_alike(hand, 5)
    :quartet => has_alike(hand, 4)
    :trio => has_alike(hand, 3)
    :duet => has_alike(hand, 2)
    :full_house => has_two_groups(hand, 3, 2)
    :two_duets => has_two_groups(hand, 2, 2)
    :full_scale => has_run(hand, 5)
    :melody => has_run(hand, 4)
    :phrase => has_run(hand, 3)
  }
}

spec fn showing(hand: Hand, face: Int) -> Int { hand.count(it => it == face) }

spec fn has_alike(hand: Hand, size: Int) -> Bool {
  any face in 1..=6 { showing(hand, face) >= size }
}

spec fn has_two_groups(hand: Hand, larger: Int, smaller: Int) -> Bool {
  any a in 1..=6 {
    any b in 1..=6 {
      a != b and showing(hand, a) >= larger and showing(hand, b) >= smaller
    }
  }
}

spec fn has_run(hand: Hand, size: Int) -> Bool {
  any lowest in 1..=6 {
    every step in 0..size { showing(hand, lowest + step) >= 1 }
  }
}
