import ./choir { Choir, Face, Faces, Seat, seat_count }
import ./game { Move }

// Most tests use choir 1. These are its deal, and what each seat would roll in each yawn:
//
//     deal  54435 11364 66654 61311
//     1     25614 51511 62512 62245
//     2     33561 34252 13151 45644
//     3     23562 12532 44511 34634
//     4     33613 23456 66364 14314
//     5     62232 12115 14232 55652
//     6     65523 45354 11265 51661
pub const first_dice = "54435 11364 66654 61311"

// A whole concert with choir 1: Alba, Sofia, Suki, Titus, Boris and Sasha. Its longest chain is the
// fourth, of Titus, Toby and Bo.
pub const six_yawners: List<Seat> = [7, 4, 3, 13, 18, 0]
pub const final_dice = "64461 11534 66364 61351"

pub fn yawns(seats: [Seat]) -> List<Move> { seats.map(seat => Move.yawn(seat)) }

// Reads twenty digits, such as "11111 22222 33333 44444".
pub fn faces(digits: Str) -> Faces {
  written = digits.replace(" ", "")
  var found: Faces = [1; seat_count]
  for seat in 0..seat_count { found[seat] = Face(Int(written[seat] - '0')) }
  found
}

pub fn choir_of(digits: Str, mints: [Int] = []) -> Choir {
  var made = Choir { faces: faces(digits) }
  for seat in mints { made.has_mint[seat] = true }
  made
}

// How an average should be written. It goes straight from the float, and shares nothing with the
// page's own rounding.
pub fn written_by_hand(average: F64) -> Text {
  size = average.abs().to_fixed(1)
  if size == "0.0" { return "±0" }
  if average > 0.0 { "+{size}" } else { "−{size}" }
}

expect [3.0, -2.54, -0.04].map(written_by_hand) == ["+3.0", "−2.5", "±0"]
