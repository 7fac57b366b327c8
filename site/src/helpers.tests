import ./choir { Choir, Face, Faces, seat_count }

// Reads twenty digits, such as "11111 22222 33333 44444".
pub fn faces(digits: Str) -> Faces {
  written = digits.replace(" ", "")
  var found: Faces = [1; seat_count]
  for seat in 0..seat_count { found[seat] = Face(Int(written[seat] - '0')) }
  found
}

pub fn choir_of(digits: Str, mints: [Int] = []) -> Choir {
  var made = Choir { faces: faces(digits) }
  for seat in mints { made.has_mint[seat] = true }
  made
}
