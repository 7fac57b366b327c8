// The choir as a player sees it: twenty dice in four rows, some of them with a peppermint.

pub const row_count = 4
pub const row_size = 5
pub const seat_count = row_count * row_size
pub const mint_count = 3

claim row_count == 4 and seat_count == 20

pub type Face = Int where 1 <= it <= 6

// Seats are numbered as a page is read, from the left of the top row.
pub type Seat = Int where 0 <= it < seat_count
pub type Row = Int where 0 <= it < row_count

// A number for each seat.
pub type Faces = [Face; seat_count]

pub data Choir { faces: Faces, has_mint: [Bool; seat_count] = [false; seat_count] }

pub fn Choir.mints_left(self) -> Int { mint_count - @has_mint.count(it => it) }

pub fn row_of(seat: Seat) -> Row {
  claim 5 * result <= seat < 5 * result + 5

  seat / row_size
}

pub fn column_of(seat: Seat) -> Int {
  claim 5 * row_of(seat) + result == seat

  seat % row_size
}

// Two seats are neighbors if they're one step apart, along a row or a column.
pub spec fn are_neighbors(a: Seat, b: Seat) -> Bool {
  (row_of(a) - row_of(b)).abs() + (column_of(a) - column_of(b)).abs() == 1
}

// The neighbors come in reading order: above, left, right and below.
pub fn neighbors(seat: Seat) -> List<Seat> {
  claim every other: Seat { result.has(other) == are_neighbors(seat, other) }
  claim every later in 0..result.size {
    every earlier in 0..later { result[earlier] < result[later] }
  }

  var found = List<Seat>()
  if row_of(seat) > 0 { found.push(seat - row_size) }
  if column_of(seat) > 0 { found.push(seat - 1) }
  if column_of(seat) < row_size - 1 { found.push(seat + 1) }
  if row_of(seat) < row_count - 1 { found.push(seat + row_size) }
  found
}
