// Who sits where, and what they look like.
import ./choir { Row, Seat, row_count, seat_count }

const sections: [Str; row_count] = ["Sopranos", "Altos", "Tenors", "Basses"]

// Each name begins with its section's letter, so a name says which row to look in.
const names: [Str; seat_count] = [
  "Sasha", "Sunny", "Selma", "Suki", "Sofia",
  "Ada", "Amara", "Alba", "Asha", "Agnes",
  "Theo", "Tariq", "Toby", "Titus", "Tam",
  "Bruno", "Basil", "Bo", "Boris", "Bram",
]

pub fn section(row: Row) -> Str { sections[row] }

pub fn name(seat: Seat) -> Str { names[seat] }

// Lists singers as in "Ada, Theo and Bo".
pub fn names_of(seats: [Seat]) -> Text {
  all = seats.map(seat => "{name(seat)}")
  if all.size < 2 { return all.join("") }
  "{all[..all.size - 1].join(", ")} and {all[all.size - 1]}"
}

pub type Hair = bun | bob | curls | bunches | quiff | fringe | bald

pub data Looks { hair: Hair, skin: Literal, hair_color: Literal, has_beard: Bool }

const hairs: [Hair; seat_count] = [
  :bun, :curls, :bob, :bunches, :bun,
  :bob, :bunches, :bun, :curls, :bob,
  :quiff, :fringe, :curls, :quiff, :fringe,
  :bald, :quiff, :fringe, :bald, :curls,
]

const skins: [Literal; 6] = ["#f6cfae", "#a86b43", "#e7b083", "#fbdcc4", "#8d5836", "#cf9465"]

const hair_colors: [Literal; 7] = [
  "#c9622f", "#3b2722", "#e8c15f", "#b0567a", "#6b4226", "#d9d6dc", "#8a4a2b",
]

// The lists have different lengths, so no two singers come out alike.
pub fn looks(seat: Seat) -> Looks {
  Looks {
    hair: hairs[seat],
    skin: skins[seat % skins.size],
    hair_color: hair_colors[seat % hair_colors.size],
    has_beard: seat is 11 | 15 | 17 | 18,
  }
}
