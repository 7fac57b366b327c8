// The keyboard: shortcuts for the whole page, and arrows for the stage.
import widgets/list_keys
import widgets/shortcuts
import ./choir { Seat, column_of, row_count, row_of, row_size }

pub type Shortcut = yawn | mint | let_go | help

pub const commands: List<shortcuts.Command<Shortcut>> = [
  shortcuts.Command { id: :yawn, label: "Make the singer yawn", keys: "y" },
  shortcuts.Command { id: :mint, label: "Give a peppermint, or take it back", keys: "p" },
  shortcuts.Command { id: :let_go, label: "Choose nobody", keys: "escape" },
  shortcuts.Command { id: :help, label: "Show these rules", keys: "?" },
]

// The seat that a key leads to, or none if it isn't one that moves about the stage.
pub fn seat_after(key: Str, seat: Seat) -> Seat? {
  (row, column) = (row_of(seat), column_of(seat))
  if list_keys.move_for(key, :row) is some(move) {
    return Seat(row * row_size + try list_keys.item_after(move, column, row_size, :stop, _ => true))
  }

  move = try list_keys.move_for(key, :column)
  Seat((try list_keys.item_after(move, row, row_count, :stop, _ => true)) * row_size + column)
}
