// The concerts that are saved in this browser, and the one that's open. Moves are saved as they're
// made, so a reload can neither lose a game nor take back a bad roll.
import storage
import ./address
import ./diary { Diary }
import ./game { ChoirNumber, Game, Move }
import ./show

// Earlier versions kept the diary here. It's read until the next move is saved, and never written.
live old_diary = storage.slot("concerts", Diary(), from_text: diary.from_text)

// Unlike the usual area, this one outlasts a crash of the browser.
live saved = storage.slot(
  "concerts",
  @old_diary.value,
  from_text: diary.from_text,
  area: :unsent,
  on.outside_change: show.clear_unless_about(@current),
)

// As it was before the latest move. If that couldn't be saved, the damage is still in storage.
var was_damaged = false

pub live is_damaged = @saved.value.damaged_text is not none
  or @saved.is_unreadable
  or (@saved.found is none and @old_diary.is_unreadable)
  or (@saved.has_failed and @was_damaged)

pub live played = @saved.value.numbers()
pub live current: Game = as_saved(address.number)

pub fn as_saved(of: ChoirNumber) -> Game { @saved.value.concert(of) }

pub fn play(move: Move) -> Bool {
  open = address.number
  copied = copy_damaged_text()
  @was_damaged = @is_damaged
  @saved.change(it => {
    if not it.play(open, move) { return false }
    if it.damaged_text == copied { it.damaged_text = none }
    true
  })
}

// Puts it where the slot itself puts a text that it can't read at all. It's none if there's no
// damage, or no room.
fn copy_damaged_text() -> Text? {
  @saved.read_again()
  text = try @saved.value.damaged_text
  if Storage.set(:unsent, "concerts.unread", text) { text } else { none }
}

pub fn open_new_choir() { address.open_new_choir(@played) }
