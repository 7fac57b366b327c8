// The concerts that are saved in this browser, and the one that's open. Moves are saved as they're
// made, so a reload can neither lose a game nor take back a bad roll.
import storage
import ./address
import ./damage
import ./diary { Diary }
import ./game { ChoirNumber, Game, Move }
import ./show

// Earlier versions kept the diary here. It's read until the next move is saved, and never written.
live old_diary = storage.slot("concerts", Diary(), from_text: diary.from_text)

// Unlike the usual area, this one outlasts a crash of the browser.
live saved = storage.slot(
  "concerts",
  @old_diary.value,
  from_text: diary.from_text,
  area: :unsent,
  on.outside_change: show.clear_unless_about(@current),
)

live keeper = damage.keeper(@saved, @old_diary)

pub live is_damaged = @keeper.is_reported
pub live played = @saved.value.numbers()
pub live current: Game = as_saved(address.number)

pub fn as_saved(of: ChoirNumber) -> Game { @saved.value.concert(of) }

// Returns false if the rules don't allow the move.
pub fn play(move: Move) -> Bool {
  open = address.number
  @keeper.save(it => it.play(open, move))
}

pub fn open_new_choir() { address.open_new_choir(@played) }
