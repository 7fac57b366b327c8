// Saved text that can't be read. The page reports it until a later move has been saved, and that
// save mustn't destroy the only copy.
import storage
import ./diary { Diary }

// This is where a slot itself puts a text that it can't read at all, before it saves over it.
const backup_key = "concerts.unread"

// `old_diary` stands in for `saved` when that has nothing that can be read.
pub helper keeper(saved: storage.slot<Diary>, old_diary: storage.slot<Diary>) {
  // A text that's damaged in part still gives a diary, which carries the text. One that isn't a
  // diary at all gives nothing, so only its slot knows of it.
  live is_in_diary = saved.value.damaged_text is not none
    or saved.is_unreadable
    or (saved.found is none and old_diary.is_unreadable)

  // A move that can't be saved still mends the diary on the page, but not the one in storage.
  var was_reported_before_move = false

  pub live is_reported = @is_in_diary or (saved.has_failed and @was_reported_before_move)

  // Saves a move, and returns false if `make_move` refuses it. That leaves the damage as it was.
  pub fn save(make_move: pure fn(edit Diary) -> Bool) -> Bool {
    backup = back_up()
    @was_reported_before_move = @is_reported
    saved.change(it => {
      if not make_move(edit it) { return false }

      // The diary lets go of the text only if that very text has been backed up. There may have
      // been no room, or another tab may have saved a different one since.
      if it.damaged_text == backup { it.damaged_text = none }
      true
    })
  }

  // Returns the text that it backed up, which is none if there's no damaged text or no room.
  fn back_up() -> Text? {
    // A move is made to what's in storage now, and a tab that was frozen hasn't heard of that.
    saved.read_again()
    text = try saved.value.damaged_text
    if Storage.set(:unsent, backup_key, text) { text } else { none }
  }
}
