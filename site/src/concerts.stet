// The concerts that are saved in this browser, and the one that's open. Moves are saved as they're
// made, so a reload can neither lose a game nor take back a bad roll.
import storage
import worker
import ./address
import ./diary { Diary }
import ./game { ChoirNumber, Game, Move }
import ./notes { Notes }
import ./show
import ./understudy

// Earlier versions kept the diary here. It's read until the next move is saved, and never written.
live old_diary = storage.slot("concerts", Diary(), from_text: diary.from_text)

// Unlike the usual area, this one outlasts a crash of the browser.
live saved = storage.slot(
  "concerts",
  @old_diary.value,
  from_text: diary.from_text,
  area: :unsent,
  on.outside_change: show.clear_unless_about(@current),
)

// As it was before the latest move. If that couldn't be saved, the damage is still in storage.
var was_damaged = false

pub live is_damaged = @saved.value.damaged_text is not none
  or @saved.is_unreadable
  or (@saved.found is none and @old_diary.is_unreadable)
  or (@saved.has_failed and @was_damaged)

pub table Conductor | subject: Str     | concert_title: Str {
  player            | "You"            | "Your concert"
  understudy        | "The understudy" | "The understudy’s concert"
}

pub live played = @saved.value.numbers()
pub live current: Game = as_saved(address.number)
live rival: Game? = understudy.concert_beside(@current)
pub live rival_score: Int? = @rival?.score()

// Both are none until the player's concert is over.
pub live own_notes: Notes? = notes.on(@current)
pub live rival_notes: Notes? = if @rival is some(concert) { notes.on(concert) } else { none }

pub fn notes_of(conductor: Conductor) -> Notes? {
  if conductor == :player { @own_notes } else { @rival_notes }
}

// They last only until a reload, so none can outlive the version of the understudy that made it.
var rival_scores = understudy.Scores()

// It's none until the concert is over, and `work_out_rival_score` has returned for it.
pub fn known_rival_score(concert: Game) -> Int? { @rival_scores.beside(concert) }

pub fn work_out_rival_score(concert: Game) {
  if not concert.is_over() or known_rival_score(concert) is not none { return }

  found = await score_from_worker(concert) else await score_on_this_thread(concert)
  if found is some(score) { @rival_scores.add(score) }
}

// A worker's script comes from the server, which may be out of reach or never answer. Once a worker
// has let the page down, it isn't asked again, so a long list waits only once.
const worker_patience = 2s
var has_worker_failed = false

fn score_from_worker(concert: Game) -> understudy.Score? {
  if @has_worker_failed { return none }
  found = await race(
    () => await worker.run(() => understudy.score_beside(concert)) else none,
    () => {
      await sleep(worker_patience)
      none
    },
  )

  if found is none { @has_worker_failed = true }
  found
}

fn score_on_this_thread(concert: Game) -> understudy.Score? {
  // This lets the browser draw and take input between one concert and the next.
  await sleep(1ms)
  understudy.score_beside(concert)
}

pub fn as_saved(of: ChoirNumber) -> Game { @saved.value.concert(of) }

pub fn play(move: Move) -> Bool {
  open = address.number
  copied = copy_damaged_text()
  @was_damaged = @is_damaged
  @saved.change(it => {
    if not it.play(open, move) { return false }
    if it.damaged_text == copied { it.damaged_text = none }
    true
  })
}

// Puts it where the slot itself puts a text that it can't read at all. It's none if there's no
// damage, or no room.
fn copy_damaged_text() -> Text? {
  @saved.read_again()
  text = try @saved.value.damaged_text
  if Storage.set(:unsent, "concerts.unread", text) { text } else { none }
}

pub fn open_new_choir() { address.open_new_choir(@played) }
