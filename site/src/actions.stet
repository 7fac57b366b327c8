// What the player can do: make a move, watch the replay, or look back.
import widgets/dialog
import ./address
import ./aim
import ./choir { Seat }
import ./concerts
import ./game { Move }
import ./session { Bookmark }
import ./show { Cue }
import ./sound

task clear_stage_for_new_choir {
  restart on address.number

  clear_stage()
}

fn clear_stage() {
  aim.let_go()
  show.clear()
}

// The first press on a singer chooses them, and the second makes them yawn.
pub fn press(seat: Seat) {
  if aim.chosen == seat { yawn(seat) } else { aim.choose(seat) }
}

pub fn yawn(seat: Seat) {
  if session.can_move and concerts.play(:yawn(seat)) { start_show(:latest_yawn) }
}

// Gives a singer a peppermint, or takes it back.
pub fn toggle_mint(seat: Seat) {
  if not session.can_move or not concerts.play(mint_move(seat)) { return }
  show.clear()
  sound.peppermint()
}

pub fn mint_move(seat: Seat) -> Move {
  if concerts.current.choir.has_mint[seat] { :take_mint(seat) } else { :give_mint(seat) }
}

// Ends the concert with yawns to spare.
pub action finish_early() {
  skip if running

  unused = concerts.current.yawns_left().with_noun("yawn", "yawns")
  detail = "That ends the concert, with {unused} unused."
  if await dialog.confirm(
    "Sing the final chord now?",
    detail: detail,
    accept: "Sing it",
    decline: "Keep playing",
  ) {
    if concerts.play(:finish) { start_show(:finale) }
  }
}

pub fn replay() { start_show(:replay) }

fn start_show(cue: Cue) {
  stop_looking_back()
  show.start(cue, concerts.current)
}

// Does nothing if there's no such line.
pub fn look_back(place: Bookmark) {
  if session.line_at(place) is none { return }
  clear_stage()
  session.set_bookmark(place)
}

pub fn play_recalled_chain() {
  chain = session.line?.chain else return
  aim.let_go()
  show.recall(chain, concerts.current)
}

pub fn stop_looking_back() {
  clear_stage()
  session.set_bookmark(none)
}

task end_look_back_with_its_concert {
  restart on concerts.current

  if session.bookmark is not none { stop_looking_back() }
}
