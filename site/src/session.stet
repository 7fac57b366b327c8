// What the player is doing, and what the stage is showing.
import widgets/dialog
import ./address
import ./choir { Seat }
import ./concerts
import ./forecast { Forecast }
import ./game { Move, mint_count, yawn_count }
import ./notes { Line }
import ./playback { Playback }
import ./results { Conductor }
import ./shading
import ./show { Cue }
import ./sound

// A line of either concert's notes, counting from 0.
pub data Bookmark { conductor: Conductor, at: Int }

pub var chosen: Seat? = none
pub var bookmark: Bookmark? = none

// Where the pointer is, however it got there. Only the pointer's own events change this.
var under_pointer: Seat? = none

// The same singer, if the pointer has moved on them since the last choice or show. A pointer also
// comes to a singer when a dialog closes or the page scrolls, and that isn't pointing.
var hovered: Seat? = none

// The line that's being looked back at. There are no notes while a move can still be made.
pub live line: Line? = if @bookmark is some(place) { line_at(place) } else { none }
pub live is_looking_back = @line is not none

// The choir that a forecast is about.
live at_rest = @line?.choir else concerts.current.choir

pub live on_stage = show.playback?.choir() else @at_rest
pub live can_move = show.scene == :still and not concerts.current.is_over()
pub live can_choose = @can_move or (show.scene == :still and @is_looking_back)

pub live mints_left = mint_count - @at_rest.has_mint.count(it => it)

pub live yawns_left = if @bookmark is some(place) {
  yawn_count - place.at - if show.playback is none { 0 } else { 1 }
} else {
  concerts.current.yawns_left()
}

// A look back starts from the singer who yawned then, who makes way for the chain if it's played.
pub live spotlit: Seat? = if @chosen is none and show.playback is none {
  @line?.yawner()
} else {
  @chosen
}

// The last yawn has to play out before the program is shown.
pub live shows_program = concerts.current.is_over() and show.scene != :yawning

// The review would give away the total while the rows are being scored.
pub live shows_review = @shows_program and show.scene is :still | :replaying | :recalling

// The singer whom the podium is talking about. The buttons are off the stage, so by the time the
// pointer reaches them, this is the chosen singer again.
pub live considered: Seat? = if @can_choose { pointed_or_chosen() } else { none }
pub live outlook: Forecast? = shading.forecast_for(@at_rest, @considered)

// The trail of the last yawn makes way for the shading of the next.
pub live trail: Playback? = if @considered is none { show.playback } else { none }

// A protected singer has no forecast, so pointing at one leaves the chosen singer's in view. That
// shows at once what a right-click's peppermint has done for it.
fn pointed_or_chosen() -> Seat? {
  pointed = @hovered else return @spotlit
  if @at_rest.has_mint[pointed] { @spotlit else pointed } else { pointed }
}

pub fn pointer_enters(seat: Seat) { @under_pointer = seat }

pub fn pointer_leaves() {
  @under_pointer = none
  @hovered = none
}

// `is_arriving` is true of the move that brings the pointer to the singer.
pub fn pointer_moves(seat: Seat, is_arriving: Bool) {
  has_just_yawned = show.playback?.turn_of(seat) == 1
  if not @can_choose or (has_just_yawned and not is_arriving) { return }
  @hovered = seat

  // A forecast is about the dice as they were before a recalled chain, so those have to come back.
  if @is_looking_back { show.clear() }
}

task clear_stage_for_new_choir {
  restart on address.number

  clear_stage()
}

fn clear_stage() {
  let_go()
  show.clear()
}

// The first press on a singer chooses them, and the second makes them yawn.
pub fn press(seat: Seat) {
  if @chosen == seat { yawn(seat) } else { choose(seat) }
}

pub fn choose(seat: Seat) {
  if not @can_choose { return }
  @chosen = seat
  @hovered = none
  show.clear()
}

pub fn let_go() {
  @chosen = none
  @hovered = none
}

pub fn yawn(seat: Seat) {
  if @can_move and concerts.play(:yawn(seat)) { start_show(:latest_yawn) }
}

// Gives a singer a peppermint, or takes it back.
pub fn toggle_mint(seat: Seat) {
  if not @can_move or not concerts.play(mint_move(seat)) { return }
  show.clear()
  sound.peppermint()
}

// The singer who's pointed at comes first, protected or not, so that a second press undoes the
// first. A resting pointer counts only if nobody is chosen.
pub fn toggle_mint_by_key() {
  toggle_mint(@hovered else @chosen else @under_pointer else return)
}

pub fn mint_move(seat: Seat) -> Move {
  if concerts.current.choir.has_mint[seat] { :take_mint(seat) } else { :give_mint(seat) }
}

// Ends the concert with yawns to spare.
pub action finish_early() {
  skip if running

  unused = concerts.current.yawns_left().with_noun("yawn", "yawns")
  detail = "That ends the concert, with {unused} unused."
  if await dialog.confirm(
    "Sing the final chord now?",
    detail: detail,
    accept: "Sing it",
    decline: "Keep playing",
  ) {
    if concerts.play(:finish) { start_show(:finale) }
  }
}

pub fn replay() { start_show(:replay) }

fn start_show(cue: Cue) {
  stop_looking_back()
  show.start(cue, concerts.current)
}

pub fn line_at(place: Bookmark) -> Line? { results.notes_of(place.conductor)?.lines.get(place.at) }

// Does nothing if there's no such line.
pub fn look_back(place: Bookmark) {
  if line_at(place) is none { return }
  clear_stage()
  @bookmark = place
}

pub fn play_recalled_chain() {
  chain = @line?.chain else return
  let_go()
  show.recall(chain, concerts.current)
}

pub fn stop_looking_back() {
  clear_stage()
  @bookmark = none
}

task end_look_back_with_its_concert {
  restart on concerts.current

  if @bookmark is not none { stop_looking_back() }
}
