// Whom the podium is talking about, and whom Y and P act on. A player aims at a singer by choosing
// them, with a press or the arrows, or by moving the pointer on them, and the later of those
// counts.
import ./choir { Seat }
import ./forecast { Forecast }
import ./playback { Playback }
import ./session
import ./shading
import ./show

pub var chosen: Seat? = none

// The singer under the pointer, however it got there. It also comes to one when a dialog closes or
// the page scrolls, and that isn't aiming.
var pointer_rests_on: Seat? = none

// The same singer, but only if the pointer has moved on them since the last choice or show.
var pointer_moved_on: Seat? = none

// Y acts on the singer whose forecast is showing.
pub fn yawn_key_target() -> Seat? { @considered }

// P acts on the singer who's aimed at, protected or not, so that a second press undoes the first. A
// pointer that only rests on a singer counts if nobody is chosen.
pub fn mint_key_target() -> Seat? { @pointer_moved_on else @chosen else @pointer_rests_on }

// The singer whom the podium is talking about. The buttons are off the stage, so by the time the
// pointer reaches them, this is the chosen singer again.
pub live considered: Seat? = if session.can_choose { pointed_or_spotlit() } else { none }

// A protected singer has no forecast, so pointing at one leaves the chosen singer's in view. That
// shows at once what a right-click's peppermint has done for it.
fn pointed_or_spotlit() -> Seat? {
  pointed = @pointer_moved_on else return @spotlit
  if session.at_rest.has_mint[pointed] { @spotlit else pointed } else { pointed }
}

// The singer who's drawn as chosen. A look back starts from the one who yawned then, who makes way
// for the chain if it's played.
pub live spotlit: Seat? = if @chosen is none and show.playback is none {
  session.line?.yawner()
} else {
  @chosen
}

pub live outlook: Forecast? = shading.forecast_for(session.at_rest, @considered)

// The trail of the last yawn makes way for the shading of the next.
pub live trail: Playback? = if @considered is none { show.playback } else { none }

pub fn choose(seat: Seat) {
  if not session.can_choose { return }
  @chosen = seat
  @pointer_moved_on = none
  show.clear()
}

pub fn let_go() {
  @chosen = none
  @pointer_moved_on = none
}

// Where in the window the pointer came onto a singer, until its next move.
var entry_point: (F64, F64)? = none

// A finger aims only by pressing, so these three leave it out.
pub fn pointer_enters(seat: Seat, event: PointerEvent) {
  if event.touch { return }
  @pointer_rests_on = seat
  @entry_point = (event.client_x, event.client_y)
}

pub fn pointer_moves(seat: Seat, event: PointerEvent) {
  if event.touch { return }

  // The move that brings the pointer to a singer ends at the point where it enters. Any other is a
  // stir, and so is the first move after the page has slid a singer under the pointer.
  is_stir = @entry_point != (event.client_x, event.client_y)
  @entry_point = none

  // A stir on the singer who has just yawned leaves the trail in view.
  has_just_yawned = show.playback?.turn_of(seat) == 1
  if not session.can_choose or (has_just_yawned and is_stir) { return }
  @pointer_moved_on = seat

  // A forecast is about the dice as they were before a recalled chain, so those have to come back.
  if session.is_looking_back { show.clear() }
}

pub fn pointer_leaves(event: PointerEvent) {
  if event.touch { return }
  @pointer_rests_on = none
  @pointer_moved_on = none
}
