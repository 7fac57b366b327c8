// What the player is doing, and what the stage is showing.
import ./chain { Chain }
import ./choir { Choir, Seat }
import ./forecast { Forecast, estimate }
import ./game { Game, Move }
import ./playback { Playback }

const yawn_time = 750ms
const pause_time = 550ms

pub var concert = Game(1)
pub var chosen: Seat? = none
var hovered: Seat? = none

// A move is made at once, and this then shows it. It stays on the last frame, so that the player
// can study the trail, until they turn to something else.
var showing: Playback? = none

pub live on_stage = @showing?.choir() else @concert.choir
pub live is_busy = show_yawn.running
pub live can_move = not @is_busy and not @concert.is_over()

// The singer whom the podium is talking about. The buttons are off the stage, so by the time the
// pointer reaches them, this is the chosen singer again.
pub live considered: Seat? = if not @can_move {
  none
} else if @hovered is none {
  @chosen
} else {
  @hovered
}

pub live outlook: Forecast? = forecast_for(@concert.choir, @considered)

// The trail of the last yawn makes way for the shading of the next.
pub live trail: Playback? = if @considered is none { @showing } else { none }

fn forecast_for(choir: Choir, considered: Seat?) -> Forecast? {
  seat = try considered
  if choir.has_mint[seat] { none } else { estimate(choir, seat) }
}

pub fn hover(seat: Seat?) {
  @hovered = if @can_move { seat } else { none }
}

// The first press on a singer chooses them, and the second makes them yawn.
pub fn press(seat: Seat) {
  if @chosen == seat { yawn() } else { choose(seat) }
}

pub fn choose(seat: Seat) {
  if not @can_move { return }
  @chosen = seat
  @hovered = none
  @showing = none
}

pub fn yawn() {
  seat = @chosen else return
  if not @can_move or not @concert.play(:yawn(seat)) { return }
  @chosen = none
  @hovered = none
  show_yawn(@concert.chains[@concert.chains.size - 1])
}

// Gives a singer a peppermint, or takes it back.
pub fn toggle_mint(seat: Seat) {
  if @can_move and @concert.play(mint_move(seat)) { @showing = none }
}

pub fn mint_move(seat: Seat) -> Move {
  if @concert.choir.has_mint[seat] { :take_mint(seat) } else { :give_mint(seat) }
}

action show_yawn(chain: Chain) {
  skip if running

  await play_back(chain)
}

fn play_back(chain: Chain) {
  for at in 0..chain.links.size {
    @showing = Playback { chain, landed: at, is_rolling: true }
    await sleep(yawn_time)
    @showing = Playback { chain, landed: at + 1, is_rolling: false }
    await sleep(pause_time)
  }
}
