// What the player is doing, and what the stage is showing.
import ./chain { Chain }
import ./choir { Seat }
import ./game { Game, Move }
import ./playback { Playback }

const yawn_time = 750ms
const pause_time = 550ms

pub var concert = Game(1)
pub var chosen: Seat? = none

// A move is made at once, and this then shows it. It stays on the last frame, so that the player
// can study the trail, until they turn to something else.
pub var showing: Playback? = none

pub live on_stage = @showing?.choir() else @concert.choir
pub live is_busy = show_yawn.running
pub live can_move = not @is_busy and not @concert.is_over()

// The first press on a singer chooses them, and the second makes them yawn.
pub fn press(seat: Seat) {
  if @chosen == seat { yawn() } else { choose(seat) }
}

pub fn choose(seat: Seat) {
  if not @can_move { return }
  @chosen = seat
  @showing = none
}

pub fn yawn() {
  seat = @chosen else return
  if not @can_move or not @concert.play(:yawn(seat)) { return }
  @chosen = none
  show_yawn(@concert.chains[@concert.chains.size - 1])
}

// Gives a singer a peppermint, or takes it back.
pub fn toggle_mint(seat: Seat) {
  if @can_move and @concert.play(mint_move(seat)) { @showing = none }
}

pub fn mint_move(seat: Seat) -> Move {
  if @concert.choir.has_mint[seat] { :take_mint(seat) } else { :give_mint(seat) }
}

action show_yawn(chain: Chain) {
  skip if running

  await play_back(chain)
}

fn play_back(chain: Chain) {
  for at in 0..chain.links.size {
    @showing = Playback { chain, landed: at, is_rolling: true }
    await sleep(yawn_time)
    @showing = Playback { chain, landed: at + 1, is_rolling: false }
    await sleep(pause_time)
  }
}
