// Plays out what has already been decided: a yawn, the final chord, a replay, or a chain from the
// notes. Nothing here can change the game, so a show can be cut short at any moment.
import ./chain { Chain }
import ./choir { Faces, Row, row_count }
import ./game { Game }
import ./playback { Playback }
import ./sound

const yawn_time = 750ms
const pause_time = 550ms
const replay_pause_time = 950ms
const row_time = 1200ms
const chord_time = 2400ms

pub type Cue = latest_yawn | finale | replay
pub type Scene = still | yawning | scoring(Row) | chord | replaying | recalling

pub var scene = Scene.still

// After a yawn this stays on its last frame, so that the player can study the trail.
pub var playback: Playback? = none

// The concert as it stood when the latest show began.
var subject: Game? = none

pub action start(cue: Cue, concert: Game) {
  restart if running

  recall.stop()
  @subject = concert
  await perform(cue, concert)
}

// Plays one chain from the notes. `concert` is the player's own, even if the chain isn't.
pub action recall(chain: Chain, concert: Game) {
  restart if running

  start.stop()
  @subject = concert
  @scene = :recalling
  await play_back(chain, pause_time)
  @scene = :still
}

fn perform(cue: Cue, concert: Game) {
  // However a concert ended, a show that isn't cut short scores the rows and then has the replay.
  claim if succeeds and concert.is_over() { replay_longest_chain(concert) called }
  claim before replay_longest_chain(_) {
    concert.is_over() and (cue == :replay or sing_final_chord(concert.choir.faces) returned _)
  }

  if cue == :latest_yawn and concert.chains.last() is some(chain) {
    @scene = :yawning
    await play_back(chain, pause_time)
    if concert.is_over() { await sleep(pause_time) }
  }

  if concert.is_over() {
    if cue != :replay { await sing_final_chord(concert.choir.faces) }
    await replay_longest_chain(concert)
  }

  @scene = :still
}

// Stops any show, and clears the stage of its trail.
pub fn clear() {
  start.stop()
  recall.stop()
  @scene = :still
  @playback = none
}

// A show goes on for as long as it's true to the concert.
pub fn clear_unless_about(concert: Game) {
  if @subject != concert { clear() }
}

fn play_back(chain: Chain, pause: Duration) {
  for at, link in chain.links {
    @playback = Playback { chain, landed: at, is_rolling: true }
    sound.yawn(link.seat)
    await sleep(yawn_time)
    @playback = Playback { chain, landed: at + 1, is_rolling: false }
    sound.land(link.seat, link.rolled)
    await sleep(pause)
  }
}

fn sing_final_chord(faces: Faces) {
  @playback = none
  for row in 0..row_count {
    @scene = :scoring(Row(row))
    sound.sing_row(faces, Row(row))
    await sleep(row_time)
  }

  @scene = :chord
  sound.sing_chord(faces)
  await sleep(chord_time)
}

fn replay_longest_chain(concert: Game) {
  claim if succeeds and not concert.chains.is_empty() { play_back called }
  claim before play_back(played, _) {
    concert.longest_yawn() is some(longest) and played == concert.chains[longest]
  }

  chain = concert.chains[concert.longest_yawn() else return]
  @scene = :replaying
  @playback = Playback { chain, landed: 0, is_rolling: false }
  await sleep(row_time)
  await play_back(chain, replay_pause_time)
  await sleep(replay_pause_time)
  @playback = none
}
