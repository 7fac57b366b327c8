// What's known of a concert once it's over: how the understudy did with the same choir, and the
// notes on both. It's the only file that may call on the understudy.
import worker
import ./concerts
import ./game { Game }
import ./notes { Notes }
import ./understudy

pub table Conductor | subject: Str     | concert_title: Str {
  player            | "You"            | "Your concert"
  understudy        | "The understudy" | "The understudy’s concert"
}

live understudy_concert: Game? = understudy.concert_beside(concerts.current)
pub live understudy_score: Int? = @understudy_concert?.score()

// Both are none until the player's concert is over.
pub live own_notes: Notes? = notes.on(concerts.current)

pub live understudy_notes: Notes? = if @understudy_concert is some(concert) {
  notes.on(concert)
} else {
  none
}

pub fn notes_of(conductor: Conductor) -> Notes? {
  if conductor == :player { @own_notes } else { @understudy_notes }
}

// The record needs the understudy's score with every finished choir. They last only until a reload,
// so none can outlive the version of the understudy that made it.
var understudy_scores = understudy.Scores()

// It's none until the concert is over, and `work_out_understudy_score` has returned for it.
pub fn known_understudy_score(concert: Game) -> Int? { @understudy_scores.beside(concert) }

pub fn work_out_understudy_score(concert: Game) {
  if not concert.is_over() or known_understudy_score(concert) is not none { return }

  found = await score_from_worker(concert) else await score_on_this_thread(concert)
  if found is some(score) { @understudy_scores.add(score) }
}

// A worker's script comes from the server, which may be out of reach or never answer. Once a worker
// has let the page down, it isn't asked again, so a long list waits only once.
const worker_patience = 2s
var has_worker_failed = false

fn score_from_worker(concert: Game) -> understudy.Score? {
  if @has_worker_failed { return none }
  found = await race(
    () => await worker.run(() => understudy.score_beside(concert)) else none,
    () => {
      await sleep(worker_patience)
      none
    },
  )

  if found is none { @has_worker_failed = true }
  found
}

fn score_on_this_thread(concert: Game) -> understudy.Score? {
  // This lets the browser draw and take input between one concert and the next.
  await sleep(1ms)
  understudy.score_beside(concert)
}
