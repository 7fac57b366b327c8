// The score, and what the player has left to spend.
import ./choir { mint_count }
import ./concerts
import ./die { Peppermint }
import ./game { yawn_count }
import ./scoring
import ./session

pub view Scoreboard() {
  live yawns_left = session.yawns_left
  live mints_left = session.at_rest.mints_left()

  // A replay turns back the dice, but not the score.
  live scored = if session.shows_program and not session.is_looking_back {
    concerts.current.choir
  } else {
    session.on_stage
  }

  <dl id="scoreboard" class="scoreboard">
    <div>
      <dt>"Score"</dt>
      <dd class="score">{scoring.total(@scored.faces)}</dd>
    </div>
    <div>
      <dt>"Yawns"</dt>
      <dd class="tokens" role="img" aria-label="{@yawns_left.with_noun("yawn", "yawns")} left">
        for i in 0..yawn_count {
          <svg class="yawn-token" class.spent={i >= @yawns_left} viewBox="-14 -14 28 28">
            <circle r="13"/>
            <path d="M-9 -4 q3 2 6 -1.5 M9 -4 q-3 2 -6 -1.5"/>
            <ellipse cy="4.5" rx="4" ry="5"/>
          </svg>
        }
      </dd>
    </div>
    <div>
      <dt>"Peppermints"</dt>
      <dd
        class="tokens"
        role="img"
        aria-label="{@mints_left.with_noun("peppermint", "peppermints")} left"
      >
        for i in 0..mint_count {
          <svg class="mint-token" class.spent={i >= @mints_left} viewBox="-18 -18 36 36">
            <g transform="rotate(-45)"><Peppermint/></g>
          </svg>
        }
      </dd>
    </div>
  </dl>
}
