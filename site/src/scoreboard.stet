// The score, and what the player has left to spend.
import ./game { yawn_count }
import ./scoring
import ./session

pub view Scoreboard() {
  live yawns_left = session.concert.yawns_left()

  <dl class="scoreboard">
    <div>
      <dt>"Score"</dt>
      <dd class="score">{scoring.total(session.on_stage.faces)}</dd>
    </div>
    <div>
      <dt>"Yawns"</dt>
      <dd class="tokens" role="img" aria-label="{@yawns_left.with_noun("yawn", "yawns")} left">
        for i in 0..yawn_count {
          <svg class="yawn-token" class.spent={i >= @yawns_left} viewBox="-14 -14 28 28">
            <circle r="13"/>
            <path d="M-9 -4 q3 2 6 -1.5 M9 -4 q-3 2 -6 -1.5"/>
            <ellipse cy="4.5" rx="4" ry="5"/>
          </svg>
        }
      </dd>
    </div>
  </dl>
}
