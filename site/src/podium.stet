// The conductor's podium, which says what's going on and has the buttons.
import ./cast
import ./session
import ./words

pub view Podium() {
  <section class="podium" aria-label="Podium">
    <p class="narration" role="status">{@narration}</p>
    <div class="moves">
      <button class="primary" disabled={session.chosen is none} on.click={session.yawn()}>
        if session.chosen is some(seat) { "Make {cast.name(seat)} yawn" } else { "Yawn" }
      </button>
    </div>
  </section>
}

live narration: Text = match session.showing {
  some(playback) if session.is_busy => playback.narration()
  some(playback) => words.summary(playback.chain)
  none => "Choose a singer to reroll."
}
