// The conductor's podium, which says what's going on and has the buttons.
import ./actions
import ./aim
import ./cast
import ./choir { Seat }
import ./concerts
import ./look_back { LookBack }
import ./outlook { Outlook }
import ./program { Program }
import ./results
import ./session
import ./show
import ./words

pub view Podium() {
  <section
    id="podium"
    class="podium"
    class.finale={session.shows_program and not session.is_looking_back}
    aria-label="Podium"
    tabindex="-1"
  >
    if session.bookmark is some(place) and session.line is some(line) {
      <LookBack place={place} line={line}/>
    }
    <p class="narration" role="status">{@narration}</p>
    if session.is_looking_back {
      if aim.outlook is some(forecast) { <Outlook forecast={forecast}/> }
    } else if session.shows_program {
      <p class="comparison">{@comparison}</p>
      <Program/>
    } else {
      if aim.outlook is some(forecast) {
        <Outlook forecast={forecast}/>
      } else if aim.trail is none and aim.considered is none {
        <Hint/>
      }
      <Moves/>
    }
  </section>
}

live narration: Text = match show.scene {
  :yawning | :replaying | :recalling => show.playback?.narration() else ""
  :scoring(row) => words.row_verdict(concerts.current.choir, row)
  :chord => "All together now!"
  :still => if session.is_looking_back { recollection() } else { prompt() }
}

live comparison: Text = if show.scene == :still
    and results.own_notes is some(own)
    and results.understudy_notes is some(understudy) {
  words.comparison(own, understudy)
} else {
  ""
}

fn prompt() -> Text {
  if results.understudy_score is some(understudy) {
    return words.verdict(concerts.current.score() - understudy)
  }

  if aim.considered is some(seat) { return about(seat) }
  if aim.trail is some(trail) { words.summary(trail.chain) } else { "Choose a singer to reroll." }
}

fn recollection() -> Text {
  if aim.trail is some(trail) and session.bookmark is some(place) {
    return words.summary(trail.chain, conductor: place.conductor.subject)
  }

  seat = aim.considered else return "The concert ended here."
  name = cast.name(seat)
  if aim.outlook is none {
    "{name} had a peppermint, and couldn’t yawn."
  } else {
    "If {name} yawns…"
  }
}

fn about(seat: Seat) -> Text {
  name = cast.name(seat)
  if concerts.current.has_eaten_mint(seat) {
    "{name} has eaten a peppermint, and won’t reroll again."
  } else if concerts.current.choir.has_mint[seat] {
    "{name} has a peppermint. You can take it back until the next yawn."
  } else {
    "If {name} yawns…"
  }
}

view Hint() {
  <p class="hint">
    "Press one to see the odds, and again to make them yawn. Yawns are catching: any neighbor showing the number that was just rolled rerolls too, and may pass it on. A peppermint keeps a die safe for the rest of the concert."
  </p>
}

view Moves() {
  <div class="moves">
    if aim.chosen is some(seat) {
      <button
        class="primary"
        disabled={not concerts.current.allows(:yawn(seat))}
        on.click={
          actions.yawn(seat)
          Window.focus("seat-{seat}")
        }
      >
        "Make {cast.name(seat)} yawn"
      </button>
      <button
        class="mint"
        disabled={not concerts.current.allows(actions.mint_move(seat))}
        on.click={actions.toggle_mint(seat)}
      >
        {mint_label(seat)}
      </button>
    } else {
      <button class="primary" disabled>"Yawn"</button>
      <button disabled>"Give a peppermint"</button>
    }
  </div>
}

fn mint_label(seat: Seat) -> Str {
  if concerts.current.has_eaten_mint(seat) { return "Peppermint eaten" }
  if concerts.current.choir.has_mint[seat] { return "Take it back" }
  if concerts.current.choir.mints_left() == 0 { "No peppermints left" } else { "Give a peppermint" }
}
