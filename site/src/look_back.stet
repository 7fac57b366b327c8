// The top of the podium during a look back: which line it is, and the way to the others.
import icons { Icon }
import ./actions
import ./notes { Line }
import ./results
import ./session { Bookmark }
import ./words

// The notes are below the stage, so pressing a line has to bring the player up to it.
pub fn open(place: Bookmark) {
  actions.look_back(place)
  bring_into_view()
}

fn close() {
  actions.stop_looking_back()
  bring_into_view()
}

// If they don't all fit, those that come later are the ones to see.
fn bring_into_view() {
  Window.focus("podium")
  Window.scroll_into_view("scoreboard")
  Window.scroll_into_view("stage")
}

// The buttons come before all that changes in size, so that they stay under a finger.
pub view LookBack(place: Bookmark, line: Line) {
  live line_count = results.notes_of(place.conductor)?.lines.size else 0
  live judgment = line.judgment

  <h2 class="bookmark" aria-live="polite">
    "{place.conductor.concert_title}, line {place.at + 1} of {@line_count}"
  </h2>
  <div class="steps">
    <Step
      label="Line before"
      icon={icons.chevron_left}
      to={Bookmark { ..place, at: place.at - 1 }}
    />
    <Step
      label="Line after"
      icon={icons.chevron_right}
      to={Bookmark { ..place, at: place.at + 1 }}
    />
    <button class="primary" disabled={line.chain is none} on.click={actions.play_recalled_chain()}>
      "Play the chain"
    </button>
    <button class="return" on.click={close()}>"Back to your final chord"</button>
  </div>
  <p class="choices">
    <span>"Chosen: " <b>{words.rated(line.choice(), @judgment.forecast)}</b></span>
    " "
    <span>"★ Best: " <b>{words.rated(@judgment.best, @judgment.best_forecast)}</b></span>
  </p>
}

// A button that was really disabled would lose the focus at the first or last line.
view Step(label: Str, icon: icons.Drawing, to: Bookmark) {
  <button
    class="step"
    aria-label={label}
    aria-disabled={session.line_at(to) is none}
    on.click={actions.look_back(to)}
  >
    <Icon name={icon}/>
  </button>
}
