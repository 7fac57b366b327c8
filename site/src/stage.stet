// The four risers, and the singers who stand on them.
import ./actions
import ./aim
import ./cast
import ./choir { Row, Seat, column_of, row_count, row_of, row_size }
import ./concerts
import ./keys
import ./scoring { hand_in, harmony_of, is_singing }
import ./session
import ./shading
import ./show
import ./singer { Mood, Singer }
import ./trail { Trail }

// From these percentages on, a singer's risk is written out, and the singer looks sleepy.
const labeled_risk = 3
const drowsy_risk = 10

// The stage is a single stop for the Tab key, at the singer who last had the focus.
var tab_stop: Seat = 0

pub view Stage() {
  // In a small window, the button that starts a show may be far below the stage.
  task come_into_view {
    restart on show.scene

    if show.scene is :yawning | :scoring(0) | :replaying | :recalling {
      Window.scroll_into_view("stage")
    }
  }

  <div
    id="stage"
    class="stage"
    class.open={session.can_choose}
    class.past={session.is_looking_back}
    class.chord={show.scene == :chord}
  >
    <div class="risers">
      for row in 0..row_count { <Riser row={Row(row)}/> }
      <Trail hops={aim.trail?.hops() else []}/>
    </div>
    if show.scene == :replaying and concerts.current.longest_yawn() is some(longest) {
      <p class="banner">"Replay of yawn {longest + 1}"</p>
    } else if session.is_looking_back {
      <p class="banner">"Looking back"</p>
    }
  </div>
}

view Riser(row: Row) {
  live harmony = harmony_of(hand_in(session.on_stage.faces, row))

  <div
    class="riser row-{row}"
    class.offstage={show.scene is :scoring(lit) and lit != row}
    role="group"
    aria-label={cast.section(row)}
  >
    for column in 0..row_size { <Place seat={Seat(row * row_size + column)}/> }
    <p class="plaque">
      <span class="section">{cast.section(row)}</span>
      " "
      <span class="harmony">"{@harmony.title} " <small>{@harmony.meaning}</small></span>
      " "
      <b class="points" key={@harmony.points}>{@harmony.points}</b>
    </p>
  </div>
}

view Place(seat: Seat) {
  live face = session.on_stage.faces[seat]
  live is_scoring = is_singing(hand_in(session.on_stage.faces, row_of(seat)), column_of(seat))
  live mint_note = if session.on_stage.has_mint[seat] { ", with a peppermint" } else { "" }
  live risk = risk_to(seat)
  live is_best = session.line?.judgment.best == :yawn(seat)
  live best_note = if @is_best { ", the best choice" } else { "" }

  <button
    id="seat-{seat}"
    class="place plain"
    class.offstage={is_left_out_of_replay(seat)}
    aria-label="{cast.name(seat)}, showing {@face}{@mint_note}{@best_note}"
    aria-describedby={if @risk >= labeled_risk { "risk-{seat}" } else { none }}
    aria-pressed={aim.spotlit == seat}
    aria-disabled={not session.can_choose}
    tabindex={if @tab_stop == seat { 0 } else { -1 }}
    on.focus={@tab_stop = seat}
    on.keydown={handle_key(event, seat)}
    on.click={actions.press(seat)}
    on.contextmenu.prevent={actions.toggle_mint(seat)}
    on.pointerenter={aim.pointer_enters(seat, event)}
    on.pointermove={aim.pointer_moves(seat, event)}
    on.pointerleave={aim.pointer_leaves(event)}
  >
    <span class="shade" style.opacity={shade(@risk)}></span>
    <Singer seat={seat} face={@face} mood={mood(seat, @is_scoring)} is_scoring={@is_scoring}/>
    if aim.trail?.turn_of(seat) is some(turn) { <span class="turn">{turn}</span> }
    if @risk >= labeled_risk { <span id="risk-{seat}" class="risk">"{@risk}%"</span> }
    if @is_best { <span class="best">"★"</span> }
  </button>
}

fn handle_key(event: KeyEvent, seat: Seat) {
  // A held Enter would go on pressing the singer, and spend every yawn.
  if event.key == "Enter" and event.repeat { event.prevent_default() }
  if event.alt or event.ctrl or event.meta { return }

  next = keys.seat_after(event.key, seat) else return
  event.prevent_default()
  aim.choose(next)
  Window.focus("seat-{next}")
}

fn is_left_out_of_replay(seat: Seat) -> Bool {
  replay = show.playback else return false
  show.scene == :replaying and replay.chain.links.all(link => link.seat != seat)
}

// The chance, as a percentage, that this singer catches the yawn that's being considered.
fn risk_to(seat: Seat) -> Int { shading.risk_to(aim.outlook, seat) }

// Risks seldom pass a fifth, so that gets the full shade.
fn shade(risk: Int) -> F64 { min(1.0, F64(risk) / 20.0) }

fn mood(seat: Seat, is_scoring: Bool) -> Mood {
  if session.on_stage.has_mint[seat] { return :wide_awake }
  if aim.trail is some(playback) {
    if playback.is_yawning(seat) { return :yawning }
    if playback.is_waiting(seat) { return :drowsy }
  }

  if risk_to(seat) >= drowsy_risk { return :drowsy }
  if is_scoring or show.scene == :chord { :singing } else { :resting }
}
