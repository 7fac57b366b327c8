// The four risers, and the singers who stand on them.
import ./cast
import ./choir { Row, Seat, column_of, row_count, row_of, row_size }
import ./scoring { hand_in, harmony_of, is_singing }
import ./session
import ./singer { Mood, Singer }
import ./trail { Trail }

pub view Stage() {
  <div class="stage" class.open={session.can_move}>
    <div class="risers">
      for row in 0..row_count { <Riser row={Row(row)}/> }
      <Trail hops={session.showing?.hops() else []}/>
    </div>
  </div>
}

view Riser(row: Row) {
  live harmony = harmony_of(hand_in(session.on_stage.faces, row))

  <div class="riser row-{row}" role="group" aria-label={cast.section(row)}>
    for column in 0..row_size { <Place seat={Seat(row * row_size + column)}/> }
    <p class="plaque">
      <span class="section">{cast.section(row)}</span>
      " "
      <span class="harmony">"{@harmony.title} " <small>{@harmony.meaning}</small></span>
      " "
      <b class="points" key={@harmony.points}>{@harmony.points}</b>
    </p>
  </div>
}

view Place(seat: Seat) {
  live face = session.on_stage.faces[seat]
  live is_scoring = is_singing(hand_in(session.on_stage.faces, row_of(seat)), column_of(seat))
  live mint_note = if session.on_stage.has_mint[seat] { ", with a peppermint" } else { "" }

  <button
    id="seat-{seat}"
    class="place plain"
    aria-label="{cast.name(seat)}, showing {@face}{@mint_note}"
    aria-pressed={session.chosen == seat}
    aria-disabled={not session.can_move}
    on.click={session.press(seat)}
    on.contextmenu.prevent={session.toggle_mint(seat)}
  >
    <Singer seat={seat} face={@face} mood={mood(seat, @is_scoring)} is_scoring={@is_scoring}/>
    if session.showing?.turn_of(seat) is some(turn) { <span class="turn">{turn}</span> }
  </button>
}

fn mood(seat: Seat, is_scoring: Bool) -> Mood {
  if session.on_stage.has_mint[seat] { return :wide_awake }
  if session.showing is some(playback) {
    if playback.is_yawning(seat) { return :yawning }
    if playback.is_waiting(seat) { return :drowsy }
  }

  if is_scoring { :singing } else { :resting }
}
