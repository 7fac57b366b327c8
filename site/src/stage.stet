// The four risers, and the singers who stand on them.
import ./cast
import ./choir { Choir, Row, Seat, column_of, row_count, row_of, row_size }
import ./scoring { hand_in, harmony_of, is_singing }
import ./singer { Singer }

pub view Stage(choir: Choir) {
  <div class="stage">
    <div class="risers">
      for row in 0..row_count { <Riser choir={choir} row={Row(row)}/> }
    </div>
  </div>
}

view Riser(choir: Choir, row: Row) {
  live harmony = harmony_of(hand_in(choir.faces, row))

  <div class="riser row-{row}" role="group" aria-label={cast.section(row)}>
    for column in 0..row_size {
      <Place choir={choir} seat={Seat(row * row_size + column)}/>
    }
    <p class="plaque">
      <span class="section">{cast.section(row)}</span>
      " "
      <span class="harmony">"{@harmony.title} " <small>{@harmony.meaning}</small></span>
      " "
      <b class="points">{@harmony.points}</b>
    </p>
  </div>
}

view Place(choir: Choir, seat: Seat) {
  live sings = is_singing(hand_in(choir.faces, row_of(seat)), column_of(seat))

  <button
    id="seat-{seat}"
    class="place plain"
    aria-label="{cast.name(seat)}, showing {choir.faces[seat]}"
  >
    <Singer seat={seat} face={choir.faces[seat]} mood={if @sings { :singing } else { :resting }}/>
  </button>
}
