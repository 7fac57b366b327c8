// The concert's program, which fills in row by row at the final chord.
import icons { Icon }
import ./actions
import ./cast
import ./choir { Row, row_count }
import ./concerts
import ./scoring { hand_in, harmony_of }
import ./show
import ./words

pub view Program() {
  live faces = concerts.current.choir.faces
  live rows_scored = if show.scene is :scoring(row) { row + 1 } else { row_count }

  <ul class="program">
    for row in 0..row_count {
      harmony = harmony_of(hand_in(@faces, Row(row)))
      <li class="row-{row}" class.unsung={row >= @rows_scored}>
        <span class="section">"{cast.section(Row(row))} "</span>
        "{harmony.title} "
        <b>{harmony.points}</b>
      </li>
    }
    <li class="total" class.unsung={show.scene is :scoring(_)}>
      "Final chord "
      <b>{scoring.total(@faces)}</b>
    </li>
  </ul>
  if show.scene == :still {
    <Encore/>
  } else {
    <button class="skip" on.click={show.clear()}>"Skip"</button>
  }
}

view Encore() {
  if concerts.current.longest_yawn() is some(longest) {
    <div class="longest">
      <p>{words.longest_chain(longest, concerts.current.chains[longest])}</p>
      <button class="small" on.click={actions.replay()}>
        <Icon name={icons.play}/>"Replay"
      </button>
    </div>
  }
}
