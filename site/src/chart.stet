// What each harmony is worth, with the rows that have it marked.
import ./cast
import ./choir { Choir, Face, Row, row_count }
import ./die { Die }
import ./scoring { Harmony, hand_in, harmony_of }

table example(harmony: Harmony) -> List<Face> {
  :unison     => [6, 6, 6, 6, 6]
  :quartet    => [4, 4, 4, 4]
  :full_scale => [1, 2, 3, 4, 5]
  :full_house => [3, 3, 3, 1, 1]
  :melody     => [3, 4, 5, 6]
  :trio       => [5, 5, 5]
  :two_duets  => [2, 2, 4, 4]
  :phrase     => [1, 2, 3]
  :duet       => [3, 3]
}

pub view Chart(choir: Choir) {
  <section class="chart">
    <h2>"Each row scores its best harmony, in any order"</h2>
    <ul>
      for harmony in Harmony.all {
        rows = rows_with(choir, harmony)
        <li class.held={not rows.is_empty()}>
          <svg viewBox="-38 -38 380 78" aria-hidden="true">
            for i, face in example(harmony) key i {
              <g transform="translate({i * 76} 0)"><Die face={face}/></g>
            }
          </svg>
          <span class="title">"{harmony.title} " <small>"{harmony.meaning} "</small></span>
          for row in rows {
            <span class="holder row-{row}" title={cast.section(row)}>
              "{cast.section(row).first_bytes(1)} "
            </span>
          }
          <b>{harmony.points}</b>
        </li>
      }
    </ul>
  </section>
}

fn rows_with(choir: Choir, harmony: Harmony) -> List<Row> {
  rows = List.filled_by(row_count, row => Row(row))
  rows.filter(row => harmony_of(hand_in(choir.faces, row)) == harmony)
}
