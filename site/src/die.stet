// A die and a peppermint, each drawn round the point (0, 0).
import ./choir { Face }

// Each pip's column and row, from -1 to 1.
table pips(face: Face) -> List<(Int, Int)> {
  1 => [(0, 0)]
  2 => [(-1, 1), (1, -1)]
  3 => [(-1, 1), (0, 0), (1, -1)]
  4 => [(-1, -1), (1, -1), (-1, 1), (1, 1)]
  5 => [(-1, -1), (1, -1), (0, 0), (-1, 1), (1, 1)]
  6 => [(-1, -1), (1, -1), (-1, 0), (1, 0), (-1, 1), (1, 1)]
}

pub view Die(face: Face) {
  <g class="die face-{face}">
    <rect class="edge" x="-34" y="-31" width="68" height="68" rx="14"/>
    <rect class="front" x="-34" y="-34" width="68" height="66" rx="14"/>
    for i, (column, row) in pips(face) key i {
      <circle class="pip" cx={column * 17} cy={row * 17 - 1} r={if face == 1 { 10 } else { 7 }}/>
    }
  </g>
}
