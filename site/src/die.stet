// A die and a peppermint, each drawn round the point (0, 0).
import ./choir { Face }

// Each pip's column and row, from -1 to 1.
table pips(face: Face) -> List<(Int, Int)> {
  1 => [(0, 0)]
  2 => [(-1, 1), (1, -1)]
  3 => [(-1, 1), (0, 0), (1, -1)]
  4 => [(-1, -1), (1, -1), (-1, 1), (1, 1)]
  5 => [(-1, -1), (1, -1), (0, 0), (-1, 1), (1, 1)]
  6 => [(-1, -1), (1, -1), (-1, 0), (1, 0), (-1, 1), (1, 1)]
}

pub view Die(face: Face) {
  <g class="die face-{face}">
    <rect class="outline" x="-38" y="-38" width="76" height="77" rx="18"/>
    <rect class="edge" x="-34" y="-31" width="68" height="68" rx="14"/>
    <rect class="front" x="-34" y="-34" width="68" height="66" rx="14"/>
    for i, (column, row) in pips(face) key i {
      <circle class="pip" cx={column * 17} cy={row * 17 - 1} r={if face == 1 { 10 } else { 7 }}/>
    }
  </g>
}

pub view Peppermint() {
  <g class="peppermint">
    <path class="wrapper" d="M-8 0 l-13 -8 q3 8 0 16z M8 0 l13 -8 q-3 8 0 16z"/>
    <circle class="candy" r="13"/>
    for stripe in 0..5 {
      <path
        class="stripe"
        d="M0 0 q-1 -8 -5 -11 a12 12 0 0 1 8 -0.6 q2 6 -3 11.6"
        transform="rotate({stripe * 72})"
      />
    }
  </g>
}
