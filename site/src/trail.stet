// Arrows that show where a yawn went. They're drawn over the risers, in the same proportions.
import ./choir { Seat, column_of, row_of }
import ./playback { Hop }

const seat_width = 120
const riser_height = 160

// How far down its riser the middle of a die is.
const die_middle = 92

pub view Trail(hops: List<Hop>) {
  <svg class="trail" viewBox="0 0 {5 * seat_width} {4 * riser_height}" aria-hidden="true">
    for hop in hops key hop.to {
      <g class="hop" transform={placing(hop)}>
        <path d={if row_of(hop.from) == row_of(hop.to) { short_arrow } else { long_arrow }}/>
      </g>
    }
  </svg>
}

// Both arrows point right, from the middle of a die. The long one is turned to go up or down, and
// bows out to pass a singer's head.
const short_arrow = "M38 -4 h28 v-8 l17 12 l-17 12 v-8 h-28z"
const long_arrow = "M34 -33 q42 -26 79 -11 l4 -7 l10 20 l-22 1 l4 -7 q-33 -13 -71 11z"

fn placing(hop: Hop) -> Text {
  x = column_of(hop.from) * seat_width + seat_width / 2
  y = row_of(hop.from) * riser_height + die_middle
  "translate({x} {y}) {turning(hop.to - hop.from)}"
}

table turning(step: Int) -> Str {
  1    => "rotate(0)"
  -1   => "rotate(180)"
  5    => "rotate(90) scale(1 -1)"
  else => "rotate(-90)"
}
