// Notes on a finished concert, which tell its choices apart from its luck.
import ./chain { Chain }
import ./choices { Choice, Judgment, judge }
import ./choir { Choir, Seat, seat_count }
import ./forecast { Points }
import ./game { Game, yawn_count }
import ./scoring

// One choice. `choir` is what showed when it was made, and a final chord has no chain.
pub data Line { choir: Choir, new_mints: List<Seat>, chain: Chain?, judgment: Judgment }

pub data Notes { dealt: Int, score: Int, lines: List<Line> }

// It's none until the concert is over.
pub fn on(concert: Game) -> Notes? {
  if not concert.is_over() { return none }

  var lines = List<Line>()
  for chain in concert.chains { lines.push(line_after(lines, chain.before, chain)) }
  if concert.chains.size < yawn_count { lines.push(line_after(lines, concert.choir, none)) }
  Notes { dealt: Game(concert.number).score(), score: concert.score(), lines }
}

fn line_after(earlier: [Line], choir: Choir, take chain: Chain?) -> Line {
  eaten = earlier.last()?.choir.has_mint else [false; seat_count]
  seats = List.filled_by(seat_count, seat => Seat(seat))
  new_mints = seats.filter(seat => choir.has_mint[seat] and not eaten[seat])
  judgment = judge(choir, choice_behind(chain))
  Line { choir, new_mints, chain, judgment }
}

fn choice_behind(chain: Chain?) -> Choice {
  if chain is some(yawn) { :yawn(yawn.links[0].seat) } else { :final_chord }
}

pub fn Line.choice(self) -> Choice { choice_behind(@chain) }

pub fn Line.yawner(self) -> Seat? { @chain?.links[0].seat }

pub fn Line.change(self) -> Int? { scoring.change_from(try @chain) }

pub fn Line.luck(self) -> Points? { Points.units(10 * try @change()) - @judgment.forecast }

pub fn Notes.forecast(self) -> Points { @total(line => line.judgment.forecast) }

pub fn Notes.luck(self) -> Points { @total(line => line.luck() else 0.0) }

pub fn Notes.passed_up(self) -> Points { @total(line => line.judgment.passed_up()) }

fn Notes.total(self, figure: fn(Line) -> Points) -> Points {
  Points.units(@lines.sum(line => figure(line).units))
}
