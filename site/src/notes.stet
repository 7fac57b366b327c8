// Notes on a finished concert, which tell its choices apart from its luck.
import ./chain { Chain }
import ./choices { Choice, Judgment, judge }
import ./choir { Choir, Seat, seat_count }
import ./forecast { Points }
import ./game { Game, yawn_count }
import ./scoring

// One choice. `choir` is what showed when it was made, and a final chord has no chain, change or
// luck.
pub data Line {
  choir: Choir,
  new_mints: List<Seat>,
  judgment: Judgment,
  chain: Chain?,
  change: Int?,
  luck: Points?,
}

pub data Notes { dealt: Int, score: Int, lines: List<Line> }

// It's none until the concert is over.
pub fn on(concert: Game) -> Notes? {
  claim (result is not none) == concert.is_over()

  // Each yawn has a line, in order, and so does a final chord that came early.
  claim if result is some(notes) {
    notes.lines.size == min(concert.chains.size + 1, 6) and every at, line in notes.lines {
      if at < concert.chains.size {
        line.chain == concert.chains[at] and line.choir == concert.chains[at].before
      } else {
        line.chain is none and line.choir == concert.choir
      }
    }
  }

  // There's no hindsight, since all that's judged is what showed and the choice that was made.
  claim if result is some(notes) {
    every line in notes.lines { line.judgment == judge(line.choir, line.choice()) }
  }

  claim if result is some(notes) {
    every line in notes.lines { has_true_figures(line) }
  }

  // Every point of the final score is put down to the deal, a forecast or luck.
  claim if result is some(notes) {
    notes.dealt == Game(concert.number).score()
      and notes.score == concert.score()
      and notes.dealt * 10 + notes.forecast().units + notes.luck().units == notes.score * 10
  }

  if not concert.is_over() { return none }

  var lines = List<Line>()
  for done, chain in concert.chains {
    invariant lines.size == done
    invariant every at, line in lines {
      line.chain == concert.chains[at] and line.choir == concert.chains[at].before
    }

    invariant every line in lines { line.judgment == judge(line.choir, line.choice()) }
    invariant every line in lines { has_true_figures(line) }

    lines.push(line_after(lines, chain.before, chain))
  }

  proof yawns_add_up(concert, lines)
  if concert.chains.size < yawn_count { lines.push(line_after(lines, concert.choir, none)) }
  Notes { dealt: Game(concert.number).score(), score: concert.score(), lines }
}

// Each yawn starts from the dice that the last one left, so the changes add up to the whole.
proof fn yawns_add_up(concert: Game, lines: [Line]) {
  require lines.size <= concert.chains.size
  require every at, line in lines { line.chain == concert.chains[at] and has_true_figures(line) }
  claim lines.sum(forecast_tenths) + lines.sum(luck_tenths)
    == 10 * (score_after(concert, lines.size) - score_after(concert, 0))

  if lines.is_empty() { return }
  last = lines.size - 1
  yawns_add_up(concert, lines[..last])
  prove forecast_tenths(lines[last]) + luck_tenths(lines[last])
    == 10 * (score_after(concert, last + 1) - score_after(concert, last))
}

// A yawn's luck is its real change in score, less its forecast.
spec fn has_true_figures(line: Line) -> Bool {
  chain = line.chain else return line.change is none and line.luck is none
  change = scoring.total(chain.after().faces) - scoring.total(chain.before.faces)
  line.change == change
    and line.luck is some(luck)
    and luck.units == 10 * change - line.judgment.forecast.units
}

spec fn score_after(concert: Game, yawns: Int) -> Int {
  if yawns == 0 { return Game(concert.number).score() }
  scoring.total(concert.chains[yawns - 1].after().faces)
}

fn line_after(earlier: [Line], choir: Choir, take chain: Chain?) -> Line {
  claim result.choir == choir and result.chain == chain
  claim result.judgment == judge(choir, choice_behind(chain)) and has_true_figures(result)

  // A peppermint is new if the line before didn't have it.
  claim every seat: Seat {
    result.new_mints.has(seat)
      == (choir.has_mint[seat] and earlier.last()?.choir.has_mint[seat] != true)
  }

  eaten = earlier.last()?.choir.has_mint else [false; seat_count]
  seats = List.filled_by(seat_count, seat => Seat(seat))
  new_mints = seats.filter(seat => choir.has_mint[seat] and not eaten[seat])
  judgment = judge(choir, choice_behind(chain))
  change = chain.map(yawn => scoring.change_from(yawn))
  luck = change.map(points => Points.units(10 * points) - judgment.forecast)
  Line { choir, new_mints, judgment, chain, change, luck }
}

fn choice_behind(chain: Chain?) -> Choice {
  if chain is some(yawn) { :yawn(yawn.links[0].seat) } else { :final_chord }
}

pub fn Line.choice(self) -> Choice { choice_behind(@chain) }

pub fn Line.yawner(self) -> Seat? { @chain?.links[0].seat }

pub fn Notes.forecast(self) -> Points { Points.units(@lines.sum(forecast_tenths)) }

pub fn Notes.luck(self) -> Points { Points.units(@lines.sum(luck_tenths)) }

pub fn Notes.passed_up(self) -> Points {
  Points.units(@lines.sum(line => line.judgment.passed_up().units))
}

fn forecast_tenths(line: Line) -> Int { line.judgment.forecast.units }

fn luck_tenths(line: Line) -> Int { line.luck?.units else 0 }
