import ./cast
import ./game { ChoirNumber, Move, rebuild }
import ./helpers { six_yawners, yawns }
import ./understudy

fn notes_on(number: ChoirNumber, moves: [Move]) -> Notes {
  on(rebuild(number, moves)) else panic("the concert isn't over")
}

fn understudys(number: ChoirNumber) -> Notes {
  concert = understudy.concert_beside(rebuild(number, [:finish])) else panic("it has no concert")
  on(concert) else panic("its concert isn't over")
}

// The forecast, the change, the luck, the best choice with its forecast, and the points passed up.
fn figures(line: Line) -> Text {
  judgment = line.judgment
  best = if judgment.best is :yawn(seat) { cast.name(seat) } else { "chord" }
  outcome = if line.change is some(change) and line.luck is some(luck) {
    "{change} {luck}"
  } else {
    "none"
  }

  "{judgment.forecast} {outcome} {best} {judgment.best_forecast} {judgment.passed_up()}"
}

fn totals(notes: Notes) -> Text {
  "{notes.dealt} {notes.forecast()} {notes.luck()} {notes.score} {notes.passed_up()}"
}

test "each of six yawns has a line, and the final chord after them has none" {
  notes = notes_on(1, yawns(six_yawners))
  expect notes.lines.map(figures) == [
    "2.4 2 -0.4 Asha 5.7 3.3",
    "3.0 -3 -6.0 Selma 3.3 0.3",
    "0.9 0 -0.9 Selma 7.6 6.7",
    "0.4 0 -0.4 Amara 6.9 6.5",
    "-6.0 -8 -2.0 Amara 6.7 12.7",
    "1.7 3 1.3 Amara 7.0 5.3",
  ]
  expect totals(notes) == "29 2.4 -8.4 23 34.8"
}

test "the understudy is judged in the same way" {
  notes = understudys(1)
  expect notes.lines.map(line => line.new_mints) == [[], [], [], [], [], [16]]
  expect figures(notes.lines[0]) == "5.5 19 13.5 Asha 5.7 0.2"
  expect figures(notes.lines[5]) == "4.4 0 -4.4 Bruno 4.4 0.0"
  expect totals(notes) == "29 27.9 2.1 59 0.2"
}

test "the best choices can have the worst luck" {
  notes = notes_on(87, yawns([18, 16, 16, 16, 16, 17]))
  expect notes.lines.all(line => line.judgment.best == line.choice())
  expect totals(notes) == "29 29.5 -27.5 31 0.0"
  expect totals(understudys(87)) == "29 29.4 20.6 79 0.7"
}

test "an early final chord has a line, and each line has the peppermints that were new and kept" {
  notes =
    notes_on(26, [:give_mint(6), :give_mint(12), :take_mint(12), :yawn(7), :give_mint(9), :finish])
  expect notes.lines.map(line => line.new_mints) == [[6], [9]]
  expect notes.lines.map(figures) == ["4.9 -6 -10.9 Agnes 7.2 2.3", "0.0 none Alba 6.1 6.1"]
  expect notes.forecast() == 4.9 and notes.luck() == -10.9 and notes.passed_up() == 8.4
}

test "the understudy's early final chord has a line too" {
  notes = understudys(28)
  expect notes.lines.map(line => line.choice() == :final_chord)
    == [false, false, false, false, true]
  expect notes.luck() == 14.0 and notes.passed_up() == 0.0
}

test "there are no notes until the concert is over" {
  expect on(rebuild(1, yawns(six_yawners[..each(0..=5)]))) is none
}

test "any concert's notes add up, and nothing later changes a line" (
  number: ChoirNumber,
  moves: List<Move>,
  others: List<Move>,
) {
  set_time_limit(120s)
  played = rebuild(number, moves).chains.size
  notes = notes_on(number, moves + [:finish])
  expect notes.dealt * 10 + notes.forecast().units + notes.luck().units == notes.score * 10
  expect notes.lines.size == min(played + 1, 6)
  expect notes_on(number, moves + others + [:finish]).lines[..played] == notes.lines[..played]
}
