import ./game { Game }
import ./helpers { choir_of, written_by_hand }

test "a choice is judged against the highest forecast" {
  judgment = judge(Game(1).choir, :yawn(7))
  expect judgment == Judgment { forecast: 2.4, best: :yawn(8), best_forecast: 5.7 }
  expect judgment.passed_up() == 3.3
}

// Asha's average is 7.195 and Bram's is 7.187, and both show as 7.2.
test "a tie in the tenths goes to the choice that was made, or else to the first singer" {
  dealt = Game(8).choir
  expect judge(dealt, :yawn(19)) == Judgment { forecast: 7.2, best: :yawn(19), best_forecast: 7.2 }
  expect judge(dealt, :final_chord)
    == Judgment { forecast: 0.0, best: :yawn(8), best_forecast: 7.2 }
}

test "the final chord is best when every yawn would do harm" {
  dealt = Game(28).choir
  expect judge(dealt, :yawn(15))
    == Judgment { forecast: -1.2, best: :final_chord, best_forecast: 0.0 }
  expect judge(dealt, :final_chord).passed_up() == 0.0
}

// The best singer in choir 84 has an average of −0.048, which shows as ±0.
test "the final chord comes last in a tie, unless it was chosen" {
  dealt = Game(84).choir
  judgment = judge(dealt, :yawn(0))
  expect judgment.forecast < 0.0 and judgment.best is :yawn(_) and judgment.best_forecast == 0.0
  expect judge(dealt, :final_chord).best == :final_chord
}

test "a protected singer isn't a choice, and the others' forecasts count the peppermints" {
  dice = "24444 11111 33333 55555"
  expect judge(choir_of(dice, mints: [1, 5]), :final_chord)
    == Judgment { forecast: 0.0, best: :yawn(0), best_forecast: 3.3 }
  expect judge(choir_of(dice, mints: [0]), :final_chord).best == :final_chord
}

// Reads a forecast as a player would, from the figure on the podium.
fn tenths_on_podium(choir: Choir, choice: Choice) -> Int {
  :yawn(seat) = choice else return 0
  figure = written_by_hand(estimate(choir, seat).average_change())
  figure.replace("±", "").replace("−", "-").replace(".", "").to_int() else panic("no figure")
}

test "any choice is judged as a player would, from the podium" (choir: Choir, made: Choice) {
  set_time_limit(120s)
  singers = List.filled_by(20, seat => Seat(seat)).filter(seat => not choir.has_mint[seat])
  open = singers.map(seat => Choice.yawn(seat)) + [Choice.final_chord]
  if not open.has(made) { return }

  ranked = open.sorted_by(choice => (-tenths_on_podium(choir, choice), choice != made))
  judgment = judge(choir, made)
  expect judgment.best == ranked[0]
  expect judgment.forecast.units == tenths_on_podium(choir, made)
  expect judgment.best_forecast.units == tenths_on_podium(choir, ranked[0])
}
