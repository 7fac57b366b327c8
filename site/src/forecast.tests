import ./helpers { choir_of, written_by_hand }
import ./words

test "in each set of six trials, every die rolls every number" {
  expect trials.size == 600 and trials == roll_trials()
  for set in trials.chunks(6) {
    for seat in 0..seat_count {
      expect set.map(rolls => Int(rolls[seat])).sorted() == [1, 2, 3, 4, 5, 6]
    }
  }
}

test "a die with one way to catch the yawn has one chance in six" {
  forecast = estimate(choir_of("12345 11111 11111 11111", mints: [2, 5, 6]), 0)
  expect [0, 1, 2, 3, 5].map(seat => forecast.risk(Seat(seat))) == [100, 17, 0, 0, 0]
}

test "a die that's two steps along a corridor has about one chance in 36" {
  forecast = estimate(choir_of("12345 11111 11111 11111", mints: [5, 6, 7]), 0)
  expect 2 <= forecast.risk(2) <= 4
}

test "a walled-in die's forecast is exact" {
  // The row is 1 3 4 5 6, a melody worth 14, and only a 2 changes that, to a full scale worth 25.
  forecast = estimate(choir_of("13456 11111 11111 11111", mints: [1, 5]), 0)
  expect forecast.changes == [0, 1100, 0, 0, 0, 0]
  expect forecast.average_change_on(2) == 11.0
  expect forecast.average_change().to_fixed(2) == "1.83"
}

test "a peppermint saves the match that a lucky roll would break" {
  dice = "24444 12356 12356 12356"
  bare = estimate(choir_of(dice, mints: [5]), 0)
  guarded = estimate(choir_of(dice, mints: [1, 5]), 0)
  expect bare.average_change_on(4) < 5.0 and guarded.average_change_on(4) == 20.0
}

test "the shading is close to what many fresh rolls give" (choir: Choir, first: Seat) {
  if choir.has_mint[first] { return }
  var rng = random.new(7), rerolls = [0; seat_count], rolls: Faces = [1; seat_count]
  for _ in 0..2000 {
    for edit face in rolls { face = Face(1 + rng.below(6)) }
    for link in spread(choir, first, rolls).links { rerolls[link.seat] += 1 }
  }

  forecast = estimate(choir, first)
  for seat, count in rerolls { expect (forecast.risk(Seat(seat)) - count / 20).abs() <= 5 }
}

// A choir scores from 8 to 200, so no trial changes the score by more than 192.
test "every possible average is rounded to the tenth that the page writes" {
  set_time_limit(120s)
  for sum in -192 * trial_count..=192 * trial_count {
    changes = [sum, 0, 0, 0, 0, 0]
    forecast = Forecast { first: 0, trials: trial_count, rerolls: [0; seat_count], changes }
    expect words.signed_points(forecast.as_shown()) == written_by_hand(forecast.average_change())
    if sum.abs() <= 192 * trial_count / 6 {
      expect words.signed_points(forecast.as_shown_on(1)) == written_by_hand(F64(sum) / 100.0)
    }
  }
}
