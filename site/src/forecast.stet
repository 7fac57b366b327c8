// Estimates what a yawn might do, by trying it many times. This file is given only the choir as it
// shows, and has rolls of its own, so it can neither reveal the real rolls nor use them up.
import random
import ./chain { Chain, spread }
import ./choir { Choir, Face, Faces, Seat, seat_count }
import ./scoring

pub const trial_count = 600

// Choir numbers are positive, so no concert has this seed.
const trial_seed = -1

// The trials are always the same, so the shading doesn't flicker.
const trials: List<Faces> = roll_trials()

// In each set of six trials, every die rolls every number once. That takes the noise out of the
// first roll, which matters most.
fn roll_trials() -> List<Faces> {
  var rng = random.new(trial_seed)
  var rolled = List<Faces>.filled(trial_count, [1; seat_count])
  for start in 0..trial_count by 6 {
    for seat in 0..seat_count {
      var faces: List<Face> = [1, 2, 3, 4, 5, 6]
      rng.shuffle(edit faces)
      for offset, face in faces { rolled[start + offset][seat] = face }
    }
  }

  rolled
}

// Points to a tenth, which add up exactly.
pub type Points = Decimal(1)

pub data Forecast {
  first: Seat,
  trials: Int,
  // For each seat, in how many trials it rerolled.
  rerolls: [Int; seat_count],
  // For each number that the first die may roll, the change in score, added up over its trials.
  changes: [Int; 6],
}

// Tries a yawn from `first`. Fewer sets of six trials give a quicker and rougher answer.
pub fn estimate(choir: Choir, first: Seat, sets: Int = trial_count / 6) -> Forecast {
  proved require not choir.has_mint[first]
  require 1 <= sets <= trial_count / 6
  claim every seat: Seat {
    if choir.has_mint[seat] { result.rerolls[seat] == 0 }
  }

  // Each trial follows the rules of a real yawn, and counts once for each die that it rerolls.
  claim result.first == first and result.trials == sets * 6
  claim every seat: Seat {
    result.rerolls[seat] == times_rerolled(choir, first, trials[..sets * 6], seat)
  }

  // A trial's change in score counts its whole chain, and goes under the first die's roll.
  claim every at in 0..6 {
    result.changes[at] == total_change(choir, first, trials[..sets * 6], at + 1)
  }

  score = scoring.total(choir.faces)
  var rerolls = [0; seat_count], changes = [0; 6]
  for done, rolls in trials[..sets * 6] {
    invariant every seat: Seat {
      rerolls[seat] == times_rerolled(choir, first, trials[..done], seat)
    }

    invariant every at in 0..6 {
      changes[at] == total_change(choir, first, trials[..done], at + 1)
    }

    chain = spread(choir, first, rolls)
    spec earlier = rerolls
    for at, link in chain.links {
      invariant every seat: Seat {
        rerolls[seat]
          == earlier[seat] + if chain.links[..at].any(it => it.seat == seat) { 1 } else { 0 }
      }

      rerolls[link.seat] += 1
    }

    changes[rolls[first] - 1] += scoring.total(chain.after().faces) - score
  }

  Forecast { first, trials: sets * 6, rerolls, changes }
}

spec fn times_rerolled(choir: Choir, first: Seat, tried: [Faces], seat: Seat) -> Int {
  tried.count(rolls => {
    outcome(choir, first, rolls) is some(chain) and chain.links.any(link => link.seat == seat)
  })
}

spec fn total_change(choir: Choir, first: Seat, tried: [Faces], rolled: Int) -> Int {
  tried.sum(rolls => {
    if rolls[first] == rolled and outcome(choir, first, rolls) is some(chain) {
      scoring.total(chain.after().faces) - scoring.total(choir.faces)
    } else {
      0
    }
  })
}

// Only the claims call this. They can count its results without proving that a chain fits in
// memory.
fn outcome(choir: Choir, first: Seat, rolls: Faces) -> Chain? {
  if choir.has_mint[first] { none } else { spread(choir, first, rolls) }
}

// The chance that a die rerolls, as a percentage. It's 0 only if that happened in no trial.
pub fn Forecast.risk(self, seat: Seat) -> Int {
  claim (result == 0) == (@rerolls[seat] == 0)
  claim if 0 <= @rerolls[seat] <= @trials and @trials > 0 {
    result <= 100 and (result * @trials - @rerolls[seat] * 100).abs() < @trials
  }

  if @rerolls[seat] == 0 { return 0 }
  max(1, (@rerolls[seat] * 100 + @trials / 2) / @trials)
}

pub fn Forecast.average_change(self) -> F64 { F64(@changes.sum()) / F64(@trials) }

fn Forecast.average_change_on(self, rolled: Face) -> F64 {
  F64(@changes[rolled - 1] * 6) / F64(@trials)
}

// These are the two averages as the page writes them.
pub fn Forecast.as_shown(self) -> Points { to_tenth(@average_change()) }

pub fn Forecast.as_shown_on(self, rolled: Face) -> Points { to_tenth(@average_change_on(rolled)) }

// An average that's halfway between two tenths goes to whichever its float is nearer. Rounding in
// any other way would change the notes on concerts that have already been played.
fn to_tenth(average: F64) -> Points {
  Points.read(average.to_fixed(1)) else panic("an average is a small number")
}
