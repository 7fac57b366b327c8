// Plays whole concerts on the page, beside a Game. The proofs stop at the rules, so this checks
// that the page hands them the right moves, and draws what they answer.
import random
import test_tabs { BrowserTab, css, wait }
import ./chain { Chain }
import ./choir { Choir }
import ./game { ChoirNumber, Game }
import ./page_helpers {
  choir_shown, end_early, expect_honest_forecast, open_choir, score, seat, start_yawn,
}

with test_tabs

// A turn may give or take back a peppermint, and then tries a yawn.
data Turn { mint: Seat?, yawner: Seat, reloads: Bool }

// Each different choir that's on the stage, for as long as `selector` matches something. No frame
// is shorter than half a second.
fn watch(tab: BrowserTab, selector: Str) -> List<Choir> {
  var seen = List<Choir>()
  while tab.count(css(selector)) > 0 {
    shown = choir_shown(tab)
    if seen.last() != shown { seen.push(shown) }
    wait(500ms)
  }

  seen
}

// What a chain should look like: one die changes at a time, and no peppermint comes or goes.
fn frames(chain: Chain) -> List<Choir> {
  var shown = chain.before, all: List<Choir> = [chain.before]
  for link in chain.links {
    if shown.faces[link.seat] == link.rolled { continue }
    shown.faces[link.seat] = link.rolled
    all.push(shown)
  }

  all
}

fn play_beside_a_game(number: ChoirNumber, turns: [Turn]) {
  tab = open_choir(number)
  var expected = Game(number)
  for turn in turns {
    if expected.is_over() { break }
    if turn.reloads { tab.reload() }
    if turn.mint is some(to) {
      tab.right_click(seat(to))
      _ = expected.play(:take_mint(to)) or expected.play(:give_mint(to))
    }

    expect choir_shown(tab) == expected.choir and score(tab) == "{expected.score()}"
    expect_honest_forecast(tab, expected.choir, turn.yawner)
    start_yawn(tab, turn.yawner)
    if expected.play(:yawn(turn.yawner)) {
      expect watch(tab, ".stage:not(.open) .yawning, .stage:not(.open) .turn")
        == frames(expected.chains[expected.chains.size - 1])
    }
  }

  if not expected.is_over() { end_early(tab) }
  while tab.count(css(".skip")) > 0 and tab.count(css(".banner")) == 0 { wait(500ms) }
  longest = expected.chains.sorted_by(chain => -Int(chain.links.size)).first()
  expect watch(tab, ".banner") == (longest.map(frames) else [])
  expect choir_shown(tab) == expected.choir and score(tab) == "{expected.score()}"
}

// A concert takes seconds, so there are just two of each length, from no turns to seven.
test "the page shows a random concert as it was played" {
  set_time_limit(120s)
  seed = each(0..16)
  var rng = random.new(seed), turns = List<Turn>()
  for _ in 0..seed / 2 {
    mint: Seat? = if rng.chance(0.7) { Seat(rng.below(20)) } else { none }
    turns.push(Turn { mint, yawner: Seat(rng.below(20)), reloads: rng.chance(0.2) })
  }

  play_beside_a_game(ChoirNumber(rng.between(1, 99_999_999)), turns)
}

test "the page shows a concert in which moves are refused and taken back" {
  set_time_limit(120s)

  // Sasha is protected, and then isn't. Tariq's peppermint is eaten, and there's none for Bram.
  asked: List<(Seat, Seat)> = [(0, 0), (0, 0), (11, 15), (11, 11), (1, 7), (2, 7), (19, 19)]
  play_beside_a_game(1, asked.map(((mint, yawner)) => Turn { mint, yawner, reloads: false }))
}
