// Sentences and figures that the page shows.
import ./cast
import ./chain { Chain }
import ./choices { Choice }
import ./choir { Choir, Row }
import ./forecast { Points }
import ./notes { Line, Notes }
import ./scoring

// These write a change with its sign, as in "+3", "−2.5" or "±0".
pub fn signed(change: Int) -> Text { with_sign_of(change, "{change.abs()}") }

pub fn signed_points(change: Points) -> Text { with_sign_of(change.units, "{change.abs()}") }

fn with_sign_of(change: Int, size: Str) -> Text {
  if change == 0 { return "±0" }
  if change > 0 { "+{size}" } else { "−{size}" }
}

pub fn summary(chain: Chain, conductor: Str = "You") -> Text {
  first = chain.links[0]
  others = chain.links[1..].map(link => link.seat)
  spread = if others.is_empty() {
    "nobody caught it"
  } else {
    "it spread to {cast.names_of(others)}"
  }

  change = scoring.change_from(chain)
  "{cast.name(first.seat)} rolled a {first.rolled}, and {spread}. {outcome(conductor, change)}"
}

fn outcome(conductor: Str, change: Int) -> Text {
  if change == 0 { return "The score held." }
  "{conductor} {if change > 0 { "gained" } else { "lost" }} {change.abs().with_noun("point", "points")}."
}

pub fn longest_chain(yawn: Int, chain: Chain) -> Text {
  if chain.links.size == 1 { return "No yawn was caught all night." }
  "The longest chain was {cast.name(chain.links[0].seat)}’s, on yawn {yawn + 1}, with {chain.links.size} dice."
}

pub fn row_verdict(choir: Choir, row: Row) -> Text {
  harmony = scoring.harmony_of(scoring.hand_in(choir.faces, row))
  "The {cast.section(row).lower_ascii()} sing {harmony.meaning}, for {harmony.points}."
}

// `lead` is the player's score less the understudy's.
pub fn verdict(lead: Int) -> Text {
  if lead >= 20 {
    return "A standing ovation! You beat the understudy by {lead}."
  }

  if lead > 0 { return "Bravo! You beat the understudy by {lead}." }
  if lead == 0 { return "Perfectly in tune: you tied with the understudy." }
  if lead > -20 { return "Polite applause. The understudy won by {-lead}." }
  "The audience has nodded off. The understudy won by {-lead}."
}

pub fn comparison(own: Notes, understudy: Notes) -> Text {
  saved = understudy.passed_up() - own.passed_up()
  choices = if saved == 0.0 {
    "You were level on points passed up."
  } else {
    "{leader(saved)} passed up {saved.abs()} fewer points."
  }

  luck = own.luck() - understudy.luck()
  if luck == 0.0 { return "{choices} You were level on luck." }
  "{choices} {leader(luck)} {if luck > 0.0 { "were" } else { "was" }} luckier by {luck.abs()}."
}

fn leader(lead: Points) -> Str {
  if lead > 0.0 { "You" } else { "The understudy" }
}

pub fn choice(made: Choice) -> Str {
  if made is :yawn(seat) { cast.name(seat) } else { "Final chord" }
}

pub fn rated(made: Choice, forecast: Points) -> Text { "{choice(made)} {signed_points(forecast)}" }

// Who caught a line's yawn, and who had just been given a peppermint.
pub fn details(line: Line) -> Text {
  var parts = List<Text>()
  if line.chain is some(chain) and chain.links.size > 1 {
    parts.push("{cast.names_of(chain.links[1..].map(link => link.seat))} caught it.")
  }

  if not line.new_mints.is_empty() {
    noun = if line.new_mints.size == 1 { "Peppermint" } else { "Peppermints" }
    parts.push("{noun} for {cast.names_of(line.new_mints)}.")
  }

  parts.join(" ")
}

expect verdict(1) == "Bravo! You beat the understudy by 1."
expect verdict(0).contains("tied") and verdict(-1).ends_with("The understudy won by 1.")
expect [signed(3), signed(-3), signed(0)] == ["+3", "−3", "±0"]
expect [signed_points(3.0), signed_points(-2.5), signed_points(0.0)] == ["+3.0", "−2.5", "±0"]
