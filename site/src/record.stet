// The player's record against the understudy, with a line for each concert.
import fields
import ./game { Game }

pub data Line {
  number: Int,
  title: Text,
  score: Int,
  rival_score: Int?,
  lead: Int?,
  longest_chain: Int,
  is_over: Bool,
  state: Text,
}
pub Line is fields.Fields

// `rival_score` is none if the concert is unfinished, or the score has yet to be worked out.
pub fn line_for(concert: Game, title: Str, rival_score: Int?) -> Line {
  score = concert.score()
  Line {
    number: concert.number,
    title,
    score,
    rival_score,
    lead: rival_score.map(rival => score - rival),
    longest_chain: concert.chains.map(chain => chain.links.size).max() else 0,
    is_over: concert.is_over(),
    state: if concert.is_over() {
      "Finished"
    } else {
      "{concert.yawns_left().with_noun("yawn", "yawns")} left"
    },
  }
}

pub data Tally { ahead: Int, behind: Int, level: Int, unfinished: Int }

// It's none while any finished concert lacks its lead, so a part can't pass for the whole.
pub fn tally(lines: [Line]) -> Tally? {
  if lines.any(line => line.is_waiting()) { return none }
  Tally {
    ahead: lines.count(line => line.lead is some(lead) and lead > 0),
    behind: lines.count(line => line.lead is some(lead) and lead < 0),
    level: lines.count(line => line.lead == 0),
    unfinished: lines.count(line => not line.is_over),
  }
}

pub fn Line.is_waiting(self) -> Bool { @is_over and @lead is none }
