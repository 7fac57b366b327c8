// The player's record against the understudy, with a line for each concert.
import fields
import ./game { Game }

pub type Line {
  pub readonly number: Int,
  pub readonly title: Text,
  pub readonly score: Int,
  pub readonly rival_score: Int?,
  pub readonly lead: Int?,
  pub readonly longest_chain: Int,
  pub readonly is_over: Bool,
  pub readonly state: Text,
}
  claim if @rival_score is some(rival) {
    @is_over and @lead == @score - rival
  } else {
    @lead is none
  }

pub Line is fields.Fields

// `rival_score` is none if the concert is unfinished, or the score has yet to be worked out.
pub fn line_for(concert: Game, title: Str, rival_score: Int?) -> Line {
  proved require concert.is_over() or rival_score is none
  claim result.number == concert.number and result.is_over == concert.is_over()
  claim result.score == concert.score() and result.rival_score == rival_score

  score = concert.score()
  Line {
    number: concert.number,
    title,
    score,
    rival_score,
    lead: rival_score.map(rival => score - rival),
    longest_chain: concert.chains.map(chain => chain.links.size).max() else 0,
    is_over: concert.is_over(),
    state: if concert.is_over() {
      "Finished"
    } else {
      "{concert.yawns_left().with_noun("yawn", "yawns")} left"
    },
  }
}

pub data Tally { ahead: Int, behind: Int, level: Int, unfinished: Int }

// It's none while any finished concert lacks its lead, so a part can't pass for the whole.
pub fn tally(lines: [Line]) -> Tally? {
  claim (result is none) == lines.any(line => line.is_over and line.rival_score is none)
  claim if result is some(counts) {
    counts.ahead == lines.count(line => line.rival_score is some(rival) and line.score > rival)
      and counts.behind
        == lines.count(line => line.rival_score is some(rival) and line.score < rival)
      and counts.level == lines.count(line => line.rival_score == line.score)
      and counts.unfinished == lines.count(line => not line.is_over)
  }

  // No concert is left out, or counted twice.
  claim if result is some(counts) {
    counts.ahead + counts.behind + counts.level + counts.unfinished == lines.size
  }

  if lines.any(line => line.is_waiting()) { return none }
  Tally {
    ahead: lines.count(line => line.lead is some(lead) and lead > 0),
    behind: lines.count(line => line.lead is some(lead) and lead < 0),
    level: lines.count(line => line.lead == 0),
    unfinished: lines.count(line => not line.is_over),
  }
}

pub fn Line.is_waiting(self) -> Bool { @is_over and @lead is none }
