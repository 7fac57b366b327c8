// The player's record against the understudy, with a listing for each concert.
import fields
import ./game { Game }

pub type Listing {
  pub readonly number: Int,
  pub readonly title: Text,
  pub readonly score: Int,
  pub readonly understudy_score: Int?,
  pub readonly lead: Int?,
  pub readonly longest_chain: Int,
  pub readonly is_over: Bool,
  pub readonly state: Text,
}
  claim if @understudy_score is some(understudy) {
    @is_over and @lead == @score - understudy
  } else {
    @lead is none
  }

pub Listing is fields.Fields

// `understudy_score` is none if the concert is unfinished, or the score has yet to be worked out.
pub fn listing_for(concert: Game, title: Str, understudy_score: Int?) -> Listing {
  proved require concert.is_over() or understudy_score is none
  claim result.number == concert.number and result.is_over == concert.is_over()
  claim result.score == concert.score() and result.understudy_score == understudy_score

  score = concert.score()
  Listing {
    number: concert.number,
    title,
    score,
    understudy_score,
    lead: understudy_score.map(understudy => score - understudy),
    longest_chain: concert.longest_yawn().map(at => concert.chains[at].links.size) else 0,
    is_over: concert.is_over(),
    state: if concert.is_over() {
      "Finished"
    } else {
      "{concert.yawns_left().with_noun("yawn", "yawns")} left"
    },
  }
}

pub data Tally { ahead: Int, behind: Int, level: Int, unfinished: Int }

// It's none while any finished concert lacks its lead, so a part can't pass for the whole.
pub fn tally(listings: [Listing]) -> Tally? {
  claim (result is none) == listings.any(it => it.is_over and it.understudy_score is none)
  claim if result is some(counts) {
    counts.ahead
        == listings.count(it => it.understudy_score is some(understudy) and it.score > understudy)
      and counts.behind
        == listings.count(it => it.understudy_score is some(understudy) and it.score < understudy)
      and counts.level == listings.count(it => it.understudy_score == it.score)
      and counts.unfinished == listings.count(it => not it.is_over)
  }

  // No concert is left out, or counted twice.
  claim if result is some(counts) {
    counts.ahead + counts.behind + counts.level + counts.unfinished == listings.size
  }

  if listings.any(it => it.is_waiting()) { return none }
  Tally {
    ahead: listings.count(it => it.lead is some(lead) and lead > 0),
    behind: listings.count(it => it.lead is some(lead) and lead < 0),
    level: listings.count(it => it.lead == 0),
    unfinished: listings.count(it => not it.is_over),
  }
}

pub fn Listing.is_waiting(self) -> Bool { @is_over and @lead is none }
