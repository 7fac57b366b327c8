// The concerts that have been played in this browser, and how they're read from a saved text. A
// concert is kept as its choir's number and its moves, and rebuilt by playing them again, so no
// text can produce a game that breaks the rules.
import json { Json }
import ./game { ChoirNumber, Game, Move, after_move, after_moves, rebuild }

const most_entries = 200

type Entry { number: ChoirNumber, moves: List<Move> }
pub Entry is Json

// The concert that was played most recently comes first. The entries are private, since whoever can
// make up a list of moves can see the rolls that it leads to.
pub type Diary {
  entries: List<Entry> = [],
  // The whole saved text, if a concert in it couldn't be read, until damage.stet has backed it up.
  pub damaged_text: Text? = none,
}

pub Diary is Json

pub fn Diary.new() -> Diary { Diary {} }

// A diary whose concerts have yet to be read, so that damage to one can't spoil another.
data Pages { entries: List<json.RawJson> }
Pages is Json

// Leaves out the whole of any concert that can't be read. It's none if the text isn't a diary.
pub fn from_text(text: Str) -> Diary? {
  pages = try json.try_decode<Pages>(text)
  json.try_decode<Diary>(text) else Diary {
    entries: pages.entries.filter_map(page => json.try_decode<Entry>(page.text())),
    damaged_text: text,
  }
}

pub fn Diary.numbers(self) -> List<ChoirNumber> { @entries.map(entry => entry.number) }

pub fn Diary.concert(self, number: ChoirNumber) -> Game {
  claim result == after_moves(Game(number), @moves_of(number))

  rebuild(number, @moves_of(number))
}

fn Diary.moves_of(self, number: ChoirNumber) -> List<Move> {
  claim if @entries.all(entry => entry.number != number) { result.is_empty() }
  claim every at, entry in @entries {
    if entry.number == number and @entries[..at].all(earlier => earlier.number != number) {
      result == entry.moves
    }
  }

  @entries.first_where(entry => entry.number == number)?.moves else []
}

// Records a move, or returns false if it isn't allowed.
pub fn Diary.play(edit self, number: ChoirNumber, move: Move) -> Bool {
  spec before = old self
  claim result == before.concert(number).allows(move)
  claim if not result { identical(self, before) }

  // The concert goes on just as `Game.play` says, so all that's proved of that holds here too.
  claim @concert(number) == after_move(before.concert(number), move)

  // No other concert changes, except that a full diary forgets those played longest ago.
  spec others = before.entries.filter(entry => entry.number != number)
  claim if result {
    @entries[0].number == number and @entries[1..] == others[..min(others.size, 199)]
  }

  if not @concert(number).allows(move) { return false }
  moves = @moves_of(number) + [move]
  @entries.retain(entry => entry.number != number)
  @entries.insert(0, Entry { number, moves })
  @entries.truncate(most_entries)
  true
}
