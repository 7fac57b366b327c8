// A yawn as it's shown, one reroll at a time.
import ./cast
import ./chain { Chain }
import ./choir { Choir, Seat }

// The first `landed` dice of the chain show their new numbers. While `is_rolling`, the next one is
// in the middle of its yawn.
pub data Playback { chain: Chain, landed: Size, is_rolling: Bool }

// The way that the yawn went from one die to the next.
pub data Hop { from: Seat, to: Seat }

pub fn Playback.choir(self) -> Choir {
  // It has the peppermints of that moment, so none is on a die that rerolls.
  claim result.has_mint == @chain.before.has_mint
  claim every link in @chain.links { not result.has_mint[link.seat] }

  // A die keeps its old number until it has landed.
  claim every at, link in @chain.links {
    result.faces[link.seat]
      == if at < @landed { link.rolled } else { @chain.before.faces[link.seat] }
  }

  claim every seat: Seat {
    result.faces[seat] == @chain.before.faces[seat] or @chain.links.any(link => link.seat == seat)
  }

  @chain.partway(@landed)
}

pub fn Playback.is_yawning(self, seat: Seat) -> Bool {
  @is_rolling and @chain.links[@landed].seat == seat
}

// Whether a die has caught the yawn, and is waiting for its turn.
pub fn Playback.is_waiting(self, seat: Seat) -> Bool {
  @chain.links[@landed..].any(link => link.seat == seat and link.source < @landed)
}

// Where a die comes in the chain, counting from 1, once it has landed.
pub fn Playback.turn_of(self, seat: Seat) -> Int? {
  1 + try @chain.links[..@landed].find_where(link => link.seat == seat)
}

pub fn Playback.hops(self) -> List<Hop> {
  caught = @chain.links[1..].filter(link => link.source < @landed)
  caught.map(link => Hop { from: @chain.links[link.source].seat, to: link.seat })
}

pub fn Playback.narration(self) -> Text {
  if @is_rolling { return "{cast.name(@chain.links[@landed].seat)} yawns…" }
  if @landed == 0 { return "Here’s the longest chain again." }

  latest = @chain.links[@landed - 1]
  rolled = "{cast.name(latest.seat)} rolls a {latest.rolled}."
  catchers = @hops().filter(hop => hop.from == latest.seat).map(hop => hop.to)
  match catchers.size {
    0 => "{rolled} Nobody catches it."
    1 => "{rolled} {cast.names_of(catchers)} catches it!"
    else => "{rolled} {cast.names_of(catchers)} catch it!"
  }
}
