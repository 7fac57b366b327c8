// How one yawn travels through the choir.
import ./choir { Choir, Face, Faces, Seat, are_neighbors, neighbors, seat_count }

// One die's reroll. `source` is the place in the chain of the link that it caught the yawn from.
// The first link is its own source.
pub data Link { seat: Seat, rolled: Face, source: Size }

// All the rerolls of one yawn, in the order in which they happen.
pub type Chain { pub readonly before: Choir, pub readonly links: List<Link> }
  claim @links.size >= 1
  claim nobody_rerolls_twice(@links)
  claim every link in @links { not @before.has_mint[link.seat] }
  claim each_caught_it_from_a_neighbor(@before, @links)
  claim nobody_is_missed(@before, @links, @links.size)
  claim is_in_order(@links)

// Follows a yawn from the die at `first`. No die rerolls twice, so all the luck that a yawn needs
// is one number for each seat, which `rolls` has.
pub fn spread(choir: Choir, first: Seat, rolls: Faces) -> Chain {
  proved require not choir.has_mint[first]
  claim result.before == choir and result.links[0].seat == first
  claim every link in result.links { link.rolled == rolls[link.seat] }
  claim terminates
  claim never panics

  var links: List<Link> = [Link { seat: first, rolled: rolls[first], source: 0 }]
  var source = 0
  while source < links.size {
    invariant 0 <= source <= links.size and links.size >= 1 and links[0].seat == first
    invariant nobody_rerolls_twice(links) and each_caught_it_from_a_neighbor(choir, links)
    invariant nobody_is_missed(choir, links, source) and is_in_order(links)
    invariant every at in 1..links.size { links[at].source < source }
    invariant links[0].source == 0
    decreases seat_count - source

    // The yawn dies out because no seat comes up twice.
    proof pigeonhole_in_range(links, link => Int(link.seat), 0, seat_count)
    caught = catchers(choir, links, links[source])
    links += caught.map(seat => Link { seat, rolled: rolls[seat], source })
    source += 1
  }

  Chain { before: choir, links }
}

// The dice that catch the yawn from `yawner`, leaving out those that are already in the chain.
fn catchers(choir: Choir, links: [Link], yawner: Link) -> List<Seat> {
  claim every seat: Seat {
    result.has(seat) == (can_catch(choir, yawner, seat) and links.all(link => link.seat != seat))
  }

  claim every later in 0..result.size {
    every earlier in 0..later { result[earlier] < result[later] }
  }

  neighbors(yawner.seat).filter(seat => {
    is_drowsy = choir.faces[seat] == yawner.rolled and not choir.has_mint[seat]
    is_drowsy and links.all(link => link.seat != seat)
  })
}

// The choir once the first `count` dice of the chain have rerolled.
pub fn Chain.partway(self, count: Size) -> Choir {
  require count <= @links.size
  claim result.has_mint == @before.has_mint
  claim every link in @links[..count] { result.faces[link.seat] == link.rolled }
  claim every seat in 0..seat_count {
    result.faces[seat] == @before.faces[seat] or @links[..count].any(link => link.seat == seat)
  }

  var faces = @before.faces
  for link in @links[..count] { faces[link.seat] = link.rolled }
  Choir { ..@before, faces }
}

pub fn Chain.after(self) -> Choir {
  claim result.has_mint == @before.has_mint
  claim every link in @links { result.faces[link.seat] == link.rolled }
  claim every seat in 0..seat_count {
    result.faces[seat] == @before.faces[seat] or @links.any(link => link.seat == seat)
  }

  @partway(@links.size)
}

// Whether the yawn in `link` is catching for the die at `seat`.
spec fn can_catch(choir: Choir, link: Link, seat: Seat) -> Bool {
  are_neighbors(link.seat, seat) and choir.faces[seat] == link.rolled and not choir.has_mint[seat]
}

spec fn nobody_rerolls_twice(links: [Link]) -> Bool {
  every later in 0..links.size {
    every earlier in 0..later { links[earlier].seat != links[later].seat }
  }
}

spec fn each_caught_it_from_a_neighbor(choir: Choir, links: [Link]) -> Bool {
  every at in 1..links.size {
    links[at].source < at and can_catch(choir, links[links[at].source], links[at].seat)
  }
}

// Every die that can catch the yawn from one of the first `count` links does so, unless it had
// caught it sooner.
spec fn nobody_is_missed(choir: Choir, links: [Link], count: Int) -> Bool {
  every at in 0..count {
    every seat: Seat {
      if can_catch(choir, links[at], seat) {
        any link in links { link.seat == seat and link.source <= at }
      }
    }
  }
}

// Dice yawn in the order that they caught it, and those that caught it together in reading order.
spec fn is_in_order(links: [Link]) -> Bool {
  every at in 2..links.size {
    links[at - 1].source < links[at].source
      or (links[at - 1].source == links[at].source and links[at - 1].seat < links[at].seat)
  }
}
