// The snails, and what they do to the lichen.
import shading { Vec2 }
import ./balance { is_booked }
import ./fates { only_living_hold }
import ./lattice { CellId, Lattice, beyond_edge, cell_at }
import ./lichen { Lichen }
import ./market { Market }
import ./snail { Snail }
import ./stroke { Stroke }

pub const most_snails = 8
const bite_radius: F32 = 1.05

// The slime dampens a grazed cell after this long, so the trail closes up behind the snail.
const rounds_to_heal = 420

data Bite { cell: CellId, round: Size }

// The oldest snail and the oldest bite come first.
pub type Grazers { pub readonly snails: List<Snail> = [], bites: Deque<Bite> = Deque() }

pub fn Grazers.new() -> Grazers { Grazers {} }

// If the rock is crowded, the oldest snail leaves to make room.
pub fn Grazers.add(edit self, at: Vec2, seed: Int) {
  if beyond_edge(at) >= 0 { return }
  if @snails.size == most_snails { _ = @snails.remove(0) }
  @snails.push(Snail(at, seed))
}

pub fn Grazers.remove_near(edit self, stroke: Stroke, reach: F32) {
  @snails.retain(snail => stroke.distance_to(snail.at) > reach)
}

pub fn Grazers.play_round(
  edit self,
  edit crust: Lichen,
  edit market: Market,
  honeycomb: Lattice,
  round: Size,
) {
  proved require only_living_hold(crust.patches, market.stocks)
  claim only_living_hold(crust.patches, market.stocks)
  claim market.borders == old market.borders and market.cracks == old market.cracks
  claim is_booked(old market, market)

  // A snail gives nothing to any cell, and takes nothing from one that it leaves alive.
  claim every cell: CellId {
    if crust.is_alive(cell) {
      (old crust).is_alive(cell) and market.stocks[cell] == (old market.stocks)[cell]
    }
  }

  // It kills only what's at its mouth.
  claim every cell: CellId {
    if (old crust).is_alive(cell) and not crust.is_alive(cell) {
      is_grazed(honeycomb.centers[cell], @snails)
    }
  }

  for edit snail in @snails { snail.crawl() }

  for snail in @snails {
    for cell in within_bite(snail.mouth(), honeycomb) {
      if not crust.is_alive(cell) { continue }
      crust.wither(edit market, cell)
      @bites.push_back(Bite { cell, round })
    }
  }

  while @bites.first() is some(bite) and round - bite.round >= rounds_to_heal {
    crust.dampen(bite.cell)
    _ = @bites.pop_front()
  }
}

// A snail's mouth is at this place.
pub spec fn is_grazed(at: Vec2, snails: [Snail]) -> Bool {
  any snail in snails { (at - snail.mouth()).length() < bite_radius }
}

fn within_bite(mouth: Vec2, honeycomb: Lattice) -> List<CellId> {
  claim every cell in result { (honeycomb.centers[cell] - mouth).length() < bite_radius }

  nearest = cell_at(mouth) else return []
  var cells = honeycomb.ways[nearest].map(way => way.neighbor)
  cells.push(nearest)
  cells.filter(cell => (honeycomb.centers[cell] - mouth).length() < bite_radius)
}
