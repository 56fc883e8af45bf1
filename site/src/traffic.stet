// How much trade has lately crossed each border. The rivers are drawn from this.
import shading { Vec2 }
import ./barter { Good }
import ./lattice { CellId, Way }
import ./rock { Rock }

// Each round makes up this much of the running average.
const weight_of_round: F32 = 0.04

// A flow is positive if sugar goes from the border's first cell to its second. Minerals always go
// the other way. `bends` has the place where a river passes through each cell.
pub type Traffic { pub readonly flows: List<F32>, pub readonly bends: List<Vec2> }

pub spec fn is_dry_at_cracks(traffic: Traffic, rock: Rock) -> Bool {
  traffic.flows.size == rock.market.cracks.size and every border, is_cracked in rock.market.cracks {
    not is_cracked or traffic.flows[border] == 0
  }
}

pub fn Traffic.new(rock: Rock) -> Traffic {
  Traffic { flows: List.filled(rock.lattice.borders.size, F32(0)), bends: rock.lattice.centers }
}

// Adds the rock's latest round.
pub fn Traffic.record(edit self, rock: Rock) {
  for edit flow in @flows { flow *= 1 - weight_of_round }

  for deal in rock.deals {
    // This measure of a swap's size favors neither good.
    size = F32(deal.swap.sugar * deal.swap.minerals).sqrt() * weight_of_round
    @flows[deal.border] += if deal.sugar_seller < deal.mineral_seller { size } else { -size }
  }
}

// A new crack cuts a river at once, without waiting for the average to fall.
pub fn Traffic.stop_at_cracks(edit self, rock: Rock) {
  for border, is_cracked in rock.market.cracks {
    if is_cracked { @flows[border] = 0 }
  }
}

// How fast a good is leaving a cell by one of its ways. It's negative if the good is coming in.
pub fn Traffic.outflow(self, good: Good, cell: CellId, way: Way) -> F32 {
  if (cell < way.neighbor) == (good == :sugar) { @flows[way.border] } else { -@flows[way.border] }
}

// Leans each bend toward the cell's busiest neighbors, which takes the zigzag out of the rivers.
pub fn Traffic.straighten(edit self, rock: Rock) {
  for cell, middle in rock.lattice.centers {
    var x: F32 = 0, y: F32 = 0, total: F32 = 1
    for way in rock.lattice.ways[cell] {
      (weight, other) =
        (@flows[way.border] * @flows[way.border], rock.lattice.centers[way.neighbor])
      x += (other.x - middle.x) * weight
      y += (other.y - middle.y) * weight
      total += weight
    }

    @bends[cell] = middle + Vec2 { x, y } * (0.5 / total)
  }
}
