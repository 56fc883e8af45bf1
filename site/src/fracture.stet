// Which borders a drawn line cracks, and which the eraser mends. Cracking every border that a line
// crosses leaves no way from one side of it to the other.
import shading { Vec2 }
import ./lattice { JunctionId, Lattice, junction_count }
import ./market { Market }
import ./promises { has_same_goods }
import ./rock { Brush }
import ./stroke { Stroke }

// A crack is drawn along the walls between cells, and its dark gap is never this far from one.
pub const half_width: F32 = 0.5

// Only borders this near to the end of a line can take part in joining it to an older crack.
const joint_radius: F32 = 3

// `cracks` says which borders are cracked already. One may be listed twice.
pub fn borders_cut_by(stroke: Stroke, honeycomb: Lattice, cracks: [Bool]) -> List<Size> {
  claim every border in 0..honeycomb.borders.size {
    if stroke.crosses(honeycomb.bridge(border)) { result.has(border) }
  }

  claim every border in result {
    border < honeycomb.borders.size
      and (stroke.crosses(honeycomb.bridge(border)) or is_by_an_end(stroke, honeycomb, border))
  }

  var cut = joint_at(stroke.from, honeycomb, cracks) + joint_at(stroke.to, honeycomb, cracks)
  for border in 0..honeycomb.borders.size {
    if stroke.crosses(honeycomb.bridge(border)) { cut.push(border) }
  }

  cut
}

// A line can end on the dark of an older crack and yet stop one border short of it, which would be
// a leak that's hard to see. So it's carried on to the middle of each cracked border that it
// touches.
fn joint_at(end: Vec2, honeycomb: Lattice, cracks: [Bool]) -> List<Size> {
  claim every border in result {
    border < honeycomb.borders.size and is_near(end, honeycomb, border)
  }

  var nearby = List<Size>(), ties = List<Stroke>()
  for border, cells in honeycomb.borders {
    if not is_near(end, honeycomb, border) { continue }
    nearby.push(border)
    (from, to) = cells.corners()
    if cracks[border] and (Stroke { from, to }).distance_to(end) < half_width {
      ties.push(Stroke { from: end, to: honeycomb.bridge(border).middle() })
    }
  }

  nearby.filter(border => ties.any(tie => tie.crosses(honeycomb.bridge(border))))
}

fn is_near(end: Vec2, honeycomb: Lattice, border: Size) -> Bool {
  first = honeycomb.centers[honeycomb.borders[border].first]
  (first.x - end.x).abs() <= joint_radius and (first.y - end.y).abs() <= joint_radius
}

// Whether a border is within the eraser's reach.
pub fn is_erased(stroke: Stroke, honeycomb: Lattice, border: Size) -> Bool {
  stroke.distance_to(honeycomb.bridge(border).middle()) < Brush.eraser.reach
}

// Cracks each border that's all that's left of a gap.
pub fn close_narrow_gaps(edit market: Market, honeycomb: Lattice) {
  proved require market.borders == honeycomb.borders
  claim has_no_narrow_gap(honeycomb, market.cracks)
  claim market.borders == honeycomb.borders and has_same_goods(market, old market)
  claim every border, is_cracked in market.cracks {
    is_cracked
      == ((old market.cracks)[border] or is_hemmed_in(border, honeycomb, old market.cracks))
  }

  blocked = blocked_junctions(honeycomb, market.cracks)
  for border, ends in honeycomb.ends {
    is_isthmus = honeycomb.is_on_rim[ends.from] and honeycomb.is_on_rim[ends.to]
    if blocked[ends.from] and blocked[ends.to] and not is_isthmus { market.set_crack(border, true) }
  }
}

fn blocked_junctions(honeycomb: Lattice, cracks: [Bool]) -> List<Bool> {
  proved require cracks.size == honeycomb.ends.size
  claim result.size == junction_count
  claim every junction: JunctionId { result[junction] == is_blocked(junction, honeycomb, cracks) }

  var blocked = copy honeycomb.is_on_rim
  for border, ends in honeycomb.ends {
    if cracks[border] { (blocked[ends.from], blocked[ends.to]) = (true, true) }
  }

  blocked
}

// A line leaves older cracks be, and cracks every border that it crosses. Any other that it cracks
// is by one of its ends, or is all that it left of a gap.
pub spec fn is_cracked_rightly(
  stroke: Stroke,
  honeycomb: Lattice,
  before: [Bool],
  after: [Bool],
) -> Bool {
  at_most = range_list(0, before.size).map(border => may_crack(stroke, honeycomb, before, border))
  every border, was_cracked in before {
    if was_cracked or stroke.crosses(honeycomb.bridge(border)) {
      after.get(border) == true
    } else {
      after.get(border) == false or at_most[border] or is_hemmed_in(border, honeycomb, at_most)
    }
  }
}

spec fn may_crack(stroke: Stroke, honeycomb: Lattice, before: [Bool], border: Int) -> Bool {
  index = Size.of(border) else return false
  before.get(index) == true
    or stroke.crosses(honeycomb.bridge(index))
    or is_by_an_end(stroke, honeycomb, index)
}

spec fn is_by_an_end(stroke: Stroke, honeycomb: Lattice, border: Size) -> Bool {
  is_near(stroke.from, honeycomb, border) or is_near(stroke.to, honeycomb, border)
}

// The eraser mends just the cracks within its reach, except any that would make too narrow a gap.
pub spec fn is_mended_rightly(
  stroke: Stroke,
  honeycomb: Lattice,
  before: [Bool],
  after: [Bool],
) -> Bool {
  spared = range_list(0, before.size).map(border => is_spared(stroke, honeycomb, before, border))
  every border, was_cracked in before {
    after.get(border)
      == (was_cracked and (spared[border] or is_hemmed_in(border, honeycomb, spared)))
  }
}

spec fn is_spared(stroke: Stroke, honeycomb: Lattice, before: [Bool], border: Int) -> Bool {
  index = Size.of(border) else return false
  before.get(index) == true and not is_erased(stroke, honeycomb, index)
}

// No gap is just one border wide, since the dark of the cracks beside it could hide it.
pub spec fn has_no_narrow_gap(honeycomb: Lattice, cracks: [Bool]) -> Bool {
  every border in 0..honeycomb.ends.size {
    cracks.get(border) == true or not is_hemmed_in(border, honeycomb, cracks)
  }
}

// The border runs from a crack to another, or to the lichen's edge.
pub spec fn is_hemmed_in(border: Int, honeycomb: Lattice, cracks: [Bool]) -> Bool {
  ends = honeycomb.ends.get(border) else return false
  is_blocked(ends.from, honeycomb, cracks)
    and is_blocked(ends.to, honeycomb, cracks)
    and not (honeycomb.is_on_rim[ends.from] and honeycomb.is_on_rim[ends.to])
}

spec fn is_blocked(junction: JunctionId, honeycomb: Lattice, cracks: [Bool]) -> Bool {
  honeycomb.is_on_rim[junction] or any border, ends in honeycomb.ends {
    cracks.get(border) == true and (ends.from == junction or ends.to == junction)
  }
}
