// What each brush does to the rock. It's a part of that module, since it writes a Rock's fields.
part of rock

import shading { noise, smoothstep }
import ./barter { Good }
import ./fracture { is_cracked_rightly, is_mended_rightly }
import ./promises { has_same_goods }
import ./stroke { Stroke }

// `reach` is how far from the stroke a brush has any effect.
pub table Brush | reach: F32 {
  sun           | 4.6
  vein          | 1.9
  crack         | fracture.half_width
  eraser        | 3.2
}

// Paint is faint at its edge, so its ring is a little inside its reach. The eraser's edge is hard.
pub fn Brush.ring_radius(self) -> F32 {
  if self == :eraser { @reach } else { @reach * 0.85 }
}

pub fn Rock.paint(edit self, brush: Brush, stroke: Stroke) {
  // No brush touches any goods, the books or a cell's life.
  claim identical(self, Rock {
    ..old self,
    supplies: @supplies,
    market: @market,
    grazers: @grazers,
  })

  claim has_same_goods(@market, old @market)

  // Only the crack brush makes a crack. Only the eraser mends one, and only within its reach.
  claim match brush {
    :sun | :vein => @market.cracks == old @market.cracks
    :crack => is_cracked_rightly(stroke, @lattice, old @market.cracks, @market.cracks)
    :eraser => is_mended_rightly(stroke, @lattice, old @market.cracks, @market.cracks)
  }

  // Sunlight leaves veins alone, a vein leaves sunlight alone, and a crack leaves both.
  claim every cell: CellId {
    (had, has) = ((old @supplies)[cell], @supplies[cell])
    (brush is :sun | :eraser or identical(has.sunlight, had.sunlight))
      and (brush is :vein | :eraser or identical(has.ore, had.ore))
  }

  // Only the eraser takes away sun, ore or a snail, and it adds no sun or ore.
  claim brush == :eraser or identical(@grazers, old @grazers)
  claim every cell: CellId {
    (had, has) = ((old @supplies)[cell], @supplies[cell])
    if brush == :eraser {
      identical(has, had) or has == Supply {}
    } else {
      not (has.sunlight < had.sunlight or has.ore < had.ore)
    }
  }

  match brush {
    :sun => @paint_supplies(:sugar, stroke, brush.reach)
    :vein => @paint_supplies(:minerals, stroke, brush.reach)
    :crack => @crack(stroke)
    :eraser => {
      @erase_supplies(stroke, brush.reach)
      @mend(stroke)
      @grazers.remove_near(stroke, brush.reach)
    }
  }
}

// Paints the sunlight or the ore that yields a good.
fn Rock.paint_supplies(edit self, good: Good, stroke: Stroke, reach: F32) {
  for cell, at in @lattice.centers {
    distance = stroke.distance_to(at) / reach
    if distance >= 1 { continue }

    // Noise roughens the edge, so that nothing on the rock is a perfect circle.
    strength = smoothstep(1, 0.45, distance * (1 + noise(at * 0.4) * 0.3))
    edit supply = @supplies[cell]
    painted = Supply { sunlight: max(supply.sunlight, strength), ore: max(supply.ore, strength) }

    // The very edge is too faint to yield a unit, and so leaves nothing.
    match good {
      :sugar => if harvest(painted).sugar > 0 { supply.sunlight = painted.sunlight }
      :minerals => if harvest(painted).minerals > 0 { supply.ore = painted.ore }
    }
  }
}

fn Rock.erase_supplies(edit self, stroke: Stroke, reach: F32) {
  for cell, at in @lattice.centers {
    if stroke.distance_to(at) < reach { @supplies[cell] = Supply {} }
  }
}

fn Rock.crack(edit self, stroke: Stroke) {
  claim identical(self, Rock { ..old self, market: @market })
    and has_same_goods(@market, old @market)
  claim is_cracked_rightly(stroke, @lattice, old @market.cracks, @market.cracks)

  cut = fracture.borders_cut_by(stroke, @lattice, @market.cracks)
  for done, border in cut {
    invariant every other in 0..@lattice.borders.size {
      @market.cracks[other] == ((old @market.cracks)[other] or cut[..done].has(other))
    }

    @market.set_crack(border, true)
  }

  fracture.close_narrow_gaps(edit @market, @lattice)
}

fn Rock.mend(edit self, stroke: Stroke) {
  claim identical(self, Rock { ..old self, market: @market })
    and has_same_goods(@market, old @market)
  claim is_mended_rightly(stroke, @lattice, old @market.cracks, @market.cracks)

  for border in 0..@lattice.borders.size {
    if not @market.cracks[border] { continue }
    if fracture.is_erased(stroke, @lattice, border) { @market.set_crack(border, false) }
  }

  fracture.close_narrow_gaps(edit @market, @lattice)
}
