// The boulder, what's painted on it, and the lichen that lives there.
import shading { Vec2, noise, smoothstep }
import ./fracture
import ./grazers { Grazers }
import ./lattice { CellId, Lattice, cell_count }
import ./lichen { Lichen, Supply, packed_lunch, rounds_per_turn, turns_on_lunch }
import ./market { Deal, Market }
import ./stroke { Stroke }
import ./weather { Weather, daylight }

// `reach` is how far from the stroke a brush has any effect.
pub table Brush | reach: F32 {
  sun           | 4.6
  vein          | 1.9
  crack         | fracture.half_width
  eraser        | 3.2
}

// `deals` has the receipts of the latest round.
pub type Rock {
  pub readonly lattice: Lattice,
  pub readonly supplies: List<Supply>,
  pub readonly market: Market,
  pub readonly lichen: Lichen,
  pub readonly grazers: Grazers = Grazers(),
  pub readonly weather: Weather = Weather {},
  pub readonly deals: List<Deal> = [],
  pub readonly round: Size = 0,
}

pub fn Rock.new(seed: u32) -> Rock {
  honeycomb = Lattice()
  Rock {
    market: Market(honeycomb.borders),
    lattice: honeycomb,
    supplies: List.filled(cell_count, Supply {}),
    lichen: Lichen(seed),
  }
}

// Every pair of neighbors may swap, and then some of the cells have their turn to eat and grow.
pub fn Rock.play_round(edit self) {
  @deals = @market.trade()
  @lichen.notice(@deals)
  for cell in @round % rounds_per_turn..cell_count by rounds_per_turn {
    if not @lattice.ways[cell].is_empty() { @give_turn(cell) }
  }

  @grazers.play_round(edit @lichen, edit @market, @lattice, @round)
  @weather.play_round()
  @round += 1
}

fn Rock.give_turn(edit self, cell: CellId) {
  rain = if @weather.is_raining() { @weather.shower().rain_at(@lattice.centers[cell]) } else { 0 }
  if rain > 0.5 { @lichen.dampen(cell) }
  supply = Supply { ..@supplies[cell], sunlight: @supplies[cell].sunlight * daylight(rain) }
  @lichen.take_turn(edit @market, cell, @lattice.ways[cell], supply)
}

// Whether a cell with no supply has done what only its neighbors' goods can explain. It has either
// outlived its packed lunch, or has more of both goods than that gave it.
pub fn Rock.lives_off_neighbors(self, cell: CellId) -> Bool {
  :living(age) = @lichen.patches[cell] else return false
  stock = @market.stocks[cell]
  has_thrived = stock.sugar > packed_lunch.sugar and stock.minerals > packed_lunch.minerals
  @supplies[cell] == Supply {} and (age > turns_on_lunch or has_thrived)
}

pub fn Rock.start_shower(edit self) { @weather.start_shower() }

pub fn Rock.add_snail(edit self, at: Vec2) { @grazers.add(at, @round + 2 * @grazers.snails.size) }

pub fn Rock.paint(edit self, brush: Brush, stroke: Stroke) {
  match brush {
    :sun | :vein => @paint_supplies(brush, stroke)
    :crack => @crack(stroke)
    :eraser => {
      @paint_supplies(brush, stroke)
      @mend(stroke)
      @grazers.remove_near(stroke, brush.reach)
    }
  }
}

fn Rock.paint_supplies(edit self, brush: Brush, stroke: Stroke) {
  for cell, at in @lattice.centers {
    distance = stroke.distance_to(at) / brush.reach
    if distance >= 1 { continue }

    // Noise roughens the edge, so that nothing on the rock is a perfect circle.
    strength = smoothstep(1, 0.45, distance * (1 + noise(at * 0.4) * 0.3))
    edit supply = @supplies[cell]
    match brush {
      :sun => supply.sunlight = max(supply.sunlight, strength)
      :vein => supply.ore = max(supply.ore, strength)
      else => supply = Supply {}
    }
  }
}

fn Rock.crack(edit self, stroke: Stroke) {
  for border in fracture.borders_cut_by(stroke, @lattice, @market.cracks) {
    @market.set_crack(border, true)
  }
}

fn Rock.mend(edit self, stroke: Stroke) {
  for border in 0..@lattice.borders.size {
    if not @market.cracks[border] { continue }
    if stroke.distance_to(@lattice.bridge(border).middle()) < Brush.eraser.reach {
      @market.set_crack(border, false)
    }
  }
}
