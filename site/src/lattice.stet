// Where the cells are. They lie in a slightly uneven honeycomb, about one unit apart, on a boulder.
// Places are Vec2s in those units, with y running down.
import shading { Vec2, noise, random, vec2 }
import ./promises { joins }
import ./stroke { Stroke }

// The cells are numbered like one long line of text that wraps after 88 and a half of them. That
// shifts every other row by half a cell, and each neighbor is a fixed number of cells away.
const halves_in_row = 177
const row_count = 64
pub const row_height: F32 = 0.866
pub const cell_count = halves_in_row * row_count / 2
pub const extent = vec2(88, 55)

pub type CellId = Int where 0 <= it < cell_count

// A cell's six sides are counted clockwise, from the one on its right.
pub type Side = Int where 0 <= it < 6
const steps: [i32; 6] = [1, 89, 88, -1, -89, -88]

// The wall that two neighbors share.
pub data Border { first: CellId, second: CellId } where first < second

// One of a cell's ways out. `border` is a position in the lattice's list.
pub data Way { border: Size, neighbor: CellId }

// A corner where three cells meet. Each cell numbers the two at the ends of its side 1.
pub const junction_count = 2 * cell_count
pub type JunctionId = Int where 0 <= it < junction_count

// The junctions between which a border runs.
pub data Ends { from: JunctionId, to: JunctionId }

// Only cells that are on the boulder have borders and ways. `ends` has an item for each border, and
// `is_on_rim` says which junctions have a cell that's off the boulder.
pub type Lattice {
  pub readonly centers: List<Vec2>,
  pub readonly borders: List<Border>,
  pub readonly ways: List<List<Way>>,
  pub readonly ends: List<Ends>,
  pub readonly is_on_rim: List<Bool>,
}
  claim @centers.size == cell_count and @ways.size == cell_count
  claim @ends.size == @borders.size and @is_on_rim.size == junction_count

  // The ways and the borders tell the same story.
  claim every cell: CellId {
    every way in @ways[cell] {
      way.border < @borders.size and joins(@borders[way.border], cell, way.neighbor)
    }
  }
  claim every index, border in @borders {
    @ways[border.first].has(Way { border: index, neighbor: border.second })
      and @ways[border.second].has(Way { border: index, neighbor: border.first })
  }

pub fn Lattice.new() -> Lattice {
  var borders = List<Border>()
  for first in 0..cell_count {
    if not is_on_boulder(first) { continue }
    for side in 0..3 {
      second = neighbor(first, side)
      if is_on_boulder(second) { borders.push(Border { first, second }) }
    }
  }

  // Cells trade in this order. If it were tidy, goods would move faster one way than the other.
  borders.sort_by(border => (random(border.first * 7 + border.second) * 1e6).to_int_clamped())

  var ways = List.filled(cell_count, List<Way>())
  for index, border in borders {
    ways[border.first].push(Way { border: index, neighbor: border.second })
    ways[border.second].push(Way { border: index, neighbor: border.first })
  }

  Lattice {
    centers: List.filled_by(cell_count, cell => center(cell)),
    ends: borders.map(border => border.ends()),
    is_on_rim: List.filled_by(junction_count, junction => touches_rim(junction)),
    borders,
    ways,
  }
}

// The line between the centers of the two cells that share a border.
pub fn Lattice.bridge(self, border: Size) -> Stroke {
  cells = @borders[border]
  Stroke { from: @centers[cells.first], to: @centers[cells.second] }
}

pub fn neighbor(cell: CellId, side: Side) -> CellId {
  (cell + steps[side]).clamp(0, cell_count - 1)
}

// Where the cell would be in a perfect honeycomb.
fn even_center(cell: CellId) -> Vec2 {
  vec2(F32(2 * cell % halves_in_row) / 2, F32(2 * cell / halves_in_row) * row_height)
}

pub fn center(cell: CellId) -> Vec2 {
  even_center(cell) + (vec2(random(2 * cell), random(2 * cell + 1)) - 0.5) * 0.4
}

// Roughly how far a place is outside the boulder's edge. It's negative on the boulder.
pub fn beyond_edge(at: Vec2) -> F32 {
  corner_radius: F32 = 17
  past = (at - extent / 2).abs() - extent / 2 + corner_radius
  outside_box = past.max(Vec2.zero()).length() + min(max(past.x, past.y), 0) - corner_radius
  outside_box + 0.6 + noise(at * 0.085 + 3) * 2.6 + noise(at * 0.3) * 0.7
}

pub fn is_on_boulder(cell: CellId) -> Bool { beyond_edge(even_center(cell)) < -1.1 }

// The cell of a row whose even center is at x, or is the last one before it.
pub fn cell_in_row(row: F32, x: F32) -> CellId {
  (row * F32(halves_in_row) / 2 + x).floor().to_int_clamped(0, cell_count - 1)
}

// The cell whose center is nearest, unless the place is off the boulder.
pub fn cell_at(at: Vec2) -> CellId? {
  if beyond_edge(at) > 0 { return none }
  guess = cell_in_row((at.y / row_height).round(), at.x + 0.5)
  var nearest = guess
  for side in 0..6 {
    other = neighbor(guess, side)
    if (center(other) - at).length() < (center(nearest) - at).length() { nearest = other }
  }

  if is_on_boulder(nearest) { nearest } else { none }
}

// Which of its first cell's sides a border is.
fn Border.side(self) -> Side {
  steps.find_where(step => @first + step == @second) else panic("its cells are neighbors")
}

fn Border.ends(self) -> Ends {
  match @side() {
    0 => Ends { from: 2 * neighbor(@first, 5) + 1, to: 2 * @first }
    1 => Ends { from: 2 * @first, to: 2 * @first + 1 }
    else => Ends { from: 2 * @first + 1, to: 2 * neighbor(@first, 3) }
  }
}

fn touches_rim(junction: JunctionId) -> Bool {
  (cell, side) = (junction / 2, junction % 2)
  not [cell, neighbor(cell, side), neighbor(cell, side + 1)].all(other => is_on_boulder(other))
}

// The two corners between which a border's cells touch.
pub fn Border.corners(self) -> (Vec2, Vec2) {
  side = @side()
  (corner(@first, (side + 5) % 6), corner(@first, side))
}

// The corner at the clockwise end of a side. It's equally far from the three centers around it.
fn corner(cell: CellId, side: Side) -> Vec2 {
  middle = center(cell)
  (a, b) = (center(neighbor(cell, side)) - middle, center(neighbor(cell, (side + 1) % 6)) - middle)
  middle + (b * a.length_squared() - a * b.length_squared()).perpendicular() / (2 * b.cross(a))
}
