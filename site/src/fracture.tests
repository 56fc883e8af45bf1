import shading { direction, vec2 }
import ./helpers/rocks { cell_under, leaks, leaks_between }
import ./lattice { Border, CellId, beyond_edge, center }
import ./picture/cracks { gap_at, walls }
import ./picture/light { Shot }
import ./rock { Rock }
import ./weather { Shower }

// A place well inside the boulder. One on a cell's very center is where a gap is likeliest.
data Spot { x: u8, y: u8, is_on_center: Bool }

fn Spot.at(self) -> Vec2 {
  at = vec2(20 + F32(@x) * 0.19, 8 + F32(@y) * 0.15)
  if @is_on_center { center(cell_under(at)) } else { at }
}

fn draw(edit rock: Rock, path: [Vec2]) {
  for k in 1..path.size {
    rock.paint(:crack, Stroke { from: path[k - 1], to: path[k] })
  }
}

// Whether a ray to the right crosses the outline an odd number of times. It's none for a place
// that's on the outline, which may count as either side.
fn is_inside(outline: [Vec2], at: Vec2) -> Bool? {
  var is_odd = false
  for k, from in outline {
    to = outline[(k + 1) % outline.size]
    if (Stroke { from, to }).distance_to(at) < 0.001 { return none }
    if (from.y > at.y) == (to.y > at.y) { continue }
    if from.x + (at.y - from.y) / (to.y - from.y) * (to.x - from.x) > at.x { is_odd = not is_odd }
  }

  is_odd
}

fn leaks_out_of(outline: [Vec2], rock: Rock) -> Bool {
  sides = rock.lattice.centers.map(at => is_inside(outline, at))
  leaks(rock, cell => sides[cell] == true, cell => sides[cell] == false)
}

test "nothing gets out of a closed ring, even one that crosses itself" (spots: [Spot; 5]) {
  var rock = Rock(1)
  ring = spots.map(spot => spot.at())
  draw(edit rock, ring + [ring[0]])
  expect not leaks_out_of(ring, rock)
}

test "a ring around one cell cracks its six borders, and no others" {
  var rock = Rock(1)
  cell = cell_under(vec2(44, 27))
  ring = List.filled_by(12, k => center(cell) + direction(F32(k) * 0.5236) * 0.2)
  expect leaks_out_of(ring, rock)

  draw(edit rock, ring + [ring[0]])
  expect rock.lattice.ways[cell].all(way => rock.market.cracks[way.border])
  expect rock.market.cracks.count(is_cracked => is_cracked) == 6
}

// Draws a crack from top to bottom, which bends on cells' centers.
fn is_parted_by_crack(bends: [(u8, u8)]) -> Bool {
  var rock = Rock(1)
  on_centers = bends.map(((x, y)) => Spot { x, y, is_on_center: true }.at())
  draw(edit rock, [vec2(44, -1)] + on_centers + [vec2(44, 56)])
  not leaks_between(vec2(8, 27), vec2(80, 27), rock)
}

test "any crack from top to bottom parts the left from the right" (bends: [(u8, u8); 3]) {
  expect is_parted_by_crack(bends)
}

test "a crack that runs from one cell's center to the next leaves no gap" {
  expect is_parted_by_crack([(0, 0), (7, 0), (0, 13)])
}

// The first place that's off the boulder, going from its middle in some direction.
fn edge_toward(angle: F32) -> Vec2 {
  var at = vec2(44, 27)
  while beyond_edge(at) < 0 { at += direction(angle) * 0.05 }

  at
}

test "any crack from side to side parts the top from the bottom" (spots: [Spot; 3], tilt: i8) {
  var rock = Rock(1)
  (left, right) = (edge_toward(3.14 + F32(tilt) * 0.002), edge_toward(F32(tilt) * 0.002))
  line = [left] + spots.map(spot => spot.at()) + [right]
  outline = line + [vec2(100, right.y), vec2(100, -9), vec2(-9, -9), vec2(-9, left.y)]
  expect leaks_out_of(outline, rock)

  draw(edit rock, line)
  expect not leaks_out_of(outline, rock)
}

test "a level crack along a row of centers, or through whole numbers, leaves no gap" {
  var rock = Rock(1)
  on_centers = List.filled_by(89, k => center(lattice.cell_in_row(30, F32(k))))
  draw(edit rock, each(on_centers, List.filled_by(89, k => vec2(F32(k), 26))))
  expect not leaks_between(vec2(44, 8), vec2(44, 46), rock)
}

// The cracked walls that are away from the boulder's edge, which is where the page draws cracks.
fn inner_walls(rock: Rock) -> List<Stroke> {
  walls(rock.market).filter(wall => 14 < wall.from.y < 42)
}

// Joins the left edge to a place by a crack that's drawn in either direction.
fn leaks_past_branch(take rock: Rock, end: Vec2, is_drawn_from_end: Bool) -> Bool {
  line = [vec2(-1, 27), end]
  draw(edit rock, if is_drawn_from_end { line.reversed() } else { line })
  leaks_between(vec2(18, 10), vec2(18, 45), rock)
}

// Tries a branch on every `stride`th wall of a crack, from its middle line to the edge of its gap.
fn do_branches_join(slant: i8, turn: u8, stride: Int) -> Bool {
  var rock = Rock(1)
  draw(edit rock, [vec2(44 + F32(slant) * 0.1, -1), vec2(44 - F32(slant) * 0.07, 56)])
  for k, wall in inner_walls(rock) {
    if k % stride != 0 { continue }
    on_wall = wall.from.mix(wall.to, F32((k + turn) % 5) / 4)
    end = on_wall + direction(F32(turn) + F32(k)) * F32(k % 8) * 0.07
    if leaks_past_branch(rock, end, k % 3 == 0) { return false }
  }

  true
}

test "a line that starts or ends anywhere on an older crack joins it" (slant: i8, turn: u8) {
  expect do_branches_join(slant, turn, 7)
}

test "lines that end on an upright crack, but one border short of it, leave no gap" {
  expect do_branches_join(0, 0, 1)
}

test "a line that ends on the older line itself joins it, even at a bend" (bend: Spot) {
  var rock = Rock(1)
  middle = vec2(max(bend.at().x, 30), bend.at().y.clamp(16, 40))
  at = if bend.is_on_center { center(cell_under(middle)) } else { middle }
  draw(edit rock, [vec2(44, -1), at, vec2(44, 56)])
  expect not leaks_past_branch(rock, at, each(false, true))
}

test "a ring that ends on its own crack, a little short of where it began, is closed" (spot: Spot) {
  var rock = Rock(1)
  ring = [vec2(0, 0), vec2(5, 1), vec2(4, 5), vec2(-2, 4)].map(corner => spot.at() + corner)
  draw(edit rock, ring)
  first_wall = walls(rock.market)
      .min_by(wall => (wall.distance_to(ring[0]) * 1000).to_int_clamped())
    else panic("there's a crack")
  tip = first_wall.from.mix(first_wall.to, each(0, 1))
  draw(edit rock, [ring[3], tip + (ring[3] - tip).normalize_or_zero() * 0.45])
  expect not leaks_between(spot.at() + vec2(2, 2.5), vec2(8, 27), rock)
}

test "a line that stops clear of an older crack leaves a pass open" (y: u8) {
  var rock = Rock(1)
  draw(edit rock, [vec2(44, -1), vec2(44, 56)])
  expect leaks_past_branch(rock, vec2(42, 16 + F32(y) * 0.1), each(false, true))
}

// The one or two cells that touch both of a border's.
fn flanks(rock: Rock, border: Border) -> List<CellId> {
  rock.lattice.ways[border.first]
    .map(way => way.neighbor)
    .filter(cell => rock.lattice.ways[border.second].any(way => way.neighbor == cell))
}

test "a straight line cracks just the borders that it crosses or hems in" (a: u8, b: u8) {
  var rock = Rock(1)
  (from, to) = (vec2(-1, F32(a) * 0.2), vec2(89, F32(b) * 0.2))
  draw(edit rock, [from, to])
  sides = rock.lattice.centers.map(at => (to - from).to_f64().cross((at - from).to_f64()))
  for index, border in rock.lattice.borders {
    (first, second) = (sides[border.first], sides[border.second])
    if min(first.abs(), second.abs()) <= 0.001 { continue }
    if first * second < 0.0 {
      expect rock.market.cracks[index]
    } else if flanks(rock, border).all(cell => sides[cell].abs() > 0.001) {
      expect rock.market.cracks[index]
        == flanks(rock, border).all(cell => sides[cell] * first < 0.0)
    }
  }
}

test "a line that's drawn slowly isn't thickened by joining itself" {
  (from, to) = (vec2(-1, each(7.3, 27.1)), vec2(89, each(20.6, 48.2)))
  steps = each(90, 400)
  var at_once = Rock(1), slowly = Rock(1)
  draw(edit at_once, [from, to])
  draw(edit slowly, List.filled_by(steps + 1, k => from.mix(to, F32(k) / F32(steps))))
  expect slowly.market.cracks == at_once.market.cracks
}

// Whether the picture of these walls is dark all the way from one place to another.
fn looks_cracked(cracked: [Stroke], from: Vec2, to: Vec2) -> Bool {
  shot = Shot { time: 0, shower: Shower { x: 0 }, pixel_size: 0.001 }
  List
    .filled_by(41, k => from.mix(to, F32(k) / 40))
    .all(at => cracked.any(wall => gap_at(wall, at, shot).a > 0.5))
}

test "a line that brushes the tip of an older crack doesn't look joined to it and leak" {
  var rock = Rock(1)
  draw(edit rock, [vec2(-1, 26), vec2(43.6, 26)])
  draw(edit rock, [vec2(44, -1), vec2(44, 56)])
  expect looks_cracked(walls(rock.market), vec2(43.43, 25.59), vec2(43.83, 25.54))
    != leaks_between(vec2(18, 10), vec2(18, 45), rock)
}

test "an eraser that grazes a crack doesn't leave it looking whole and leaking" {
  var rock = Rock(1)
  draw(edit rock, [vec2(44, -1), vec2(44, 56)])
  rock.paint(:eraser, Stroke.dot(vec2(41, 15)))
  expect looks_cracked(walls(rock.market), vec2(44.03, 14.64), vec2(44, 14.89))
    != leaks_between(vec2(18, 27), vec2(70, 27), rock)
}

test "a crack that's dark right out to the edge of the lichen doesn't leak there" {
  var rock = Rock(1)
  draw(edit rock, [vec2(71, -1), vec2(71.05, 50.87)])
  expect looks_cracked(walls(rock.market), vec2(71.1, 50.95), vec2(71.15, 51.25))
    != leaks_between(vec2(18, 27), vec2(78, 27), rock)
}

// The walls that meet a cell's own, or are its own.
fn walls_around(cell: CellId, honeycomb: Lattice) -> Set<Int> {
  Set.of(
    honeycomb.ways[cell].flat_map(way => honeycomb.ways[way.neighbor].map(on => Int(on.border)))
  )
}

// With the rock's claim that no gap is one border wide, this says that every gap can be seen.
test "stone shows between any two cracks that are more than one border apart" {
  set_time_limit(120s)
  honeycomb = Lattice()
  lines = honeycomb.borders.map(border => {
    (from, to) = border.corners()
    Stroke { from, to }
  })

  var is_linked = Set<(Int, Int)>(), near_misses = 0
  for ends in honeycomb.ends {
    is_linked.add((ends.from, ends.to))
    is_linked.add((ends.to, ends.from))
  }

  for border, ends in honeycomb.ends {
    for other in walls_around(honeycomb.borders[border].first, honeycomb) {
      (wall, far) = (lines[other], honeycomb.ends[other])
      for (junction, tip) in [(ends.from, lines[border].from), (ends.to, lines[border].to)] {
        if wall.distance_to(tip) > 2 * half_width { continue }
        if is_linked.has((junction, far.from)) or is_linked.has((junction, far.to)) { continue }

        // Cracks that both reach the rim have no way between them, since it would lead off the
        // lichen.
        if honeycomb.is_on_rim[junction]
            and [far.from, far.to].any(end => honeycomb.is_on_rim[end]) {
          continue
        }

        near_misses += 1
        nearest = List
            .filled_by(21, k => wall.from.mix(wall.to, F32(k) / 20))
            .min_by(at => ((at - tip).length() * 1e4).to_int_clamped())
          else panic("there are some")
        expect not looks_cracked([Stroke.dot(tip), wall], tip, nearest)
      }
    }
  }

  expect near_misses > 10_000
}
