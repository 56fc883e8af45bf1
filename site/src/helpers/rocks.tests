// Helpers for tests of the simulation.
import shading { Vec2, vec2 }
import ../barter { Stock, Units }
import ../lattice { CellId, cell_at, cell_count }
import ../rock { Rock }
import ../stroke { Stroke }

pub fn stock(sugar: Units, minerals: Units) -> Stock { Stock { sugar, minerals } }

pub fn line(x1: F32, y1: F32, x2: F32, y2: F32) -> Stroke {
  Stroke { from: vec2(x1, y1), to: vec2(x2, y2) }
}

pub fn cell_under(at: Vec2) -> CellId { cell_at(at) else panic("it's off the boulder") }

// The sun is on the left and the vein is on the right, with plain rock between them.
pub fn sun_and_vein() -> Rock {
  var rock = Rock(1)
  rock.paint(:sun, line(28, 25, 28, 30))
  rock.paint(:vein, line(60, 21, 60, 34))
  rock
}

// Plays some rounds, with no upper hand.
pub fn play(edit rock: Rock, rounds: Int) {
  for _ in 0..rounds { rock.play_round(:neither) }
}

// Whether goods could get from any of some cells to any of some others.
pub fn leaks(rock: Rock, is_source: fn(CellId) -> Bool, is_sink: fn(CellId) -> Bool) -> Bool {
  var is_found = List.filled_by(cell_count, cell => is_source(cell)), waiting = List<CellId>()
  for cell in 0..cell_count {
    if is_found[cell] { waiting.push(cell) }
  }

  while waiting.pop() is some(cell) {
    if is_sink(cell) { return true }
    for way in rock.lattice.ways[cell] {
      if rock.market.cracks[way.border] or is_found[way.neighbor] { continue }
      is_found[way.neighbor] = true
      waiting.push(way.neighbor)
    }
  }

  false
}

pub fn leaks_between(a: Vec2, b: Vec2, rock: Rock) -> Bool {
  (source, sink) = (cell_under(a), cell_under(b))
  leaks(rock, cell => cell == source, cell => cell == sink)
}
