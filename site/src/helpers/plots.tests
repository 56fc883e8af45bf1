// Helpers for tests of plots.
import ../accounts { Accounts }
import ../market { Totals }
import ../scenes { Scene }
import ../stroke { Stroke }
import ../world { World }
import ./rocks { line }

pub fn play_until(edit world: World, round: Size) { world.play(round - world.rock.round) }

// Plays a rock from its first round, and then lays some plots on it.
pub fn laid_on(scene: Scene, round: Size, drags: [Stroke]) -> World {
  var world = World(scene.rock())
  world.play(round)
  for drag in drags { expect world.lay_plot(drag) == :laid }

  world
}

// A plot is on each of its gaps.
pub fn two_passes(round: Size) -> World {
  laid_on(:two_passes, round, [line(40, 10, 48, 18), line(40, 39, 48, 47)])
}

pub fn accounts_of(world: World) -> List<Accounts> {
  world.study.plots.map(watched => Accounts.of(watched, world.rock))
}

pub fn pair(sugar: Int, minerals: Int) -> Totals { Totals { sugar, minerals } }

// The six lines, from Held at start to Held now.
pub fn lines_of(shown: Accounts) -> List<Totals> {
  [shown.held_at_start, shown.gathered, shown.came_in, shown.went_out, shown.used, shown.held_now]
}
