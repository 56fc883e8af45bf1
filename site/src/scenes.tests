import ./helpers/rocks { line }
import ./world { World }

// The most trade that crosses any border in the middle of the rock, after a while.
fn flow_in_middle(scene: Scene) -> F32 {
  var world = World(scene.rock()), most: F32 = 0
  world.play(5000)
  for index, border in world.rock.lattice.borders {
    if (world.rock.lattice.centers[border.first].x - 44).abs() < 4 {
      most = max(most, world.traffic.flows[index].abs())
    }
  }

  most
}

test "a river finds its way through each rock that has one" {
  set_time_limit(120s)
  scene: Scene = each(:hillside, :far_shores, :two_passes, :maze, :lone_vein)
  expect flow_in_middle(scene) > 30
}

test "no river forms at the sealed wall, or on bare rock" {
  set_time_limit(120s)
  expect flow_in_middle(each(:sealed_wall, :bare_rock)) < 7
}

// One number that depends on what every cell holds.
fn fingerprint(rock: Rock) -> Int {
  var mixed = 0
  for stock in rock.market.stocks {
    mixed = ((mixed * 50_021 + stock.sugar) * 50_021 + stock.minerals) % 1_000_000_007
  }

  mixed
}

// Any change to how a rock plays out with Neither changes its number. The rounds take in a shower
// and a dry spell.
test "each rock plays out as it always has" {
  set_time_limit(120s)
  (scene, recorded) = each(
    (Scene.hillside, 519_451_826),
    (Scene.far_shores, 496_198_000),
    (Scene.two_passes, 437_012_148),
    (Scene.sealed_wall, 315_637_742),
    (Scene.maze, 96_697_482),
    (Scene.lone_vein, 71_923_308),
    (Scene.bare_rock, 0),
  )
  var world = World(scene.rock())
  world.play(2000)
  expect fingerprint(world.rock) == recorded
}

// Each brush is used once, at its own round, and the first at round 0.
fn painted(scene: Scene) -> Rock {
  var world = World(scene.rock())
  for (brush, stroke) in [
    (Brush.sun, line(34, 20, 36, 34)),
    (Brush.vein, line(52, 20, 54, 34)),
    (Brush.crack, line(40, 15, 42, 30)),
    (Brush.eraser, line(41, 22, 46, 28)),
  ] {
    world.paint(brush, stroke)
    world.play(250)
  }

  world.rock
}

test "a painted rock plays out as it always has" {
  set_time_limit(120s)
  (scene, recorded) = each(
    (Scene.hillside, 55_146_135),
    (Scene.far_shores, 450_200_179),
    (Scene.two_passes, 769_736_806),
    (Scene.sealed_wall, 110_836_873),
    (Scene.maze, 30_303_746),
    (Scene.lone_vein, 975_454_600),
    (Scene.bare_rock, 566_534_295),
  )
  expect fingerprint(painted(scene)) == recorded
}
