import ./world { World }

// The most trade that crosses any border in the middle of the rock, after a while.
fn flow_in_middle(scene: Scene) -> F32 {
  var world = World(scene.rock()), most: F32 = 0
  world.play(5000)
  for index, border in world.rock.lattice.borders {
    if (world.rock.lattice.centers[border.first].x - 44).abs() < 4 {
      most = max(most, world.traffic.flows[index].abs())
    }
  }

  most
}

test "a river finds its way through each rock that has one" {
  set_time_limit(120s)
  scene: Scene = each(:hillside, :far_shores, :two_passes, :maze, :lone_vein)
  expect flow_in_middle(scene) > 30
}

test "no river forms at the sealed wall, or on bare rock" {
  set_time_limit(120s)
  expect flow_in_middle(each(:sealed_wall, :bare_rock)) < 7
}
