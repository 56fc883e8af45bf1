import shading { Vec2 }
import test_tabs
import ../barter { Good }
import ../helpers/page { color_at, open_page, pause_and_replay, redraw }
import ../world { World }

with test_tabs

// The heads of a good's sparks that are in midstream, at their brightest, and away from the others.
fn lone_sparks(world: World, good: Good) -> List<Vec2> {
  heads = sparks(world.parcels, world.traffic).map(spark => spark.trail.to)
  var found = List<Vec2>()
  for index, parcel in world.parcels.all {
    is_alone = heads.count(other => (other - heads[index]).length() < 1) == 1
    is_midstream = 36 < heads[index].x < 58
    if parcel.good == good and parcel.brightness() == 1 and is_alone and is_midstream {
      found.push(heads[index])
    }
  }

  found
}

test "busy borders have bright threads, sugar has gold sparks and minerals have blue ones" {
  set_time_limit(480s)
  tab = open_page(1400, 800)
  world = pause_and_replay(tab)
  redraw(tab)
  busiest = threads(world.rock, world.traffic, world.cushions)
    .filter(thread => 22 < thread.path.from.y < 34 and thread.path.from.x > 66)
    .sorted_by(thread => (thread.strength * -1000).to_int_clamped())
  expect busiest[..8].count(
    thread => color_at(tab, thread.path.from.mix(thread.path.to, 0.5)).brightness() > 440
  ) >= 6

  gold = lone_sparks(world, :sugar)[..4].map(at => color_at(tab, at))
  blue = lone_sparks(world, :minerals)[..4].map(at => color_at(tab, at))
  expect gold.all(color => color.r > 220 and color.b < 160)
  expect blue.all(color => color.b > 220 and color.r < 160)
}
