// Draws the world, from the stone upward.
import gpu
import graphics { RenderPass }
import ../lichen { Supply }
import ../world { World }
import ./cracks
import ./crystals
import ./light { Shot, sun_haze, supply_at }
import ./rain
import ./rivers
import ./snails
import ./stone

pub fn draw_world(edit pass: RenderPass, world: World, shot: Shot) {
  supplies = gpu.Buffer.of(world.rock.supplies)
  pass.fill(pixel => {
    at = pixel.position_2d()
    stone.color_at(at, supply_at(supplies, at), shot)
  })

  draw_lichen(edit pass, world, supplies, shot)
  pass.fill_with_alpha(:add, pixel => {
    at = pixel.position_2d()
    sun_haze(at, supply_at(supplies, at).sunlight, shot).opaque()
  })

  draw_rivers(edit pass, world, shot)
  draw_crystals(edit pass, world, shot)
  draw_cracks(edit pass, world, shot)
  draw_snails(edit pass, world, shot)
  if world.rock.weather.is_raining() { draw_rain(edit pass, shot) }
}

fn draw_lichen(edit pass: RenderPass, world: World, supplies: gpu.Buffer<Supply>, shot: Shot) {
  pass.draw_quads(
    gpu.Buffer.of(world.cushions.filter(cushion => cushion.is_visible())),
    :premultiplied,
    cushion => cushion.quad(),
    (pixel, cushion) => cushion.color_at(
      pixel.position_2d(),
      supplies.items()[cushion.cell].sunlight,
      shot,
    ),
  )
}

fn draw_rivers(edit pass: RenderPass, world: World, shot: Shot) {
  // Keeping the brighter color hides the joints where threads overlap.
  pass.draw_quads(
    gpu.Buffer.of(rivers.threads(world.rock, world.traffic, world.cushions)),
    :max,
    thread => thread.quad(),
    (pixel, thread) => thread.color_at(pixel.position_2d(), shot),
  )
  pass.draw_quads(
    gpu.Buffer.of(rivers.sparks(world.parcels, world.traffic)),
    :premultiplied,
    spark => spark.quad(),
    (pixel, spark) => spark.color_at(pixel.position_2d(), shot),
  )
}

fn draw_crystals(edit pass: RenderPass, world: World, shot: Shot) {
  pass.draw_quads(
    gpu.Buffer.of(crystals.on_veins(world.rock)),
    :premultiplied,
    crystal => crystal.quad(),
    (pixel, crystal) => crystal.color_at(pixel.position_2d(), shot),
  )
}

fn draw_snails(edit pass: RenderPass, world: World, shot: Shot) {
  pass.draw_quads(
    gpu.Buffer.of(world.rock.grazers.snails),
    :premultiplied,
    snails.quad,
    (pixel, snail) => snails.color_at(snail, pixel.position_2d(), shot),
  )
}

fn draw_rain(edit pass: RenderPass, shot: Shot) {
  pass.fill_with_alpha(:premultiplied, pixel => rain.color_at(pixel.position_2d(), shot))
}

fn draw_cracks(edit pass: RenderPass, world: World, shot: Shot) {
  walls = gpu.Buffer.of(cracks.walls(world.rock.market))
  pass.draw_quads(
    walls,
    :alpha,
    cracks.quad,
    (pixel, wall) => cracks.lip_at(wall, pixel.position_2d(), shot),
  )
  pass.draw_quads(
    walls,
    :alpha,
    cracks.quad,
    (pixel, wall) => cracks.gap_at(wall, pixel.position_2d(), shot),
  )
}
