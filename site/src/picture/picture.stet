// Draws the world, from the stone upward.
import browser
import gpu
import graphics { Frame, RenderPass, Texture }
import shading { Camera2d, Rgb, Vec2, black, direction, exp, smoothstep, tanh }
import ../lichen { Supply }
import ../viewport { Viewport }
import ../world { World }
import ./cracks
import ./crystals
import ./cursor { Ring }
import ./light { Shot, sun_haze, supply_at }
import ./rain
import ./rivers
import ./stone

pub fn draw(world: World, rings: [Ring], canvas: HTMLCanvasElement) {
  var frame = Frame(canvas)
  viewport = Viewport(F32(frame.width), F32(frame.height))
  (width, height) = (max(frame.width, frame.height), min(frame.width, frame.height))
  scene = frame.render_to_texture(width, height, black.opaque(), (edit pass) => {
    draw_scene(edit pass, world, rings, viewport.camera, viewport.height)
  })

  glow = frame.render_to_texture(320, 200, black.opaque(), (edit pass) => {
    pass.fill(pixel => glow_at(scene, pixel.uv, viewport.camera))
  })

  frame.render_to_screen(black, (edit pass) => pass.fill(pixel => {
    uv = viewport.upright(pixel.uv)

    // The curve lets the brightest colors fade gently to white.
    (scene.sample(uv) + glow.sample(uv)).rgb().map(tanh)
  }))
}

const glow_samples = 32

// Turning by this much each time spreads samples evenly around a point.
const golden_angle: F32 = 2.4

// The light that spills onto a place from the bright things around it.
fn glow_at(scene: Texture, uv: Vec2, camera: Camera2d) -> Rgb {
  var sum = black
  for k in 0..glow_samples {
    offset = direction(F32(k) * golden_angle) * (F32(k) * 1.8 / glow_samples)
    nearby = scene.sample(uv + offset / camera.size).rgb()
    sum += nearby * smoothstep(0.7, 2.6, nearby.r + nearby.g + nearby.b)
  }

  sum * 0.3 / glow_samples
}

fn draw_scene(
  edit pass: RenderPass,
  world: World,
  rings: [Ring],
  camera: Camera2d,
  height_in_pixels: F32,
) {
  shot = Shot {
    time: world.time(),
    shower: world.rock.weather.shower(),
    pixel_size: camera.size.y / height_in_pixels,
  }

  supplies = gpu.Buffer.of(world.rock.supplies)
  pass.camera = camera
  pass.fill(pixel => {
    at = pixel.position_2d()
    stone.color_at(at, supply_at(supplies, at), shot)
  })

  draw_lichen(edit pass, world, supplies, shot)
  pass.fill_with_alpha(:add, pixel => {
    at = pixel.position_2d()
    sun_haze(at, supply_at(supplies, at).sunlight, shot).opaque()
  })

  draw_rivers(edit pass, world, shot)
  draw_crystals(edit pass, world, shot)
  draw_cracks(edit pass, world, shot)
  if world.rock.weather.is_raining() { draw_rain(edit pass, shot) }
  pass.draw_quads(
    gpu.Buffer.of(rings),
    :premultiplied,
    ring => ring.quad(),
    (pixel, ring) => ring.color_at(pixel.position_2d(), shot),
  )
}

fn draw_lichen(edit pass: RenderPass, world: World, supplies: gpu.Buffer<Supply>, shot: Shot) {
  pass.draw_quads(
    gpu.Buffer.of(world.cushions.filter(cushion => cushion.is_visible())),
    :premultiplied,
    cushion => cushion.quad(),
    (pixel, cushion) => cushion.color_at(
      pixel.position_2d(),
      supplies.items()[cushion.cell].sunlight,
      shot,
    ),
  )
}

fn draw_rivers(edit pass: RenderPass, world: World, shot: Shot) {
  // Keeping the brighter color hides the joints where threads overlap.
  pass.draw_quads(
    gpu.Buffer.of(rivers.threads(world.rock, world.traffic, world.cushions)),
    :max,
    thread => thread.quad(),
    (pixel, thread) => thread.color_at(pixel.position_2d(), shot),
  )
  pass.draw_quads(
    gpu.Buffer.of(rivers.sparks(world.parcels, world.traffic)),
    :premultiplied,
    spark => spark.quad(),
    (pixel, spark) => spark.color_at(pixel.position_2d(), shot),
  )
}

fn draw_crystals(edit pass: RenderPass, world: World, shot: Shot) {
  pass.draw_quads(
    gpu.Buffer.of(crystals.on_veins(world.rock)),
    :premultiplied,
    crystal => crystal.quad(),
    (pixel, crystal) => crystal.color_at(pixel.position_2d(), shot),
  )
}

fn draw_rain(edit pass: RenderPass, shot: Shot) {
  pass.fill_with_alpha(:premultiplied, pixel => rain.color_at(pixel.position_2d(), shot))
}

fn draw_cracks(edit pass: RenderPass, world: World, shot: Shot) {
  walls = gpu.Buffer.of(cracks.walls(world.rock.market))
  pass.draw_quads(
    walls,
    :alpha,
    cracks.quad,
    (pixel, wall) => cracks.lip_at(wall, pixel.position_2d(), shot),
  )
  pass.draw_quads(
    walls,
    :alpha,
    cracks.quad,
    (pixel, wall) => cracks.gap_at(wall, pixel.position_2d(), shot),
  )
}
