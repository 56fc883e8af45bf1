// Draws the world, from the stone upward.
import browser
import gpu
import graphics { Frame, RenderPass }
import shading { Camera2d, black }
import ../lichen { Supply }
import ../viewport { Viewport }
import ../world { World }
import ./light { Shot, supply_at }
import ./stone

pub fn draw(world: World, canvas: HTMLCanvasElement) {
  var frame = Frame(canvas)
  viewport = Viewport(F32(frame.width), F32(frame.height))
  (width, height) = (max(frame.width, frame.height), min(frame.width, frame.height))
  scene = frame.render_to_texture(width, height, black.opaque(), (edit pass) => {
    draw_scene(edit pass, world, viewport.camera, viewport.height)
  })

  frame.render_to_screen(black, (edit pass) => {
    pass.fill(pixel => pixel.sample(scene, viewport.upright(pixel.uv)).rgb())
  })
}

fn draw_scene(edit pass: RenderPass, world: World, camera: Camera2d, height_in_pixels: F32) {
  shot = Shot { time: 0, pixel_size: camera.size.y / height_in_pixels }
  supplies = gpu.Buffer.of(world.rock.supplies)
  pass.camera = camera
  pass.fill(
    pixel => stone.color_at(pixel.position_2d(), supply_at(supplies, pixel.position_2d()), shot)
  )
  pass.draw_quads(
    gpu.Buffer.of(world.cushions.filter(cushion => cushion.is_visible())),
    :premultiplied,
    cushion => cushion.quad(),
    (pixel, cushion) => cushion.color_at(
      pixel.position_2d(),
      supplies.items()[cushion.cell].sunlight,
      shot,
    ),
  )
}
