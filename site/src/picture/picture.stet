// Makes a frame: the world, the viewer's brush or lens over it, and a glow around what's bright.
import browser
import gpu
import graphics { Frame, RenderPass, Texture }
import shading { Camera2d, Rgb, Vec2, black, direction, smoothstep, tanh }
import ../area { Area }
import ../lattice
import ../lens { Lens }
import ../viewport { Viewport }
import ../world { World }
import ./close_up
import ./cursor { Ring }
import ./layers { draw_world }
import ./light { Shot }
import ./outlines { Outline }

// What the viewer is holding over the rock. `corner` is that of a plot that's being laid.
pub type Overlay = nothing | brush(Ring) | lens(Lens) | corner(Ring, Area)

pub fn draw(world: World, overlay: Overlay, canvas: HTMLCanvasElement) {
  var frame = Frame(canvas)
  viewport = Viewport.of(canvas)
  scene = render_scene(edit frame, world, overlay, viewport.camera)
  glow = frame.render_to_texture(320, 200, black.opaque(), (edit pass) => {
    pass.fill(pixel => glow_at(scene, pixel.uv, viewport.camera))
  })

  frame.render_to_screen(black, (edit pass) => pass.fill(pixel => {
    uv = viewport.upright(pixel.uv)

    // The curve lets the brightest colors fade gently to white.
    (scene.sample(uv) + glow.sample(uv)).rgb().map(tanh)
  }))
}

// The scene always lies on its long side, and is turned for a tall canvas afterward.
fn render_scene(edit frame: Frame, world: World, overlay: Overlay, camera: Camera2d) -> Texture {
  (width, height) = (max(frame.width, frame.height), min(frame.width, frame.height))
  shot = Shot {
    time: world.time(),
    shower: world.rock.weather.shower(),
    pixel_size: camera.size.y / F32(height),
  }

  magnified = if overlay is :lens(glass) {
    some(render_close_up(edit frame, world, glass, shot))
  } else {
    none
  }

  frame.render_to_texture(width, height, black.opaque(), (edit pass) => {
    pass.camera = camera
    draw_world(edit pass, world, shot)
    draw_outlines(edit pass, outlines.around(world.study.plots), shot)
    if overlay is :corner(_, area) { draw_outlines(edit pass, [outlines.draft(area)], shot) }
    if overlay is :brush(ring) | :corner(ring, _) { draw_ring(edit pass, ring, shot) }
    if overlay is :lens(glass) and magnified is some(view) {
      draw_lens(edit pass, glass, view, shot)
    }
  })
}

// The world is drawn again for the lens, so that it stays sharp.
fn render_close_up(edit frame: Frame, world: World, glass: Lens, wide_shot: Shot) -> Texture {
  side = (2 * lens.radius / wide_shot.pixel_size).to_int_clamped(1, 2048)
  shot = Shot { ..wide_shot, pixel_size: wide_shot.pixel_size / lens.zoom }
  frame.render_to_texture(side, side, black.opaque(), (edit pass) => {
    pass.camera = glass.camera()
    draw_world(edit pass, world, shot)
    draw_outlines(edit pass, outlines.around(world.study.plots), shot)
    pass.draw_quads(
      gpu.Buffer.of(close_up.pies(world.rock, glass)),
      :premultiplied,
      pie => pie.quad(),
      (pixel, pie) => pie.color_at(pixel.position_2d(), shot),
    )
    if lattice.cell_at(glass.at) is some(cell) {
      draw_ring(edit pass, Ring { at: lattice.center(cell), radius: 0.56 }, shot)
    }
  })
}

fn draw_outlines(edit pass: RenderPass, lines: [Outline], shot: Shot) {
  if lines.is_empty() { return }
  items = gpu.Buffer.of(lines)
  pass.draw_quads(
    items,
    :alpha,
    line => line.quad(),
    (pixel, line) => line.shadow_at(pixel.position_2d()),
  )
  pass.draw_quads(
    items,
    :alpha,
    line => line.quad(),
    (pixel, line) => line.line_at(pixel.position_2d(), shot),
  )
}

fn draw_ring(edit pass: RenderPass, ring: Ring, shot: Shot) {
  pass.draw_quads(
    gpu.Buffer.of([ring]),
    :premultiplied,
    item => item.quad(),
    (pixel, item) => item.color_at(pixel.position_2d(), shot),
  )
}

fn draw_lens(edit pass: RenderPass, glass: Lens, view: Texture, shot: Shot) {
  pass.draw_quads(gpu.Buffer.of([glass]), :premultiplied, close_up.lens_quad, (pixel, item) => {
    at = pixel.position_2d()
    close_up.framed(item, view.sample(close_up.magnified_uv(item, at)).rgb(), at, shot)
  })
}

const glow_samples = 32

// Turning by this much each time spreads samples evenly around a point.
const golden_angle: F32 = 2.4

// The light that spills onto a place from the bright things around it.
fn glow_at(scene: Texture, uv: Vec2, camera: Camera2d) -> Rgb {
  var sum = black
  for k in 0..glow_samples {
    offset = direction(F32(k) * golden_angle) * (F32(k) * 1.8 / glow_samples)
    nearby = scene.sample(uv + offset / camera.size).rgb()
    sum += nearby * smoothstep(0.7, 2.6, nearby.r + nearby.g + nearby.b)
  }

  sum * 0.3 / glow_samples
}
