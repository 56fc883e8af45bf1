// Makes a frame: the world, the viewer's brush or lens over it, and a glow around what's bright.
import browser
import gpu
import graphics { Frame, RenderPass, Texture }
import shading { Camera2d, Rgb, Vec2, black, direction, smoothstep, tanh, transparent }
import ../area { Area }
import ../lattice
import ../lens { Lens }
import ../viewport { Viewport }
import ../world { World }
import ./close_up
import ./cursor { Ring }
import ./layers { draw_world }
import ./light { Shot }
import ./outlines { Outline }
import ./tags

// What the viewer is holding over the rock. `corner` is that of a plot that's being laid.
pub type Overlay = nothing | brush(Ring) | lens(Lens) | corner(Ring, Area)

pub fn draw(world: World, overlay: Overlay, canvas: HTMLCanvasElement) {
  var frame = Frame(canvas)
  viewport = Viewport.of(canvas)
  shot = Shot {
    time: world.time(),
    shower: world.rock.weather.shower(),
    pixel_size: viewport.camera.size.y / viewport.height,
  }

  scene = render_scene(edit frame, world, overlay, viewport.camera, shot)
  glow = frame.render_to_texture(320, 200, black.opaque(), (edit pass) => {
    pass.fill(pixel => glow_at(scene, pixel.uv, viewport.camera))
  })

  frame.render_to_screen(black, (edit pass) => {
    pass.fill(pixel => {
      uv = viewport.upright(pixel.uv)

      // The curve lets the brightest colors fade gently to white.
      (scene.sample(uv) + glow.sample(uv)).rgb().map(tanh)
    })

    draw_plots(edit pass, world, overlay, viewport, shot)
  })
}

// The scene always lies on its long side, and is turned for a tall canvas afterward.
fn render_scene(
  edit frame: Frame,
  world: World,
  overlay: Overlay,
  camera: Camera2d,
  shot: Shot,
) -> Texture {
  (width, height) = (max(frame.width, frame.height), min(frame.width, frame.height))
  magnified = if overlay is :lens(glass) {
    some(render_close_up(edit frame, world, glass, shot))
  } else {
    none
  }

  frame.render_to_texture(width, height, black.opaque(), (edit pass) => {
    pass.camera = camera
    draw_world(edit pass, world, shot)
    if overlay is :brush(ring) | :corner(ring, _) { draw_ring(edit pass, ring, shot) }
    if overlay is :lens(glass) and magnified is some(view) {
      draw_lens(edit pass, glass, view, shot)
    }
  })
}

// The world is drawn again for the lens, so that it stays sharp.
fn render_close_up(edit frame: Frame, world: World, glass: Lens, wide_shot: Shot) -> Texture {
  side = (2 * lens.radius / wide_shot.pixel_size).to_int_clamped(1, 2048)
  shot = Shot { ..wide_shot, pixel_size: wide_shot.pixel_size / lens.zoom }
  frame.render_to_texture(side, side, black.opaque(), (edit pass) => {
    pass.camera = glass.camera()
    draw_world(edit pass, world, shot)
    draw_outlines(edit pass, outlines.around(world.study.plots), shot)
    pass.draw_quads(
      gpu.Buffer.of(close_up.pies(world.rock, glass)),
      :premultiplied,
      pie => pie.quad(),
      (pixel, pie) => pie.color_at(pixel.position_2d(), shot),
    )
    if lattice.cell_at(glass.at) is some(cell) {
      draw_ring(edit pass, Ring { at: lattice.center(cell), radius: 0.56 }, shot)
    }
  })
}

// Plots are drawn straight onto the screen, so that they don't glow and their letters are upright.
fn draw_plots(
  edit pass: RenderPass,
  world: World,
  overlay: Overlay,
  viewport: Viewport,
  shot: Shot,
) {
  pass.camera = Camera2d {
    top_left: viewport.upright(viewport.camera.top_left),
    size: viewport.upright(viewport.camera.size),
  }

  var lines = outlines.around(world.study.plots)
  if overlay is :corner(_, area) { lines.push(outlines.draft(area)) }
  for edit line in lines { line.area = viewport.upright_area(line.area) }

  // The lens has its own, magnified lines. A tag shows on top of it, except at its very middle.
  var lens_at: Vec2? = none
  var letters = tags.on(world.study.plots, viewport)
  if overlay is :lens(glass) {
    middle = viewport.upright(glass.at)
    lens_at = middle
    letters.retain(tag => (tag.at - middle).length() > lens.zoom)
  }

  draw_outlines(edit pass, lines, shot, lens_at: lens_at)
  if letters.is_empty() { return }
  pass.draw_quads(
    gpu.Buffer.of(letters),
    :alpha,
    tag => tag.quad(),
    (pixel, tag) => tag.color_at(pixel.position_2d(), shot),
  )
}

// Nothing is drawn under the lens, if there is one.
fn draw_outlines(edit pass: RenderPass, lines: [Outline], shot: Shot, lens_at: Vec2? = none) {
  if lines.is_empty() { return }
  items = gpu.Buffer.of(lines)
  for is_shadow in [true, false] {
    pass.draw_quads(
      items,
      :alpha,
      line => line.quad(),
      (pixel, line) => {
        at = pixel.position_2d()
        if lens_at is some(middle) and (at - middle).length() < lens.radius { return transparent }
        if is_shadow { line.shadow_at(at) } else { line.line_at(at, shot) }
      },
    )
  }
}

fn draw_ring(edit pass: RenderPass, ring: Ring, shot: Shot) {
  pass.draw_quads(
    gpu.Buffer.of([ring]),
    :premultiplied,
    item => item.quad(),
    (pixel, item) => item.color_at(pixel.position_2d(), shot),
  )
}

fn draw_lens(edit pass: RenderPass, glass: Lens, view: Texture, shot: Shot) {
  pass.draw_quads(gpu.Buffer.of([glass]), :premultiplied, close_up.lens_quad, (pixel, item) => {
    at = pixel.position_2d()
    close_up.framed(item, view.sample(close_up.magnified_uv(item, at)).rgb(), at, shot)
  })
}

const glow_samples = 32

// Turning by this much each time spreads samples evenly around a point.
const golden_angle: F32 = 2.4

// The light that spills onto a place from the bright things around it.
fn glow_at(scene: Texture, uv: Vec2, camera: Camera2d) -> Rgb {
  var sum = black
  for k in 0..glow_samples {
    offset = direction(F32(k) * golden_angle) * (F32(k) * 1.8 / glow_samples)
    nearby = scene.sample(uv + offset / camera.size).rgb()
    sum += nearby * smoothstep(0.7, 2.6, nearby.r + nearby.g + nearby.b)
  }

  sum * 0.3 / glow_samples
}
