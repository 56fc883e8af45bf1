// How the rock fits on the canvas.
import browser
import shading { Camera2d, Vec2, vec2 }
import ./area { Area }
import ./lattice { extent }

// On a canvas that's taller than it's wide, x and y change places, so the rock still fills it.
// `width` and `height` are in pixels, along the rock's own axes.
pub data Viewport { camera: Camera2d, is_turned: Bool, width: F32, height: F32 }

pub fn Viewport.of(canvas: HTMLCanvasElement) -> Viewport {
  Viewport(F32(canvas.width), F32(canvas.height))
}

pub fn Viewport.new(canvas_width: F32, canvas_height: F32) -> Viewport {
  width = max(max(canvas_width, canvas_height), 1)
  height = max(min(canvas_width, canvas_height), 1)
  size = vec2(width, height) * max(extent.x / width, extent.y / height)
  camera = Camera2d { top_left: (extent - size) / 2, size }
  Viewport { camera, is_turned: canvas_height > canvas_width, width, height }
}

// Takes a point from (0, 0) to (1, 1) across the canvas to the same range across the camera.
pub fn Viewport.upright(self, uv: Vec2) -> Vec2 {
  if @is_turned { vec2(uv.y, uv.x) } else { uv }
}

pub fn Viewport.upright_area(self, area: Area) -> Area {
  Area { top_left: @upright(area.top_left), bottom_right: @upright(area.bottom_right) }
}

// The place on the rock that's shown at a point from (0, 0) to (1, 1) across the canvas.
pub fn Viewport.place_at(self, uv: Vec2) -> Vec2 { @camera.top_left + @upright(uv) * @camera.size }

expect Viewport(1760, 550).place_at(vec2(0.25, 1)) == vec2(0, 55)
expect Viewport(550, 880).place_at(vec2(1, 0.5)) == vec2(44, 55)
