// The light that everything on the rock is seen by.
import gpu
import shading { Rgb, Vec2, floor, fract, noise, rgb, saturate, smoothstep, vec2 }
import ../lattice { beyond_edge, cell_in_row, row_height }
import ../lichen { Supply }
import ../weather { Shower }

const skylight = rgb(0.6, 0.66, 0.76)
const sunshine = rgb(1.5, 1.15, 0.22)

// The light comes from the top left.
pub const toward_light = vec2(-0.6, -0.8)

// What a shader needs to know about the picture. `pixel_size` is in the rock's units.
pub data Shot { time: F32, shower: Shower, pixel_size: F32 }

// How much of a pixel a shape covers, given how far inside the shape the pixel's center is.
pub fn Shot.coverage(self, inside: F32) -> F32 { saturate(inside / @pixel_size + 0.5) }

// The light on a surface that tilts toward `slope`.
pub fn light_on(slope: Vec2, sunlight: F32) -> Rgb {
  (skylight + sunshine * sunlight) * max(1 + slope.dot(toward_light), 0.15)
}

// Blends the supplies of the four cells around a place.
pub fn supply_at(supplies: gpu.Buffer<Supply>, at: Vec2) -> Supply {
  row = at.y / row_height
  both =
    along_row(supplies, floor(row), at.x).mix(along_row(supplies, floor(row) + 1, at.x), fract(row))
  Supply { sunlight: both.x, ore: both.y }
}

fn along_row(supplies: gpu.Buffer<Supply>, row: F32, x: F32) -> Vec2 {
  (left, right) = (supplies.items()[cell_in_row(row, x)], supplies.items()[cell_in_row(row, x + 1)])
  vec2(left.sunlight, left.ore).mix(vec2(right.sunlight, right.ore), fract(x + row / 2))
}

// The haze that hangs in a patch of sun, with a shimmering line around it.
pub fn sun_haze(at: Vec2, sunlight: F32, shot: Shot) -> Rgb {
  dapples = noise(at * 0.45 + shot.time * 0.25) * noise(at * 0.6 - shot.time * 0.2)
  halo = smoothstep(0.14, 0, (sunlight - 0.2).abs())
  on_boulder = smoothstep(0, -1, beyond_edge(at))
  sunshine * on_boulder * (sunlight * (0.08 + dapples * 0.3) + halo * (0.1 + dapples * 0.3))
}
