// The lichen's cells. Each is a little cushion, whose color is its exchange rate. A rich one swells
// until it presses against its neighbors.
import shading { Quad, Rgb, Rgba, Vec2, exp, ln, mix, noise, random, rgb, smoothstep, srgb }
import ../barter { Stock }
import ../lattice { CellId, cell_count, center, neighbor }
import ../rates { band_at, band_colors }
import ../rock { Rock }
import ./light { Shot, light_on }

const colors: List<Rgb> = band_colors.map(hex => srgb(hex))
const withered = rgb(0.1, 0.1, 0.085)

// These follow a cell's real state smoothly. `vigor` is 0 for bare rock and 1 for the richest
// cells.
pub data Cushion { cell: CellId, vigor: F32 = 0, level: F32 = 0 }

pub fn bare() -> List<Cushion> { List.filled_by(cell_count, cell => Cushion { cell }) }

// Moves each cushion part of the way, from 0 to 1, toward the state of its cell.
pub fn follow(edit cushions: [Cushion], rock: Rock, part: F32) {
  for edit cushion in cushions {
    :living(age) = rock.lichen.patches[cushion.cell] else {
      cushion.vigor *= 1 - part
      continue
    }

    stock = rock.market.stocks[cushion.cell]
    cushion.vigor = mix(cushion.vigor, vigor(stock, age), part)
    cushion.level = mix(cushion.level, rates.level(stock), part)
  }
}

// A new cell takes a couple of seconds to fill out.
fn vigor(stock: Stock, age: Size) -> F32 {
  (0.1 + ln(1 + F32(stock.well_being()).sqrt() / 25) / 6) * min(F32(age + 3) / 18, 1)
}

pub fn Cushion.is_visible(self) -> Bool { @vigor > 0.02 }

pub fn Cushion.band_color(self) -> Rgb { colors[band_at(@level)] }

pub fn Cushion.quad(self) -> Quad { Quad.square(center(@cell), 0.75) }

pub fn Cushion.color_at(self, at: Vec2, sunlight: F32, shot: Shot) -> Rgba {
  (inside, outward) = @outline(at)
  slope = outward * smoothstep(0.24, 0, inside) * 0.55
  mottle = 0.78 + random(@cell) * 0.24 + noise(at * 7) * 0.2
  hue = withered.mix(@band_color(), smoothstep(0.05, 0.5, @vigor))
  lit = hue * light_on(slope, sunlight * 0.55) * mottle * (0.3 + @vigor * 0.55)

  // A dark rim parts each cell from the next, as in a map lichen.
  rim = smoothstep(-0.13, 0, inside) * smoothstep(0.02, 0.3, @vigor) * 0.6
  cover = shot.coverage(inside)
  (lit * cover).with_alpha(max(cover, rim))
}

// How far inside the cushion a place is, and which way is out. The cushion is a disk that's trimmed
// halfway to each neighbor, and the weights round off its corners.
fn Cushion.outline(self, at: Vec2) -> (F32, Vec2) {
  sharpness: F32 = 16
  middle = center(@cell)
  offset = at - middle
  var total = exp((offset.length() - @vigor.sqrt() * 0.95) * sharpness)
  var outward = offset.normalize_or_zero() * total
  for side in 0..6 {
    across = center(neighbor(@cell, side)) - middle
    toward = across.normalize_or_zero()
    weight = exp((offset - across / 2).dot(toward) * sharpness)
    total += weight
    outward += toward * weight
  }

  (-ln(total) / sharpness - 0.025, outward / total)
}
