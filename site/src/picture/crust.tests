import math
import shading { Vec2, vec2 }
import test_tabs { css }
import ../census { Census }
import ../helpers/page { Color, color_at, open_page, pause_and_replay, redraw }
import ../lichen { Supply }
import ../rates
import ../world { World }

// How much of the square around a cell its cushion covers, in hundredths of a square unit.
fn area(stock: Stock) -> Int {
  cushion = Cushion { cell: 2800, vigor: vigor(stock, 100) }
  var covered = 0
  for k in 0..400 {
    offset = vec2(F32(k % 20) - 10, (F32(k) / 20).floor() - 10) / 10
    if cushion.outline(center(2800) + offset).0 > 0 { covered += 1 }
  }

  covered
}

test "a starving cell is much smaller than a rich one, which stays within its own walls" {
  (starving, rich) =
    (area(Stock { sugar: 900, minerals: 0 }), area(Stock { sugar: 5000, minerals: 5000 }))
  expect 10 < starving < rich / 2
  expect rich < 100
}

// The hue of a color as an angle, in sixths of a turn from red.
fn hue(color: Color) -> F64 {
  (r, g, b) = (F64(color.r), F64(color.g), F64(color.b))
  ((g - b) * 0.866).atan2(r - (g + b) / 2.0) * 6.0 / math.tau
}

// Cells of a band that are plain to see: settled, in the shade, and with no river or snail on them.
fn quiet_cells(world: World, band: Int) -> List<Vec2> {
  world.cushions.filter_map(cushion => {
    (cell, at) = (cushion.cell, world.rock.lattice.centers[cushion.cell])
    stock = world.rock.market.stocks[cell]
    is_in_band = (rates.level(stock) - F32(band - 6)).abs() < 0.2 and stock.well_being() > 10_000
    is_quiet = world.rock.lattice.ways[cell].all(way => world.traffic.flows[way.border].abs() < 4)
    is_clear =
      world.rock.supplies[cell] == Supply {} and (world.rock.grazers.snails[0].at - at).length() > 5
    if is_in_band and is_quiet and is_clear { some(at) } else { none }
  })
}

test "a cell has the color that the key gives its exchange rate" with test_tabs {
  set_time_limit(480s)
  tab = open_page()
  world = pause_and_replay(tab)
  redraw(tab)
  for (band, key_color) in [
    (3, Color { r: 0x33, g: 0x97, b: 0xdc }),
    (6, Color { r: 0x78, g: 0xc6, b: 0x6e }),
    (9, Color { r: 0xf4, g: 0xb0, b: 0x33 }),
  ] {
    places = quiet_cells(world, band)
    expect (hue(color_at(tab, places[places.size / 2])) - hue(key_color)).abs() < 0.2

    style = tab.attribute(css(".bands .swatch:nth-child({band + 1})"), "style") else ""
    expect style.contains("rgb({key_color.r}, {key_color.g}, {key_color.b})")
  }

  counts = Census.of(world.rock).cells_in_band
  tallest = counts.find(counts.max() else 0) else panic("the most is one of them")
  expect (tab.attribute(css(".bands .swatch:nth-child({tallest + 1})"), "style") else "").contains(
    "height: 100%"
  )
}
