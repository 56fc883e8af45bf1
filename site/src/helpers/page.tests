// Helpers for tests that open the page. They take places on the rock, and not pixels.
//
// Nearly every such test begins with `set_time_limit(480s)`. The page plays 1,100 rounds as it
// opens, and its GPU is drawn in software, so on a busy machine even a short test can reach the
// usual limit of 30 seconds. The longest takes about two minutes, and 480 seconds allows for a
// machine that's four times slower. Stet only accepts the limit as a literal in the test itself, so
// it can't be a constant or go in a helper.
import shading { Vec2, vec2 }
import test_tabs { BrowserTab, css, open_blank_tab, wait }
import ../barter { UpperHand }
import ../lattice { CellId }
import ../scenes { Scene }
import ../world { World }
import ./rocks { cell_under }

pub const canvas = css("canvas")

pub data Color { r: Int, g: Int, b: Int }

pub fn Color.brightness(self) -> Int { @r + @g + @b }

pub fn is_crack(color: Color) -> Bool { color.brightness() < 40 }
pub fn is_crystal(color: Color) -> Bool { color.r > 150 and color.b > 200 }

pub fn open_page(width: Int = 1100, height: Int = 640, is_phone: Bool = false) -> BrowserTab {
  tab = open_blank_tab()
  if is_phone { tab.add_touch_screen() }
  tab.add_gpu()
  tab.resize(width, height)
  tab.set_gpu_drawing(false)
  tab.visit("/")
  wait(50ms)
  tab
}

// Drawing is slow in a test, so it's only on for the two frames before a look.
pub fn redraw(tab: BrowserTab) {
  tab.set_gpu_drawing(true)
  wait(34ms)
}

// Works out by hand where the rock should be: as large as fits, in the middle, and on its side if
// the canvas is tall.
fn pixel_at(tab: BrowserTab, at: Vec2) -> (F64, F64) {
  box = tab.bounding_box(canvas)
  (long, short) = (max(box.width, box.height), min(box.width, box.height))
  scale = min(long / 88, short / 55)
  (along, across) = (long / 2 + (F64(at.x) - 44) * scale, short / 2 + (F64(at.y) - 27.5) * scale)
  if box.height > box.width { (across, along) } else { (along, across) }
}

pub fn color_at(tab: BrowserTab, at: Vec2) -> Color {
  (x, y) = pixel_at(tab, at)
  color = tab.color_at(canvas, x, y)
  Color { r: color.r, g: color.g, b: color.b }
}

// The colors at close steps along a line.
pub fn colors_along(tab: BrowserTab, from: Vec2, to: Vec2) -> List<Color> {
  List.filled_by(16, k => color_at(tab, from.mix(to, F32(k) / 15)))
}

// The color in the middle of a cell, clear of its dark rim.
pub fn cell_color(tab: BrowserTab, at: Vec2) -> Color {
  color_at(tab, lattice.center(cell_under(at)))
}

pub fn point_at(tab: BrowserTab, at: Vec2) {
  (x, y) = pixel_at(tab, at)
  tab.point_at(canvas, x, y)
}

pub fn touch(tab: BrowserTab, at: Vec2) {
  (x, y) = pixel_at(tab, at)
  tab.finger_down(canvas, x, y)
  tab.finger_up()
}

pub fn drag(tab: BrowserTab, tool: Str, from: Vec2, to: Vec2) {
  tab.click(tool)
  point_at(tab, from)
  tab.pointer_down()
  point_at(tab, to)
  tab.pointer_up()
  tab.hover(css("h1"))
}

// A lens that's far from the cell jumps right to it, where a near one would only slide.
pub fn look_at(tab: BrowserTab, cell: CellId) {
  at = lattice.center(cell)
  drag(tab, "Lens", vec2(87, 1), vec2(87, 1))
  drag(tab, "Lens", at, at)
  wait(300ms)
}

// The first cell on the left of the rock, well away from where `look_at` parks the lens.
pub fn find_cell(is_wanted: fn(CellId) -> Bool) -> CellId {
  for cell in 0..lattice.cell_count {
    if lattice.center(cell).x < 60 and is_wanted(cell) { return cell }
  }

  panic("no cell is like that")
}

pub fn round_shown(tab: BrowserTab) -> Int {
  wait(300ms)
  words = tab.texts(css("#round"))[0]
  words.replace("round ", "").replace(",", "").to_int() else panic("it's a number")
}

// The letters of the plots that have a card.
pub fn letters_shown(tab: BrowserTab) -> Text {
  wait(100ms)
  tab.texts(css(".plot h2")).join("")
}

pub fn tool_shown(tab: BrowserTab) -> Text {
  tab.texts(css(".tools [aria-pressed=true]")).join(", ")
}

pub fn upper_hand_shown(tab: BrowserTab) -> Text {
  tab.texts(css(".upper-hand [aria-pressed=true]")).join(", ")
}

// Chooses a rock, and pauses it at round 0. Frames are slow from here on, which saves time.
pub fn open_rock(title: Str, width: Int = 1280, height: Int = 760) -> BrowserTab {
  tab = open_page(width, height)
  tab.set_frame_rate(15)
  tab.type("Rock", title)
  tab.click("Pause")
  tab
}

// Takes a paused page to a later round: first in a hurry, then at the usual speed, and then by
// steps.
pub fn run_until(tab: BrowserTab, round: Int) {
  for rounds_per_second in [240, 60] {
    tab.press("f")
    to_play = round - round_shown(tab) - rounds_per_second / 10
    if to_play <= 0 { continue }
    tab.press("p")
    wait(1s * to_play / rounds_per_second)
    tab.press("p")
  }

  for _ in round_shown(tab)..round { tab.press(".") }

  expect round_shown(tab) == round
}

// Pauses the page, and plays the same rounds here. That gives the world that it should be showing.
pub fn pause_and_replay(tab: BrowserTab) -> World {
  tab.click("Pause")
  var world = World(Scene.hillside.rock())
  world.play(round_shown(tab))
  world
}

// Whether the page's books are those of a rock that has had this upper hand from its first round.
pub fn has_played(tab: BrowserTab, scene: Scene, upper_hand: UpperHand, rounds: Size) -> Bool {
  var world = World(scene.rock())
  world.set_upper_hand(upper_hand)
  world.play(rounds)
  held = world.rock.market.held()
  tab.click("Notes and books")
  tab.texts(css(".books dd"))[4..6]
    == ["{held.sugar.with_commas()} sugar", "{held.minerals.with_commas()} minerals"]
}
