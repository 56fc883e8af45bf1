// A hand lens, which lies on the rock and magnifies what's under it.
import shading { Camera2d, Vec2, vec2 }
import ./lattice { extent }

pub const radius: F32 = 11
pub const zoom: F32 = 3.6

pub data Lens { at: Vec2 }

// The square of rock that fills the lens.
pub fn Lens.camera(self) -> Camera2d {
  reach = radius / zoom
  Camera2d { top_left: @at - reach, size: vec2(reach, reach) * 2 }
}

// Centers the lens on whatever is seen at a place, which may be through the lens itself.
pub fn Lens.center_on(edit self, place: Vec2) {
  offset = place - @at
  @slide(if offset.length() < radius { offset / zoom } else { offset })
}

pub fn Lens.slide(edit self, offset: Vec2) { @at = (@at + offset).max(Vec2.zero()).min(extent) }

// Moves the lens as one press of an arrow key does. A whole step would pass over some cells.
pub fn Lens.step(edit self, direction: Vec2) { @slide(direction / 2) }
