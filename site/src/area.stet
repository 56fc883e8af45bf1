// A rectangle on the rock.
import shading { Vec2 }
import ./lattice { extent }

pub data Area { top_left: Vec2, bottom_right: Vec2 }

// The corners may be any two that are opposite. A drag can go on past the edge of the picture,
// where there are no cells, so the area stops there.
pub fn Area.between(corner: Vec2, opposite: Vec2) -> Area {
  Area {
    top_left: corner.min(opposite).max(Vec2.zero()),
    bottom_right: corner.max(opposite).min(extent),
  }
}

pub fn Area.has(self, at: Vec2) -> Bool {
  @top_left.x <= at.x <= @bottom_right.x and @top_left.y <= at.y <= @bottom_right.y
}

pub fn Area.middle(self) -> Vec2 { @top_left.mix(@bottom_right, 0.5) }

pub fn Area.size(self) -> Vec2 { @bottom_right - @top_left }
