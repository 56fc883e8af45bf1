// One straight piece of a line that the viewer draws.
import shading { Vec2, saturate }

pub data Stroke { from: Vec2, to: Vec2 }

pub fn Stroke.dot(at: Vec2) -> Stroke { Stroke { from: at, to: at } }

pub fn Stroke.middle(self) -> Vec2 { @from.mix(@to, 0.5) }

pub fn Stroke.distance_to(self, at: Vec2) -> F32 {
  span = @to - @from
  along = saturate((at - @from).dot(span) / max(span.length_squared(), 1e-9))
  (at - @from.mix(@to, along)).length()
}

// Where an end of one lies exactly on the other, this stroke counts as a hair farther to the right
// and down. So a line that bends at the very center of a cell still passes on one side of it.
pub fn Stroke.crosses(self, other: Stroke) -> Bool {
  @side_of(other.from, nudge: -1) != @side_of(other.to, nudge: -1)
    and other.side_of(@from, nudge: 1) != other.side_of(@to, nudge: 1)
}

// Which side of the stroke's line a point is on. A point on the line goes by where the nudge would
// take it.
fn Stroke.side_of(self, at: Vec2, nudge: F64) -> Bool {
  span = @to.to_f64() - @from.to_f64()
  turn = span.cross(at.to_f64() - @from.to_f64())
  if turn != 0 { return turn > 0 }
  (if span.y != 0 { -span.y } else { span.x }) * nudge > 0
}
