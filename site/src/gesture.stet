// One thing that the viewer does on the rock, whichever tool is in hand.
import shading { Vec2 }
import ./stroke { Stroke }

// A drag always comes after a press, but Shift with an arrow key draws without one.
pub type Gesture = press(Vec2) | drag(Stroke) | shift_arrow(Stroke) | release(Vec2)

// What a brush paints.
pub fn Gesture.stroke(self) -> Stroke? {
  match self {
    :press(at) => Stroke.dot(at)
    :drag(stroke) | :shift_arrow(stroke) => stroke
    :release(_) => none
  }
}
