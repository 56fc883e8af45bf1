// The Plot tool, which remembers a plot's first corner until the viewer chooses the second.
import shading { Vec2 }
import ./gesture { Gesture }
import ./stroke { Stroke }

// This is none unless a plot is half laid.
pub var first_corner: Vec2? = none

// Returns the line from corner to corner, if the gesture finishes a plot.
pub fn follow(gesture: Gesture) -> Stroke? {
  match gesture {
    :press(at) => @first_corner = at
    :shift_arrow(step) => @first_corner = @first_corner else step.from
    :drag(_) => {}
    :release(to) => return Stroke { from: try @first_corner.take(), to }
  }

  none
}

pub fn give_up() { @first_corner = none }
