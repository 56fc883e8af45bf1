// The ring that shows how far a brush reaches.
import shading { Quad, Rgba, Vec2, gray, smoothstep }
import ./light { Shot }

pub data Ring { at: Vec2, radius: F32 }

pub fn Ring.quad(self) -> Quad { Quad.square(@at, @radius + 1) }

// It has a dark edge, so that it shows in the sun too. The color is premultiplied.
pub fn Ring.color_at(self, at: Vec2, shot: Shot) -> Rgba {
  pixels_away = ((at - @at).length() - @radius).abs() / shot.pixel_size
  gray(smoothstep(1.4, 0.4, pixels_away) * 0.8).with_alpha(smoothstep(4, 0, pixels_away) * 0.8)
}
