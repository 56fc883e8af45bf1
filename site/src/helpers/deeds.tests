// What a viewer can do to a world, for tests that draw their deeds at random.
import shading { Vec2, vec2 }
import ../barter { UpperHand }
import ../plot { Letter }
import ../rock { Brush, Rock }
import ../stroke { Stroke }
import ../study { Outcome }
import ../world { World }
import ./rocks { line }

// A place on the rock or off it.
pub data Place { x: i8, y: i8 }

pub fn Place.at(self) -> Vec2 { vec2(44 + F32(@x) * 0.4, 27 + F32(@y) * 0.3) }

pub fn Place.line_to(self, other: Place) -> Stroke { Stroke { from: @at(), to: other.at() } }

pub type Deed =
  | lay(Place, Place)
  | remove(Letter)
  | count_from_now
  | paint(Brush, Place, Place)
  | snail(Place)
  | rain
  | set_upper_hand(UpperHand)
  | start_over
  | wait(u8)

// The sun and the vein are so close that trade starts within a few deeds.
pub fn busy_rock() -> Rock {
  var rock = Rock(1)
  rock.paint(:sun, line(38, 20, 38, 35))
  rock.paint(:vein, line(46, 20, 46, 35))
  rock
}

// Only laying a plot has an outcome.
pub fn carry_out(deed: Deed, edit world: World) -> ignorable Outcome? {
  match deed {
    :lay(from, to) => return world.lay_plot(from.line_to(to))
    :remove(letter) => world.remove_plot(letter)
    :count_from_now => world.count_from_now()
    :paint(brush, from, to) => world.paint(brush, from.line_to(to))
    :snail(place) => world.add_snail(place.at())
    :rain => world.start_shower()
    :set_upper_hand(chosen) => world.set_upper_hand(chosen)
    :start_over => world.start_over(busy_rock())
    :wait(rounds) => world.play(rounds)
  }

  none
}
