// All the plots on a rock. It's only ever given the rock to read.
import ./area { Area }
import ./balance { has_counted }
import ./history { is_on_chart }
import ./plot { Letter, Plot, cells_in }
import ./rock { Rock }
import ./stroke { Stroke }

// A finger never holds quite still, so a drag that's shorter than this is a tap.
const shortest_drag: F32 = 0.5

// What came of a drag with the Plot tool.
pub type Outcome = laid | nothing_to_lay | no_room

// The plots are in the order of their letters. `marks` has the rounds at which the viewer used a
// brush or changed the upper hand, with the oldest first.
pub type Study { pub readonly plots: List<Plot> = [], pub readonly marks: List<Size> = [] }
  claim every k in 1..@plots.size { Int(@plots[k - 1].letter) < Int(@plots[k].letter) }

pub fn Study.new() -> Study { Study {} }

// The same plots on a new rock, with fresh accounts and an empty chart.
pub fn Study.moved_to(self, rock: Rock) -> Study {
  Study { plots: @plots.map(watched => watched.moved_to(rock)) }
}

fn is_tap(drag: Stroke) -> Bool { (drag.to - drag.from).length() < shortest_drag }

// Whether a drag lays a plot, if there's room for one.
pub fn marks_out_plot(drag: Stroke) -> Bool {
  not is_tap(drag) and cells_in(Area.between(drag.from, drag.to)).has(true)
}

pub fn Study.lay(edit self, drag: Stroke, rock: Rock) -> Outcome {
  claim result == :no_room or (result == :laid) == marks_out_plot(drag)

  // A drag never disturbs the plots that are already there.
  claim result == :laid or identical(self, old self)
  claim every other in old @plots {
    any kept in @plots { identical(kept, other) }
  }

  if is_tap(drag) { return :nothing_to_lay }
  letter = Letter.all.first_where(free => not @plots.any(other => other.letter == free))
    else return :no_room
  laid = Plot.lay(letter, Area.between(drag.from, drag.to), rock) else return :nothing_to_lay
  @plots.insert(@plots.count(other => Int(other.letter) < Int(letter)), laid)
  :laid
}

pub fn Study.remove(edit self, letter: Letter) { @plots.retain(other => other.letter != letter) }

pub fn Study.count_from_now(edit self, rock: Rock) {
  for edit watched in @plots { watched.count_from_now(rock) }
}

// Adds the rock's latest round.
pub fn Study.record(edit self, rock: Rock) {
  claim @plots.size == old @plots.size
  claim every k, watched in @plots { has_counted(rock.deals, (old @plots)[k], watched) }

  for edit watched in @plots { watched.record(rock) }

  @marks.retain(round => is_on_chart(round, rock.round))
}

pub fn Study.mark(edit self, round: Size) {
  if @marks.last() != round { @marks.push(round) }
}
