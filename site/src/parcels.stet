// A few of the goods are marked, so that the viewer can see which way they go. Each parcel follows
// the real trade from cell to cell. None is counted in any stock.
import shading { Vec2, saturate }
import ./barter { Good }
import ./dice { Dice }
import ./lattice { CellId, Way, cell_count }
import ./rock { Rock }
import ./traffic { Traffic }

const cells_per_round: F32 = 0.085
const rounds_of_life = 130

// Each round looks at this many borders, and is likelier to mark a parcel where there's more trade.
const tries_per_round = 200
const busy_flow: F32 = 300

// A parcel is crossing the cell `here`. `progress` runs from 0, where it came in from the cell
// `behind`, to 1, where it will leave by `ahead`.
pub data Parcel {
  good: Good,
  behind: CellId,
  here: CellId,
  ahead: Way,
  progress: F32 = 0,
  age: Size = 0,
}

pub type Parcels { pub readonly all: List<Parcel> = [], dice: Dice = Dice(2) }

pub fn Parcels.new() -> Parcels { Parcels {} }

pub fn Parcels.play_round(edit self, rock: Rock, traffic: Traffic) {
  for _ in 0..tries_per_round { @try_marking(rock, traffic) }

  for edit parcel in @all { parcel.advance(rock, traffic, edit @dice) }

  @all.retain(parcel => parcel.age < rounds_of_life)
}

fn Parcels.try_marking(edit self, rock: Rock, traffic: Traffic) {
  cell = (@dice.roll() * F32(cell_count)).to_int_clamped(0, cell_count - 1)
  way = @dice.pick(rock.lattice.ways[cell]) else return
  sugar_flow = traffic.outflow(:sugar, cell, way)
  if not @dice.chance((sugar_flow.abs() / busy_flow).sqrt() - 0.15) { return }

  good: Good = if sugar_flow > 0 { :sugar } else { :minerals }
  ahead = way_onward(good, way.neighbor, rock, traffic, @dice.roll()) else return
  @all.push(Parcel { good, behind: cell, here: way.neighbor, ahead, progress: @dice.roll() })
}

// A parcel's journey ends early at a crack, or in a cell that passes none of its good on.
fn Parcel.advance(edit self, rock: Rock, traffic: Traffic, edit dice: Dice) {
  @age += 1
  @progress += cells_per_round
  if @progress < 1 { return }

  next = @ahead.neighbor
  onward = way_onward(@good, next, rock, traffic, dice.roll())
  if onward is some(ahead) and not rock.market.cracks[@ahead.border] {
    (@behind, @here, @ahead, @progress) = (@here, next, ahead, @progress - 1)
  } else {
    @age = rounds_of_life
  }
}

// Chooses a way out of a cell by a roll from 0 to 1, in proportion to how much of the good takes
// it.
fn way_onward(good: Good, cell: CellId, rock: Rock, traffic: Traffic, roll: F32) -> Way? {
  var total: F32 = 0
  for way in rock.lattice.ways[cell] { total += max(traffic.outflow(good, cell, way), 0) }

  if total < 2 { return none }
  var left = roll * total
  for way in rock.lattice.ways[cell] {
    left -= max(traffic.outflow(good, cell, way), 0)
    if left < 0 { return way }
  }

  none
}

// Where the parcel is, and which way it's heading. It rounds each bend in a curve.
pub fn Parcel.course(self, traffic: Traffic) -> (Vec2, Vec2) {
  bend = traffic.bends[@here]
  entering = traffic.bends[@behind].mix(bend, 0.5 + @progress / 2)
  leaving = bend.mix(traffic.bends[@ahead.neighbor], @progress / 2)
  (entering.mix(leaving, @progress), (leaving - entering).normalize_or_zero())
}

// A parcel fades in and out.
pub fn Parcel.brightness(self) -> F32 { saturate(F32(min(@age, rounds_of_life - @age)) / 15) }
