// What the chart remembers of one plot.

pub const rounds_per_point = 60
pub const rounds_on_chart = 10_800

// `trade` is the units of both goods that came in during the 60 rounds before the point.
pub data Point { round: Size, well_being: Int, cells_alive: Int, trade: Int }

// `trade` is what has come in toward the next point. The oldest point comes first.
pub type History { laid_at: Size, trade: Int = 0, pub readonly points: List<Point> = [] }

pub fn History.new(laid_at: Size) -> History { History { laid_at } }

pub fn History.add_trade(edit self, units: Int) { @trade += units }

// Ends a stretch of 60 rounds. It only makes a point if the plot was there for all of them.
pub fn History.end_stretch(edit self, round: Size, well_being: Int, cells_alive: Int) {
  trade = replace(edit @trade, 0)
  if round - @laid_at < rounds_per_point { return }
  @points.push(Point { round, well_being, cells_alive, trade })
  @points.retain(point => is_on_chart(point.round, round))
}

pub fn is_on_chart(round: Size, now: Size) -> Bool { now - round < rounds_on_chart }
