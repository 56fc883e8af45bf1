import shading { vec2 }
import ./helpers/rocks { line }

const on_boulder = line(30, 20, 40, 30)
const off_boulder = line(0, 0, 2, 2)

// The rock has these plots, and then the orders are given with no frame between them.
fn is_work_after(plots: [Letter], orders: [Order]) -> Bool {
  var work = Work()
  work.settle(plots)
  for order in orders { work.follow(order) }

  not work.is_empty()
}

test "painting is work until the rock starts over, and snails, rain and the upper hand aren't" {
  expect is_work_after([], [:paint(:eraser, off_boulder)])
  expect not is_work_after([], [:paint(:sun, on_boulder), :start_over(:maze)])
  expect not is_work_after([], [:add_snail(vec2(30, 20)), :rain, :set_upper_hand(:sugar_sellers)])
}

test "a plot is work from the drag that lays it until it's removed or the rock is changed" {
  expect is_work_after([], [:lay_plot(on_boulder), :start_over(:maze)])
  expect not is_work_after([], [:lay_plot(off_boulder), :lay_plot(Stroke.dot(vec2(30, 20)))])
  expect is_work_after([:a, :b], [:remove_plot(:a), :remove_plot(:a)])
  expect not is_work_after([:a, :b], [:remove_plot(:b), :remove_plot(:a)])
  expect not is_work_after([:a], [:lay_plot(on_boulder), :change_rock(:maze)])
}

test "once a drag has been carried out, only the plot that it laid counts" {
  var work = Work()
  work.follow(:lay_plot(on_boulder))
  work.settle([:a])
  expect not work.is_empty()

  work.follow(:remove_plot(:a))
  expect work.is_empty()
}
