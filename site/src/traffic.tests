import ./helpers/rocks { play }
import ./scenes { Scene }

test "the rivers show each swap on its own border, and in the direction that each good went" {
  var rock = Scene.hillside.rock()
  play(edit rock, 400)
  var traffic = Traffic(rock)
  traffic.record(rock)
  expect traffic.flows.count(flow => flow != 0) == rock.deals.size > 1000
  for deal in rock.deals {
    size = F32(deal.swap.sugar * deal.swap.minerals).sqrt() / 25
    (onward, back) = (
      Way { border: deal.border, neighbor: deal.mineral_seller },
      Way { border: deal.border, neighbor: deal.sugar_seller },
    )

    expect (traffic.outflow(:sugar, deal.sugar_seller, onward) - size).abs() < 0.001
    expect (traffic.outflow(:minerals, deal.mineral_seller, back) - size).abs() < 0.001
  }
}

test "a river fades once its swaps stop" {
  var rock = Scene.hillside.rock()
  play(edit rock, 400)
  var traffic = Traffic(rock)
  traffic.record(rock)
  before = copy traffic.flows
  traffic.record(Rock(1))
  expect before.any(flow => flow > 1)
  for border, flow in traffic.flows { expect (flow - before[border] * 0.96).abs() < 0.001 }
}
