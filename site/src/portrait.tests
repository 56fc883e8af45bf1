import shading { vec2 }
import ./helpers/rocks { cell_under, line, play }
import ./lattice
import ./lichen
import ./scenes { Scene }
import ./stroke { Stroke }

fn title_at(rock: Rock, x: F32, y: F32) -> Str {
  Portrait.of(rock, cell_under(vec2(x, y))).livelihood.title
}

test "the card names each way of making a living" {
  var rock = Rock(1)
  rock.paint(:sun, line(30, 20, 30, 35))
  rock.paint(:vein, line(50, 20, 50, 35))
  rock.paint(:vein, Stroke.dot(vec2(30, 20)))
  expect title_at(rock, 30, 30) == "Bare rock"

  play(edit rock, 900)
  expect title_at(rock, 30, 30) == "A cell in the sun"
  expect title_at(rock, 50, 30) == "A cell on a vein"
  expect title_at(rock, 30, 20) == "A lucky cell"
  expect title_at(rock, 40, 27) == "A middleman"
  expect title_at(rock, 64, 27) == "A newcomer"

  rock.paint(:crack, line(36, -1, 36, 56))
  expect title_at(rock, 40, 27) == "A castaway"
}

// What has to be so for each of the card's stories to be true. A new story fails until it's here.
fn is_true_of(story: Str, rock: Rock, cell: CellId, is_middleman: Bool) -> Bool {
  :living(age) = rock.lichen.patches[cell] else return story == "Nothing lives here at the moment."
  (crop, stock) = (lichen.harvest(rock.supplies[cell]), rock.market.stocks[cell])
  has_no_supply = crop.sugar == 0 and crop.minerals == 0
  has_outgrown_lunch = age > 160 or (stock.sugar > 300 and stock.minerals > 300)
  match story {
    "Its alga makes sugar." => crop.sugar > 0
    "Its fungus gathers minerals." => crop.minerals > 0
    "It has both sunlight and a vein." => crop.sugar > 0 and crop.minerals > 0
    "It came with a packed lunch, and it's too soon to tell whether it can live by trade." =>
      has_no_supply and not has_outgrown_lunch
    "It lives by passing goods along." => has_no_supply and has_outgrown_lunch and is_middleman
    "It's cut off from the sun or the veins, and lives on leftovers and newcomers' lunches." =>
      has_no_supply and has_outgrown_lunch and not is_middleman
    else => false
  }
}

test "on every rock, after a shower and in a dry spell, each card's story is true of its cell" {
  set_time_limit(240s)
  var rock = Scene.all[each(0..Scene.all.size)].rock()
  for round in [2300, 3000] {
    play(edit rock, round - rock.round)
    is_middleman = routes.middlemen(rock)
    for cell in 0..lattice.cell_count by 7 {
      story = Portrait.of(rock, cell).livelihood.story
      expect is_true_of(story, rock, cell, is_middleman[cell])
    }
  }
}
