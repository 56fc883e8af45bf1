// The rock, the terms that it trades on, and all that's kept in order to show it.
import shading { Vec2 }
import ./balance { is_balanced, stays_balanced }
import ./barter { UpperHand }
import ./parcels { Parcels }
import ./picture/crust { Cushion }
import ./plot { Letter }
import ./promises { has_same_goods }
import ./rock { Brush, Rock }
import ./stroke { Stroke }
import ./study { Outcome, Study }
import ./traffic { Traffic, is_dry_at_cracks }

pub type World {
  pub readonly rock: Rock,
  pub readonly upper_hand: UpperHand = :neither,
  pub readonly traffic: Traffic,
  pub readonly parcels: Parcels = Parcels(),
  pub readonly cushions: List<Cushion> = crust.bare(),
  pub readonly study: Study = Study(),
}
  // No river runs across a crack.
  claim is_dry_at_cracks(@traffic, @rock)

  // Whatever the viewer does, every plot's accounts balance.
  claim every watched in @study.plots { is_balanced(watched, @rock.market) }

pub fn World.new(take rock: Rock) -> World { World { traffic: Traffic(rock), rock } }

// Only the upper hand and the places of the plots carry over to the new rock.
pub fn World.start_over(edit self, take rock: Rock) {
  claim identical(@rock, old rock) and @upper_hand == old @upper_hand

  self = World {
    traffic: Traffic(rock),
    study: @study.moved_to(rock),
    upper_hand: @upper_hand,
    rock,
  }
}

// Plays some rounds of trade. At the usual speed there are 60 in a second.
pub fn World.play(edit self, rounds: Size) {
  claim @rock.round == old @rock.round + rounds and @rock.market.cracks == old @rock.market.cracks

  // Plots only watch: the rock ends up just as it would by itself.
  claim identical(@rock, played_alone(old @rock, old @upper_hand, rounds))
  claim @upper_hand == old @upper_hand

  if rounds == 0 { return }
  for done in 0..rounds {
    invariant identical(@rock, played_alone(old @rock, @upper_hand, done))

    spec before = @rock.market
    spec plots_before = @study.plots
    @rock.play_round(@upper_hand)
    @study.record(@rock)
    prove every k, watched in @study.plots { is_balanced(watched, @rock.market) } by {
      stays_balanced(@rock.deals, before, @rock.market, plots_before[k], watched)
    }

    @traffic.record(@rock)
    @parcels.play_round(@rock, @traffic)
  }

  @traffic.straighten(@rock)
  crust.follow(edit @cushions, @rock, 1 - (F32(rounds) * -0.1).exp())
}

spec fn played_alone(start: Rock, upper_hand: UpperHand, rounds: Int) -> Rock {
  if rounds <= 0 {
    start
  } else {
    after_round(played_alone(start, upper_hand, rounds - 1), upper_hand)
  }
}

fn after_round(take alone: Rock, upper_hand: UpperHand) -> Rock {
  alone.play_round(upper_hand)
  alone
}

pub fn World.paint(edit self, brush: Brush, stroke: Stroke) {
  claim has_same_goods(@rock.market, old @rock.market)
  claim identical(@study.plots, old @study.plots)

  @rock.paint(brush, stroke)
  @traffic.stop_at_cracks(@rock)
  @study.mark(@rock.round)
}

pub fn World.set_upper_hand(edit self, chosen: UpperHand) {
  // It moves no goods and restarts nothing.
  claim identical(self, World { ..old self, upper_hand: chosen, study: @study })
  claim identical(@study.plots, old @study.plots)

  if chosen == @upper_hand { return }
  @upper_hand = chosen
  @study.mark(@rock.round)
}

pub fn World.start_shower(edit self) { @rock.start_shower() }

pub fn World.add_snail(edit self, at: Vec2) { @rock.add_snail(at) }

pub fn World.lay_plot(edit self, drag: Stroke) -> Outcome { @study.lay(drag, @rock) }

pub fn World.remove_plot(edit self, letter: Letter) { @study.remove(letter) }

pub fn World.count_from_now(edit self) { @study.count_from_now(@rock) }

// The seconds that have passed on the rock.
pub fn World.time(self) -> F32 { F32(@rock.round) / 60 }
