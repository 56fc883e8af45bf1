// The rock, and all that's kept in order to show it.
import ./picture/crust { Cushion }
import ./rock { Rock }

pub type World { pub readonly rock: Rock, pub readonly cushions: List<Cushion> }

pub fn World.new(take rock: Rock) -> World { World { rock, cushions: crust.bare() } }

// Plays some rounds of trade. At the usual speed there are 60 in a second.
pub fn World.play(edit self, rounds: Size) {
  for _ in 0..rounds { @rock.play_round() }

  crust.follow(edit @cushions, @rock, 1 - (F32(rounds) * -0.1).exp())
}

// The seconds that have passed on the rock.
pub fn World.time(self) -> F32 { F32(@rock.round) / 60 }
