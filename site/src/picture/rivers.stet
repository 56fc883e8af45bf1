// Rivers of trade: a pale thread across each busy border, and sparks for the parcels that it
// carries.
import shading { Quad, Rgb, Rgba, Vec2, rgb, smoothstep }
import ../barter { Good }
import ../parcels { Parcels }
import ../rock { Rock }
import ../stroke { Stroke }
import ../traffic { Traffic }
import ./crust { Cushion }
import ./light { Shot }

// Less trade than this isn't drawn.
const least_flow: F32 = 7

table spark_color(good: Good) -> Rgb {
  :sugar    => rgb(3.2, 1.3, 0.04)
  :minerals => rgb(0.12, 1.0, 3.6)
}

// `strength` runs from 0 for a trickle toward 1 for a flood.
pub data Thread { path: Stroke, strength: F32, color: Rgb }

pub fn threads(rock: Rock, traffic: Traffic, cushions: [Cushion]) -> List<Thread> {
  var found = List<Thread>()
  for index, border in rock.lattice.borders {
    flow = traffic.flows[index].abs() - least_flow
    if flow <= 0 { continue }
    path = Stroke { from: traffic.bends[border.first], to: traffic.bends[border.second] }
    color = cushions[border.first].band_color() * 1.1 + 0.22
    found.push(Thread { path, strength: flow / (flow + 90), color })
  }

  found
}

fn Thread.radius(self) -> F32 { 0.02 + @strength * 0.24 }

pub fn Thread.quad(self) -> Quad { Quad.stroke(@path.from, @path.to, @radius() + 0.15) }

pub fn Thread.color_at(self, at: Vec2, shot: Shot) -> Rgba {
  cover = shot.coverage(@radius() - @path.distance_to(at))
  @color.opaque() * (cover * smoothstep(-0.25, 0.55, @strength))
}

// A spark's trail runs from its tail to its head.
pub data Spark { trail: Stroke, color: Rgb, brightness: F32 }

pub fn sparks(parcels: Parcels, traffic: Traffic) -> List<Spark> {
  parcels.all.map(parcel => {
    (at, heading) = parcel.course(traffic)

    // Each good keeps to its own side of the river.
    head = at + heading.perpendicular() * 0.13
    Spark {
      trail: Stroke { from: head - heading * 0.55, to: head },
      color: spark_color(parcel.good),
      brightness: parcel.brightness(),
    }
  })
}

pub fn Spark.quad(self) -> Quad { Quad.square(@trail.to, 0.75) }

pub fn Spark.color_at(self, at: Vec2, shot: Shot) -> Rgba {
  nearness = smoothstep(0.75, 0, (at - @trail.to).length())
  cover = shot.coverage(0.14 * nearness - @trail.distance_to(at))

  // A dark halo keeps the spark's color clear against a bright thread.
  halo = smoothstep(0.3, 0.1, @trail.distance_to(at)) * 0.7
  (@color * cover).with_alpha(max(cover, halo)) * (nearness * @brightness)
}
