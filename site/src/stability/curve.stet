// Her curve of righting levers: she's set upright in a calm, and heeled a degree at a time.
import vectors { vec2 }
import ../grid { Tile, rows, tile_meters }
import ../hull { half_beam }
import ../layout { Layout }
import ../motion { Motion }
import ../swell { Swell, Weather }
import ./basins
import ./loading { Loading, Weight }
import ./water { Compartment, Water, are_undivided, is_kept }

pub const widest_heel = 60

// Whole degrees to starboard.
pub type Heel = Int where -widest_heel <= it <= widest_heel

pub table Side | sign: Int {
  port         | -1
  starboard    | 1
}

// How she is at one heel. A lever is in meters, and turns her to port if it's positive. The solid
// one has her water where it settled upright.
pub data Station { lever: F64, solid_lever: F64, has_sunken_sill: Bool }

// The plot's two lines, for her water running free and for it solid.
pub type Line = free | solid

pub fn Station.lever_on(self, line: Line) -> F64 {
  if line == :solid { @solid_lever } else { @lever }
}

// The stations run from port to starboard.
pub data Curve { stations: List<Station> } where stations.size == 2 * widest_heel + 1

pub fn Curve.at(self, heel: Heel) -> Station { @stations[heel + widest_heel] }

pub fn Curve.of(loading: Loading) -> Curve {
  compartments = loading.water.compartments(loading.layout)
  var upright = copy loading.water
  upright.rearrange(compartments, basins.settle(upright, compartments, 0))
  solid = loading.weigh(upright)

  Curve {
    stations: heel_over(loading, compartments, upright, :port).reversed()
      + [Station.of(0, loading.layout, solid, solid)]
      + heel_over(loading, compartments, upright, :starboard),
  }
}

// The stations on one side, from 1° outward. The water goes on from where the last one left it.
fn heel_over(
  loading: Loading,
  compartments: [Compartment],
  upright: Water,
  side: Side,
) -> List<Station> {
  proved require are_undivided(loading.layout, compartments)
  proved require is_kept(loading.layout, loading.water, upright)
  claim result.size == widest_heel

  solid = loading.weigh(upright)
  var moved = copy upright, stations = List<Station>()
  for degrees in 1..=widest_heel {
    heel = side.sign * degrees
    moved.rearrange(compartments, basins.settle(moved, compartments, heel))
    stations.push(Station.of(heel, loading.layout, loading.weigh(moved), solid))
  }

  stations
}

const calm = Swell { weather: Weather { height: 0.0, period: 8.0 } }

fn Station.of(heel: Int, layout: Layout, weight: Weight, solid: Weight) -> Station {
  motion = afloat(heel, weight.tonnes())
  lifted_at = motion.buoyancy(calm).center.x
  Station {
    lever: lifted_at - motion.to_world(weight.center()).x,
    solid_lever: lifted_at - motion.to_world(solid.center()).x,
    has_sunken_sill: has_sunken_sill(layout, motion),
  }
}

// Held at a heel, and just so deep that she displaces these tonnes.
fn afloat(heel: Int, tonnes: F64) -> Motion {
  // With her pivot this far under the sea she's all in it, and this far above it she's clear.
  var low = -20.0, high = 20.0
  var motion = Motion { at: vec2(0.0, 0.0), angle: -F64(heel).to_radians() }
  while high - low > 1e-5 {
    if motion.buoyancy(calm).tonnes > tonnes { low = motion.at.y } else { high = motion.at.y }
    motion.at.y = (low + high) / 2.0
  }

  motion
}

// Whether a calm sea reaches an open tile in her side at its sill, on the outside, which is the
// soonest that it could come in. On a voyage it waits for the tile's middle, where its depth is
// taken: see `is_sunken_opening` in ferry.stet.
fn has_sunken_sill(layout: Layout, motion: Motion) -> Bool {
  for row in hull.deck_row + 1..rows {
    for (column, x) in [(hull.port_side, -half_beam), (hull.starboard_side, half_beam)] {
      sill = motion.to_world(vec2(x, F64(row) * tile_meters))
      if layout.at(Tile { column, row }) == :open and sill.y < 0.0 { return true }
    }
  }

  false
}
