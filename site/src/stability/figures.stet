// The figures that are read off her curve. Lengths are in meters, and heels in degrees.
import ./curve { Curve, Line, Side, widest_heel }

// GM is the slope from this many degrees to port to as many to starboard.
const slope_heel = 2

pub fn gm(curve: Curve) -> F64 {
  slope(curve.at(-slope_heel).lever, curve.at(slope_heel).lever)
}

pub fn solid_gm(curve: Curve) -> F64 {
  slope(curve.at(-slope_heel).solid_lever, curve.at(slope_heel).solid_lever)
}

fn slope(to_port: F64, to_starboard: F64) -> F64 {
  (to_starboard - to_port) / F64(2 * slope_heel).to_radians()
}

// Each heel to starboard where the curve rises through zero, from port to starboard.
pub fn rests(curve: Curve) -> List<F64> {
  var heels = List<F64>()
  for heel in -widest_heel..widest_heel {
    (here, next) = (curve.at(heel).lever, curve.at(heel + 1).lever)
    if here <= 0.0 < next { heels.push(F64(heel) + to_zero(here, next)) }
  }

  heels
}

// How far a straight line gets from one lever to the next before it's zero.
fn to_zero(here: F64, next: F64) -> F64 { here / (here - next) }

// It's positive if it turns her back from that side.
fn righting(curve: Curve, side: Side, degrees: Int, line: Line = :free) -> F64 {
  curve.at(side.sign * degrees).lever_on(line) * F64(side.sign)
}

// Upright is on neither side, since there's nothing there to right.
fn degrees_that_right(curve: Curve, side: Side) -> List<Int> {
  List.filled_by(widest_heel, k => k + 1).filter(degrees => righting(curve, side, degrees) > 0.0)
}

pub data Greatest { lever: F64, degrees: Int }

pub fn greatest(curve: Curve, side: Side) -> Greatest? {
  degrees = try degrees_that_right(curve, side).max_by(at => righting(curve, side, at))
  Greatest { lever: righting(curve, side, degrees), degrees }
}

// The most that either line rights her by, from either side. It's 0.0 if neither ever does.
pub fn most_righting(curve: Curve) -> F64 {
  var most = 0.0
  for side in Side.all {
    for degrees in 1..=widest_heel {
      for line in Line.all { most = max(most, righting(curve, side, degrees, line: line)) }
    }
  }

  most
}

pub type Vanishing = at(degrees: Int) | beyond_the_curve

// Where the lever last stops righting her. It's none if it never does right her.
pub fn vanishing(curve: Curve, side: Side) -> Vanishing? {
  last = try degrees_that_right(curve, side).last()
  if last == widest_heel { return :beyond_the_curve }
  part = to_zero(righting(curve, side, last), righting(curve, side, last + 1))
  :at(if part < 0.5 { last } else { last + 1 })
}

// The first whole degree at which an opening is under the sea.
pub fn sea_comes_in(curve: Curve, side: Side) -> Int? {
  for degrees in 0..=widest_heel {
    if curve.at(side.sign * degrees).has_sunken_sill { return degrees }
  }

  none
}

// Whether a heel to starboard has reached the one where the sea comes in. Upright, that may be on
// either side.
pub fn is_flooding(curve: Curve, heel: F64) -> Bool {
  Side.all.any(
    side => sea_comes_in(curve, side) is some(degrees) and heel * F64(side.sign) >= F64(degrees)
  )
}
