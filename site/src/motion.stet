// How the hull floats, heaves and rolls.
import vectors { vec2 }
import ./balance { Balance }
import ./hull { Point }
import ./swell { Swell, gravity }

// The point of the ship whose path is followed. It's close to G whatever she carries.
pub const pivot: Point = vec2(0.0, hull.light_center_height)

// A hull that heaves has to move the water under it too.
const heave_inertia = 1.8

// These drags are fractions of a speed that are lost each second. The bilge keels' drag grows with
// the speed.
const heave_drag = 1.0
const sway_drag = 0.5
const roll_drag = 0.07
const bilge_keel_drag = 0.45

// The helmsman keeps her near the middle of the picture.
const station_keeping = 0.06

// She never comes back from this many degrees.
pub const capsized_heel = 75.0

// `at` is where the pivot is in the world. Angles are counterclockwise, in radians.
pub data Motion {
  at: Point,
  velocity: Point = Point.zero(),
  acceleration: Point = Point.zero(),
  angle: F64 = 0.0,
  spin: F64 = 0.0,
  spin_up: F64 = 0.0,
}

// The water that she displaces: its weight, its center B in the world, and the mean slope of its
// surface.
pub data Buoyancy { tonnes: F64, center: Point, slope: F64 }

// The sea's push on each of her tonnes. On a wave it leans with the surface. The sideways part is
// taken at her mean draft. It then adds up to nothing over a whole wave, and doesn't drive her off
// to leeward.
pub fn Buoyancy.lift(self, balance: Balance) -> Point {
  vec2(-@slope, @tonnes / F64(balance.tonnes)) * gravity
}

// The meters between the sea's lift and her weight. A positive lever turns her to port.
pub fn Motion.lever(self, balance: Balance, buoyancy: Buoyancy) -> F64 {
  (buoyancy.center - @to_world(balance.center())).cross(buoyancy.lift(balance).normalize_or_zero())
}

// Upright, at about the draft that her weight gives her.
pub fn Motion.afloat(balance: Balance, swell: Swell) -> Motion {
  draft = F64(balance.tonnes) / (hull.length * 2.0 * hull.half_beam) + 0.12
  Motion { at: vec2(0.0, pivot.y - draft + swell.level(0.0)), velocity: swell.current(0.0) }
}

// Degrees to starboard, from -180 to 180.
pub fn Motion.heel(self) -> F64 { (180.0 - @angle.to_degrees()).floor_mod(360.0) - 180.0 }

pub fn Motion.has_capsized(self) -> Bool { @heel().abs() > capsized_heel }

// Degrees to starboard each second.
pub fn Motion.roll_rate(self) -> F64 { -@spin.to_degrees() }

pub fn Motion.turn(self) -> Point { vec2(@angle.cos(), @angle.sin()) }

pub fn Motion.to_world(self, on_ship: Point) -> Point { @at + (on_ship - pivot).rotate(@turn()) }

pub fn Motion.direction_aboard(self, direction: Point) -> Point {
  direction.rotate(vec2(@angle.cos(), -@angle.sin()))
}

// Going round the outline, the water between each piece and the surface is added where the piece
// faces down, and taken off where it faces up. What's left is the water that she displaces.
pub fn Motion.buoyancy(self, swell: Swell) -> Buoyancy {
  var displaced = 0.0, slope = 0.0, moment = Point.zero()
  corners = hull.outline.map(corner => @to_world(corner))
  for i, corner in corners {
    (from, to) = under_water(corner, corners[(i + 1) % corners.size], swell) else continue

    // Simpson's rule is exact for a straight piece under a straight surface.
    for (point, share) in [(from, 1.0), (from.mix(to, 0.5), 4.0), (to, 1.0)] {
      depth = swell.level(point.x) - point.y
      tonnes = depth * (to.x - from.x) * share / 6.0 * hull.length
      displaced += tonnes
      slope += swell.slope(point.x) * tonnes
      moment += (point + vec2(0.0, depth / 2.0)) * tonnes
    }
  }

  if displaced < 1.0 { return Buoyancy { tonnes: 0.0, center: @at, slope: 0.0 } }
  Buoyancy { tonnes: displaced, center: moment / displaced, slope: slope / displaced }
}

// The part of a line that's below the surface.
fn under_water(from: Point, to: Point, swell: Swell) -> (Point, Point)? {
  (from_depth, to_depth) = (swell.level(from.x) - from.y, swell.level(to.x) - to.y)
  if from_depth <= 0.0 and to_depth <= 0.0 { return none }
  if from_depth > 0.0 and to_depth > 0.0 { return (from, to) }
  crossing = from.mix(to, from_depth / (from_depth - to_depth))
  if from_depth > 0.0 { (from, crossing) } else { (crossing, to) }
}

// Her weight pulls down at G and the sea pushes up at B. Unless they're in line, she turns.
pub fn Motion.step(edit self, balance: Balance, swell: Swell, seconds: F64) {
  buoyancy = @buoyancy(swell)
  lift = buoyancy.lift(balance)
  slip = @velocity - swell.current(@at.x)
  @acceleration = vec2(
    lift.x - slip.x * sway_drag - @at.x * station_keeping,
    (lift.y - gravity) / heave_inertia - slip.y * heave_drag,
  )

  torque = @lever(balance, buoyancy) * lift.length() * F64(balance.tonnes)
  @spin_up = torque / balance.inertia() - @spin * (roll_drag + bilge_keel_drag * @spin.abs())

  @velocity += @acceleration * seconds
  @at += @velocity * seconds
  @spin += @spin_up * seconds
  @angle += @spin * seconds
}

// What gravity seems to be to something aboard, in the ship's own directions.
pub data Felt { at_pivot: Point, spin: F64 = 0.0, spin_up: F64 = 0.0 }

pub fn Motion.felt(self) -> Felt {
  at_pivot = @direction_aboard(vec2(0.0, -gravity) - @acceleration)
  Felt { at_pivot, spin: @spin, spin_up: @spin_up }
}

// The deck turns under whatever is loose, which so seems to be flung outward, to lag behind and to
// swerve.
pub fn Felt.pull(self, at: Point, velocity: Point) -> Point {
  arm = at - pivot
  @at_pivot + arm * (@spin * @spin) - (arm * @spin_up + velocity * (2.0 * @spin)).perpendicular()
}
