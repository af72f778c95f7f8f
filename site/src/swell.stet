// A regular swell in deep water, which comes from port. Places in the world are in meters, with y
// up from the level of a calm sea.
import math { tau }
import vectors { vec2 }
import ./hull { Point }

pub const gravity = 9.81

// The meters from trough to crest, and the seconds from one crest to the next.
pub data Weather { height: F64, period: F64 }

pub data Swell { weather: Weather, phase: F64 = 0.0 }

// The sea takes a few seconds to follow a change of weather, so that it never jumps.
pub fn Swell.step(edit self, wanted: Weather, seconds: F64) {
  @weather.height += (wanted.height - @weather.height) * seconds * 0.5
  @weather.period += (wanted.period - @weather.period) * seconds * 0.5
  @phase = (@phase + @frequency() * seconds).floor_mod(tau)
}

// In radians a second.
fn Swell.frequency(self) -> F64 { tau / @weather.period }

// In radians a meter. A slower swell is a longer one.
pub fn Swell.wavenumber(self) -> F64 { @frequency().powi(2) / gravity }

fn Swell.angle_at(self, x: F64) -> F64 { @wavenumber() * x - @phase }

pub fn Swell.level(self, x: F64) -> F64 { @weather.height / 2.0 * @angle_at(x).cos() }

pub fn Swell.slope(self, x: F64) -> F64 {
  @weather.height / -2.0 * @wavenumber() * @angle_at(x).sin()
}

// The water at the surface goes round in circles.
pub fn Swell.current(self, x: F64) -> Point {
  vec2(@angle_at(x).cos(), @angle_at(x).sin()) * (@weather.height / 2.0 * @frequency())
}
