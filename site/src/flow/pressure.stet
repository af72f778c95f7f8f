// Finds the pressure that keeps water from being squeezed. It's measured by the speed that it gives
// the water in one step. It only ever pushes, so water parts freely.
import ../grid { columns, tile_count, tile_meters }
import ./faces { Faces }

const sweeps = 24
const over_relaxation = 1.7

// A tile that's less full than this holds only spray.
pub const least_wet = 0.4

// How quickly a tile that's too full or too empty is put right, as a fraction each second.
const refill_rate = 4.0

// A little give, without which a sealed tank that's overfull would have no answer.
const give = 0.0005

// One tile's equation. Its pressure is `own`, and a share of that on each of its four sides.
data Equation { tile: Int, own: F64, left: F64, right: F64, below: F64, above: F64 }

// This begins from the last step's answer, which is nearly right already.
pub fn solve(
  edit pressure: List<F64>,
  fill: List<F64>,
  is_clear: List<F64>,
  across: Faces,
  up: Faces,
) {
  var equations = List<Equation>()
  for i in columns..tile_count - columns {
    if fill[i] < least_wet {
      pressure[i] = 0.0
    } else {
      equations.push(equation_for(i, wanted_outflow(i, fill, is_clear), across, up))
    }
  }

  for _ in 0..sweeps {
    for equation in equations { relax(edit pressure, equation) }
  }
}

// Crowded water spreads. Thin water draws together, unless it's only thin for being at the surface.
fn wanted_outflow(i: Int, fill: List<F64>, is_clear: List<F64>) -> F64 {
  is_at_surface = [i - 1, i + 1, i - columns, i + columns].any(
    next => is_clear[next] == 1.0 and fill[next] < least_wet
  )
  if is_at_surface and fill[i] < 1.0 { return 0.0 }
  (min(fill[i], 2.0) - 1.0) * refill_rate * tile_meters
}

fn equation_for(i: Int, wanted_outflow: F64, across: Faces, up: Faces) -> Equation {
  outflow = across.speed[i + 1] - across.speed[i] + up.speed[i + columns] - up.speed[i]
  scale = 1.0 / (across.ease[i] + across.ease[i + 1] + up.ease[i] + up.ease[i + columns] + give)
  Equation {
    tile: i,
    own: (wanted_outflow - outflow) * scale,
    left: across.ease[i] * scale,
    right: across.ease[i + 1] * scale,
    below: up.ease[i] * scale,
    above: up.ease[i + columns] * scale,
  }
}

fn relax(edit pressure: List<F64>, equation: Equation) {
  i = equation.tile
  answer = equation.own
    + equation.left * pressure[i - 1]
    + equation.right * pressure[i + 1]
    + equation.below * pressure[i - columns]
    + equation.above * pressure[i + columns]
  pressure[i] = max(pressure[i] + (answer - pressure[i]) * over_relaxation, 0.0)
}
