// The speed of the water through one side of every tile: either its left side or its bottom.
import ../grid { columns, tile_count }
import ./lattice { Lattice, Place, Shares, zeros }

// A drop mostly keeps its own speed, and takes this much from the water around it at each step.
// With none the water fizzes, and with much more it's like syrup.
const mixing = 0.06

// Even a nearly empty face has this much inertia, so that spray isn't fired off at any speed.
const least_fill = 0.25

// `back` is how far back in a list the tile on the face's other side is. `ease` is how readily
// pressure moves the water there, and is 0.0 at a wall.
pub type Faces {
  pub readonly lattice: Lattice,
  back: Int,
  pub readonly speed: List<F64> = zeros(),
  pub readonly ease: List<F64> = zeros(),
  weight: List<F64> = zeros(),
  before: List<F64> = zeros(),
}

pub fn Faces.upright() -> Faces { Faces { lattice: Lattice(:left_side), back: 1 } }

pub fn Faces.level() -> Faces { Faces { lattice: Lattice(:bottom), back: columns } }

// `is_clear` is 1.0 for each tile that isn't solid. A face is clear if either of its tiles is.
pub fn Faces.reset(edit self, is_clear: List<F64>) {
  @speed.fill(0.0)
  @weight.fill(0.0)
  for i in @back..tile_count { @lattice.is_clear[i] = max(is_clear[i], is_clear[i - @back]) }
}

pub fn Faces.add_drop(edit self, shares: Shares, speed: F64) {
  shares.spread(speed, edit @speed)
  shares.spread(1.0, edit @weight)
}

// Averages the drops that were added, and stops the water at walls.
pub fn Faces.settle(edit self, is_clear: List<F64>, fill: List<F64>) {
  for i in @back..tile_count {
    is_open = is_clear[i] * is_clear[i - @back]
    @before[i] = @speed[i] / (@weight[i] + 1e-12)
    @speed[i] = @before[i] * is_open
    @ease[i] = is_open / ((fill[i] + fill[i - @back]) / 2.0).clamp(least_fill, 1.0)
  }
}

// Pushes on one face with a pressure from outside the grid. A positive one pushes forward.
pub fn Faces.press(edit self, face: Int, pressure: F64) { @speed[face] += pressure * @ease[face] }

// Water is pushed from high pressure to low. Where there's none it's free to leave a wall, or it
// would hang from ceilings.
pub fn Faces.push(edit self, is_clear: List<F64>, pressure: List<F64>) {
  for i in @back..tile_count {
    (behind, ahead) = (pressure[i - @back], pressure[i])
    @speed[i] += (behind - ahead) * @ease[i]
    is_leaving = (is_clear[i] - is_clear[i - @back]) * @before[i] > 0.0
    if is_leaving and behind + ahead == 0.0 { @speed[i] = @before[i] }
  }
}

pub fn Faces.speed_at(self, shares: Shares) -> F64 { shares.blend(@speed) }

// The new speed of a drop that had this one.
pub fn Faces.carry(self, shares: Shares, speed: F64) -> F64 {
  shares.blend(@speed) + (speed - shares.blend(@before)) * (1.0 - mixing)
}
