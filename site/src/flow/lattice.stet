// Carries a quantity from the drops to a lattice of points, one for each tile, and back again.
import ../grid { Spot, columns, rows, tile_count, tile_steps }

// Where in its tile each point is, in tiles from the bottom left corner.
pub table Place | x: F64 | y: F64 {
  left_side     | 0.0    | 0.5
  bottom        | 0.5    | 0.0
  middle        | 0.5    | 0.5
}

// The four points around a drop, from the one at `first`, and the share of the drop that each has.
pub data Shares { first: Int, low_left: F64, low_right: F64, high_left: F64, high_right: F64 }

// `is_clear` is 0.0 for a point that's inside something solid, and otherwise 1.0. Only clear points
// get a share, so water on one side of a wall doesn't drag on the other's.
pub type Lattice { place: Place, pub is_clear: List<F64> }

pub fn Lattice.new(place: Place) -> Lattice { Lattice { place, is_clear: zeros() } }

pub fn zeros() -> List<F64> { List.filled(tile_count, 0.0) }

pub fn Lattice.shares(self, spot: Spot) -> Shares {
  x = F64(spot.x) / F64(tile_steps) - @place.x
  y = F64(spot.y) / F64(tile_steps) - @place.y
  column = x.to_int_clamped(0, columns - 2)
  row = y.to_int_clamped(0, rows - 2)
  right = x - F64(column)
  high = y - F64(row)

  first = row * columns + column
  low_left = (1.0 - right) * (1.0 - high) * @is_clear[first]
  low_right = right * (1.0 - high) * @is_clear[first + 1]
  high_left = (1.0 - right) * high * @is_clear[first + columns]
  high_right = right * high * @is_clear[first + columns + 1]
  scale = 1.0 / (low_left + low_right + high_left + high_right + 1e-12)
  Shares {
    first,
    low_left: low_left * scale,
    low_right: low_right * scale,
    high_left: high_left * scale,
    high_right: high_right * scale,
  }
}

pub fn Shares.spread(self, amount: F64, edit values: List<F64>) {
  values[@first] += amount * @low_left
  values[@first + 1] += amount * @low_right
  values[@first + columns] += amount * @high_left
  values[@first + columns + 1] += amount * @high_right
}

pub fn Shares.blend(self, values: List<F64>) -> F64 {
  values[@first] * @low_left
    + values[@first + 1] * @low_right
    + values[@first + columns] * @high_left
    + values[@first + columns + 1] * @high_right
}
