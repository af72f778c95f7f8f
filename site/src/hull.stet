// The ferry as she left the yard. Lengths are in meters, from the middle of the keel, with x to
// starboard and y up.
import vectors { vec2 }
import ./grid {
  Material, Spot, Tile, centerline, columns, rows, steps_per_meter, tile_count, tile_meters,
}
import ./layout { Layout }
import ./reach { Reach, farthest }

pub type Point = vectors.Vec2<F64>

pub const half_beam = 12.0
pub const bilge_radius = 2.5
pub const deck_height = 7.0
pub const rail_height = 9.5
pub const roof_height = F64(rows) * tile_meters
pub const funnel_height = 20.0

// The water and the wagons fill 64 meters of her length, which makes a drop weigh just one tonne.
pub const length = 116.0

// The empty ship's weight, the height of its center, and how far from there it's spread.
pub const light_tonnes = 12_400
pub const light_center_height = 10.9
pub const light_gyration = 5.9

pub const port_side = 2
pub const starboard_side = columns - 3
pub const floor_row = 4
pub const deck_row = 27
pub const rail_row = 37
pub const lintel_row = 47

// Whether a point is beyond her sides, her keel or the car deck's roof. Her shell isn't outside
// her.
pub fn is_outside(point: Point) -> Bool {
  point.x.abs() > half_beam or point.y < 0.0 or point.y > roof_height
}

pub fn point_of(spot: Spot) -> Point {
  vec2(F64(spot.x - centerline), F64(spot.y)) / steps_per_meter
}

// It's none for a point that's off the grid.
pub fn spot_at(point: Point) -> Spot? {
  steps = (point * steps_per_meter).map(n => n.floor())
  Spot.at(steps.x.to_int_clamped(-1_000_000, 1_000_000) + centerline, steps.y.to_int_clamped())
}

pub fn reach_around(point: Point, radius: F64) -> Reach {
  steps = (point * steps_per_meter).map(n => n.floor())
  Reach {
    x: (steps.x + F64(centerline)).to_int_clamped(-farthest, farthest),
    y: steps.y.to_int_clamped(-farthest, farthest),
    radius_squared: (radius * steps_per_meter).powi(2).to_int_clamped(),
  }
}

// The corners of the part that floats her, counterclockwise from the port rail. Its long sides are
// in short pieces, so that each can meet the swell at its own height.
pub const outline: List<Point> = trace_outline()

fn trace_outline() -> List<Point> {
  var port = List<Point>()
  for k in 0..6 { port.push(vec2(F64(k) * -2.0, rail_height)) }
  for k in 0..4 { port.push(vec2(-half_beam, rail_height - F64(k) * 1.75)) }
  for k in 0..=4 {
    angle = (F64(k) * 22.5).to_radians()
    port.push(
      vec2(bilge_radius - half_beam, bilge_radius) - vec2(angle.cos(), angle.sin()) * bilge_radius
    )
  }

  for k in reverse 0..5 { port.push(vec2(F64(k) * -2.0, 0.0)) }
  port + port[1..port.size - 1].reversed().map(point => vec2(-point.x, point.y))
}

// An empty hold under an open car deck. The deck and its bulwarks are walls, so they can be cut.
pub fn bare_layout() -> Layout {
  Layout {
    materials: List.filled_by(tile_count, i => material_at(Tile {
      column: i % columns,
      row: i / columns,
    })),
  }
}

fn material_at(tile: Tile) -> Material {
  inboard = min(tile.column - port_side, starboard_side - tile.column)
  if inboard < 0 { return :outside }
  if inboard == 0 { return side_at(tile.row) }

  is_in_bilge = inboard + tile.row < floor_row + 4
  if tile.row < floor_row or tile.row == rows - 1 or is_in_bilge { return :shell }
  if tile.row == deck_row { :wall } else { :open }
}

// Between the rail and the lintel, her sides are open to the weather.
fn side_at(row: Int) -> Material {
  if row <= deck_row or row >= lintel_row { return :shell }
  if row <= rail_row { :wall } else { :open }
}
