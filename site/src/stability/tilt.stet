// How the tiles lie when she's held at a heel. Heights are whole numbers, so that they sort
// exactly.
import ../grid { Tile, columns }

// An upright tile's height.
const tile_height = 1_048_576.0

// `low_side` is 1 for starboard, and -1 for port. The rises are from a tile to the next above it,
// and to the next toward her high side.
pub type Tilt { pub readonly low_side: Int, row_rise: Int, column_rise: Int }

// Upright, she's taken to lean a millionth to starboard, so that there's always a way downhill.
pub fn Tilt.new(heel: Int) -> Tilt {
  angle = F64(heel.abs()).to_radians()
  Tilt {
    low_side: if heel < 0 { -1 } else { 1 },
    row_rise: (angle.cos() * tile_height).round().to_int_clamped(),
    column_rise: max((angle.sin() * tile_height).round().to_int_clamped(), 1),
  }
}

fn Tilt.columns_uphill(self, tile: Tile) -> Int {
  if @low_side == 1 { columns - 1 - tile.column } else { tile.column }
}

// That of the tile's lowest corner.
pub fn Tilt.height(self, tile: Tile) -> Int {
  tile.row * @row_rise + @columns_uphill(tile) * @column_rise
}

// From a tile's lowest corner to its highest.
pub fn Tilt.span(self) -> Int { @row_rise + @column_rise }

// The fraction of a tile that's under water that's this deep over its lowest corner.
pub fn Tilt.wet_part(self, depth: Int) -> F64 {
  if depth <= 0 { return 0.0 }
  if depth >= @span() { return 1.0 }

  // The surface cuts off a triangle, or crosses from side to side, or leaves a triangle dry.
  (short, long) = (F64(min(@row_rise, @column_rise)), F64(max(@row_rise, @column_rise)))
  (wet, dry) = (F64(depth), F64(@span() - depth))
  if wet < short { return wet * wet / (2.0 * short * long) }
  if dry < short { return 1.0 - dry * dry / (2.0 * short * long) }
  (wet - short / 2.0) / long
}

// Whether water that's falling freely leaves a tile by its side, and not by its floor. It keeps to
// a strip that hangs plumb, and that's just so wide that one of those two ways is in it.
pub fn Tilt.falls_sideways(self, tile: Tile) -> Bool {
  across = tile.row * @column_rise - @columns_uphill(tile) * @row_rise
  across.floor_mod(@span()) < @column_rise
}
