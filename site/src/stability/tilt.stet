// How the tiles lie when she's held at a heel. Heights are whole numbers, so that they sort
// exactly.
import ../grid { Tile, columns }

// An upright tile's height.
const tile_height = 1_048_576.0

// `low_side` is 1 for starboard, and -1 for port. The rises are from a tile to the next above it,
// and to the next toward her high side. `drift` is how far the next above is to the low side.
pub type Tilt { pub readonly low_side: Int, row_rise: Int, column_rise: Int, drift: Int }

// Upright, she's taken to lean a millionth to starboard, so that there's always a way downhill.
// Water still falls straight down.
pub fn Tilt.new(heel: Int) -> Tilt {
  angle = F64(heel.abs()).to_radians()
  drift = (angle.sin() * tile_height).round().to_int_clamped()
  Tilt {
    low_side: if heel < 0 { -1 } else { 1 },
    row_rise: (angle.cos() * tile_height).round().to_int_clamped(),
    column_rise: max(drift, 1),
    drift,
  }
}

fn Tilt.columns_uphill(self, tile: Tile) -> Int {
  if @low_side == 1 { columns - 1 - tile.column } else { tile.column }
}

// That of the tile's lowest corner.
pub fn Tilt.height(self, tile: Tile) -> Int {
  tile.row * @row_rise + @columns_uphill(tile) * @column_rise
}

// From a tile's lowest corner to its highest.
pub fn Tilt.span(self) -> Int { @row_rise + @column_rise }

// The fraction of a tile that's under water that's this deep over its lowest corner.
pub fn Tilt.wet_part(self, depth: Int) -> F64 {
  if depth <= 0 { return 0.0 }
  if depth >= @span() { return 1.0 }

  // The surface cuts off a triangle, or crosses from side to side, or leaves a triangle dry.
  (short, long) = (F64(min(@row_rise, @column_rise)), F64(max(@row_rise, @column_rise)))
  (wet, dry) = (F64(depth), F64(@span() - depth))
  if wet < short { return wet * wet / (2.0 * short * long) }
  if dry < short { return 1.0 - dry * dry / (2.0 * short * long) }
  (wet - short / 2.0) / long
}

// ## Falling

// A plumb line through the tile at an index. It passes `offset` to the low side of the tile's
// lowest corner, in the units of height.
pub data Stream { index: Int, offset: Int }

pub fn Tilt.from_middle(self, tile: Tile) -> Stream {
  Stream { index: tile.index(), offset: (@drift - @row_rise) / 2 }
}

// The same line, in the tile below.
pub fn Tilt.down(self, stream: Stream) -> Stream {
  Stream { index: stream.index - columns, offset: stream.offset + @drift }
}

// The same line, in the next tile to the low side.
pub fn Tilt.across(self, stream: Stream) -> Stream {
  Stream { index: stream.index + @low_side, offset: stream.offset - @row_rise }
}

// The same line, in the tile that it goes through next.
pub fn Tilt.fall(self, stream: Stream) -> Stream {
  if stream.offset > 0 { @across(stream) } else { @down(stream) }
}
