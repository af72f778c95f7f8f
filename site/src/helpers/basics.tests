// The sea, the tiles and the places that tests in any file may need.
import vectors { vec2 }
import ../grid { Column, Row, Tile, tile_count }
import ../hull { Point }
import ../layout { Layout }
import ../swell { Swell, Weather }

pub const calm = Swell { weather: Weather { height: 0.0, period: 8.0 } }

pub fn tile(column: Column, row: Row) -> Tile { Tile { column, row } }

// From the keel up, and from port to starboard in each row.
pub fn every_tile() -> List<Tile> { List.filled_by(tile_count, index => Tile.from_index(index)) }

// The tiles that aren't what they were, in the same order.
pub fn changed_tiles(before: Layout, after: Layout) -> List<Tile> {
  every_tile().filter(part => after.at(part) != before.at(part))
}

// Meters to starboard of her centerline, and then above her keel.
pub type Place = (F32, F32)

// A place for a test to generate, in ninths of a meter to starboard and sixteenths down from 14 m
// up. Most are aboard, and some are off each edge of her.
pub data AnyPlace { ninths: i8, sixteenths: u8 }

pub fn AnyPlace.place(self) -> Place { (F32(@ninths) / 9.0, 14.0 - F32(@sixteenths) / 16.0) }

pub fn AnyPlace.point(self) -> Point { vec2(@place().0, @place().1).to_f64() }
