// Works out where the water would come to rest if she were held at a heel. This only proposes.
//
// Imagine a level that rises through her. Each hollow that it finds begins a basin, and where two
// basins meet at a rim, they go on as one that lies over them both. Water runs downhill to a
// hollow, fills that basin, and spills over the rim. It only rises past the rim once both sides are
// full. Air is never trapped, so a duct's two ends are one basin, and nothing is siphoned.
import ../flow/flow { drops_per_tile }
import ../grid { Tile, tile_count }
import ./tilt { Stream, Tilt }
import ./water { Compartment, Water, kilos_per_tonne }

const kilos_per_tile = F64(drops_per_tile * kilos_per_tonne)

// What spills over it runs to the hollow `inlet`, which is in the basin `beyond`. `room` is the
// kilos that bring its basin up to it, once any that lie under that one are full.
data Rim { room: Int, beyond: Size, inlet: Size, joint: Size }

// `tiles` and `capacity` include the basins that lie under it, and `kilos` doesn't. A compartment's
// topmost basin has no rim.
data Basin {
  tiles: Int = 0,
  capacity: Int = 0,
  rim: Rim? = none,
  kilos: Int = 0,
  has_spilled: Bool = false,
}

// A tile, the basin that the rising level was in as it got there, and the hollow that water drains
// to once it has met the tile's floor or its wall. Water never lands in a tile that has neither.
data Place { tile: Tile, height: Int, basin: Size, hollow: Size }

// The places are in order of height, and each basin comes after those that lie under it. `tops`
// leads from a basin toward the topmost so far. `reached` has the place for each tile's index.
type Basins {
  tilt: Tilt,
  places: List<Place> = [],
  reached: List<Place?> = List.filled(tile_count, none),
  basins: List<Basin> = [],
  tops: List<Size> = [],
}

// The kilos that each tile would hold.
pub fn settle(water: Water, compartments: [Compartment], heel: Int) -> List<Size> {
  var basins = Basins(compartments.flat_map(compartment => compartment.tiles), Tilt(heel))
  for index in 0..basins.places.size {
    tile = basins.places[index].tile
    if water.at(tile) == 0 { continue }
    basins.pour(basins.hollow_under(basins.tilt.from_middle(tile)), water.at(tile))
  }

  var kilos = List.filled(tile_count, Size(0))
  for pool in basins.pools() { pool.spread(basins.tilt, edit kilos) }
  kilos
}

// ## Finding the basins

fn Basins.new(take tiles: List<Tile>, tilt: Tilt) -> Basins {
  tiles.sort_by(tile => tilt.height(tile))
  var found = Basins { tilt }
  for tile in tiles {
    place = found.rise_to(tile)
    found.basins[place.basin].tiles += 1
    found.places.push(place)
    found.reached[tile.index()] = place
  }

  found
}

fn Basins.rise_to(edit self, tile: Tile) -> Place {
  height = @tilt.height(tile)

  // Only two neighbors are lower, and they both share its lowest corner. Water that has met a floor
  // or a wall runs along it to there, and goes on plumb.
  corner = Stream { index: tile.index(), offset: 0 }
  (down, across) = (@tilt.down(corner), @tilt.across(corner))
  (basin, hollow) = match (@reached[down.index], @reached[across.index]) {
    (some(below), some(beside)) => (@join(below, beside, height), below.hollow)
    (some(below), none) => (@top(below.basin), @hollow_under(down))
    (none, some(beside)) => (@top(beside.basin), @hollow_under(across))
    (none, none) => {
      begun = @begin(Basin {})
      (begun, begun)
    }
  }

  Place { tile, height, basin, hollow }
}

// The hollow that water drains to, after it has fallen as far as it can.
fn Basins.hollow_under(self, stream: Stream) -> Size {
  var at = stream.index, next = @tilt.fall(stream)
  while @reached[next.index] is not none { (at, next) = (next.index, @tilt.fall(next)) }
  @reached[at]?.hollow else panic("water falls from a tile that has been reached")
}

fn Basins.begin(edit self, basin: Basin) -> Size {
  @tops.push(@basins.size)
  @basins.push(basin)
  @basins.size - 1
}

fn Basins.top(edit self, basin: Size) -> Size {
  var at = basin
  while @tops[at] != at {
    @tops[at] = @tops[@tops[at]]
    at = @tops[at]
  }

  at
}

// The basin that two places are both in, now that they've met at this level.
fn Basins.join(edit self, one: Place, other: Place, level: Int) -> Size {
  (a, b) = (@top(one.basin), @top(other.basin))
  if a == b { return a }

  joint = @basins.size
  @basins[a].rim = Rim { room: @deepen(a, level), beyond: b, inlet: other.hollow, joint }
  @basins[b].rim = Rim { room: @deepen(b, level), beyond: a, inlet: one.hollow, joint }
  (@tops[a], @tops[b]) = (joint, joint)
  @begin(Basin {
    tiles: @basins[a].tiles + @basins[b].tiles,
    capacity: @basins[a].capacity + @basins[b].capacity,
  })
}

// Takes a basin's capacity up to a level, and returns the kilos that that adds.
fn Basins.deepen(edit self, basin: Size, level: Int) -> Int {
  // Only the places that were reached last can stand out of the water.
  var wet_tiles = F64(@basins[basin].tiles)
  for index in reverse 0..@places.size {
    place = @places[index]
    if level - place.height >= @tilt.span() { break }
    if @top(place.basin) == basin { wet_tiles -= 1.0 - @tilt.wet_part(level - place.height) }
  }

  // Rounding can leave it a kilo short of the two that lie under it.
  room = max((wet_tiles * kilos_per_tile).round().to_int_clamped() - @basins[basin].capacity, 0)
  @basins[basin].capacity += room
  room
}

// ## Filling them

// A topmost basin takes all that comes to it, even if that squeezes it.
fn Basins.pour(edit self, hollow: Size, kilos: Int) {
  var at = hollow, left = kilos
  while @basins[at].rim is some(rim) and @basins[at].kilos + left > rim.room {
    left -= rim.room - @basins[at].kilos
    (@basins[at].kilos, @basins[at].has_spilled) = (rim.room, true)
    at = if @basins[rim.beyond].has_spilled { rim.joint } else { rim.inlet }
  }

  @basins[at].kilos += left
}

// Water that has one level, and the places that it could cover, from the lowest up.
data Pool { kilos: Int = 0, places: List<Place> = [] }

fn Basins.pools(self) -> List<Pool> {
  var pools = List.filled(@basins.size, Pool {}), pool_of = List.filled_by(@basins.size, i => i)
  for index, basin in reverse @basins {
    if basin.has_spilled and basin.rim is some(rim) and @basins[rim.beyond].has_spilled {
      pool_of[index] = pool_of[rim.joint]
    }

    pools[pool_of[index]].kilos += basin.kilos
  }

  for place in @places {
    edit pool = pools[pool_of[place.basin]]
    if pool.kilos > 0 { pool.places.push(place) }
  }

  pools.retain(pool => pool.kilos > 0)
  pools
}

// How many tiles of water it would take to fill it to a level.
fn Pool.tiles_under(self, level: Int, tilt: Tilt) -> F64 {
  sunk = @places.partition_point(place => place.height + tilt.span() <= level)
  touched = @places.partition_point(place => place.height < level)
  var tiles = F64(sunk)
  for place in @places[sunk..touched] { tiles += tilt.wet_part(level - place.height) }
  tiles
}

// If it's squeezed, that's the top of its highest tile.
fn Pool.level(self, tilt: Tilt) -> Int {
  var low = @places[0].height, high = @places[@places.size - 1].height + tilt.span()
  while high - low > 1 {
    middle = (low + high) / 2
    if @tiles_under(middle, tilt) * kilos_per_tile < F64(@kilos) {
      low = middle
    } else {
      high = middle
    }
  }

  high
}

// Shares its kilos among its tiles, by how much of each is under the surface.
fn Pool.spread(self, tilt: Tilt, edit kilos: List<Size>) {
  level = @level(tilt)
  density = F64(@kilos) / @tiles_under(level, tilt)

  // The running total is what's rounded, so that the shares add up.
  var wet_tiles = 0.0, shared = 0
  for place in @places {
    if place.height >= level { break }
    wet_tiles += tilt.wet_part(level - place.height)
    due = (wet_tiles * density).round().to_int_clamped()
    kilos[place.tile.index()] = due - shared
    shared = due
  }
}
