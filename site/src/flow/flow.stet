// Works out where the water would like to go next, by the fluid-implicit-particle method. The drops
// lend their speeds to the tiles' faces, pressure changes those, and the drops take the change
// back. This only proposes moves. The Hold decides what really happens, so no slip here can lose
// water.
import vectors { vec2 }
import ../grid { Spot, Tile, columns, steps_per_meter, tile_count, tile_meters, tile_steps }
import ../hold { Drop, Hold, Move, Stir }
import ../hull { Point }
import ../layout { Stride }
import ../motion { Felt }
import ../swell { gravity }
import ./faces { Faces }
import ./lattice { Lattice, zeros }
import ./pressure
import ./spacing { Spacing }

pub const drops_per_tile = 4

// A drop's middle stays this many steps from a wall.
const wall_gap = tile_steps / 5

// The ship's frames and stiffeners take this fraction of the water's speed each second.
const drag = 0.2

// Water that moved any faster would cross more than a tile in a step.
const top_speed = 14.0

// No more water will run into a tile that's fuller than this.
const brimming = 0.9

// Nor can any be forced into one that's fuller than this. A small pipe is full before any tile is.
const choked = 3.0

// An opening in her side that's `depth` meters under the sea. `inward` is 1.0 on her port side, and
// -1.0 on her starboard.
pub data Leak { tile: Tile, inward: F64, depth: F64 }

// `fill` is 1.0 for a tile that's full. All but the pressure is worked out anew at each step.
pub type Flow {
  middles: Lattice = Lattice(:middle),
  across: Faces = Faces.upright(),
  up: Faces = Faces.level(),
  fill: List<F64> = zeros(),
  pressure: List<F64> = zeros(),
  spacing: Spacing = Spacing(),
}

pub fn Flow.new() -> Flow { Flow {} }

pub fn Flow.is_brimming(self, tile: Tile) -> Bool { @fill[tile.index()] > brimming }

// Whether a hose has to stop. A pipe can't be filled from above, so there it forces the water along
// until the whole pipe is full.
pub fn Flow.stops_a_hose(self, tile: Tile) -> Bool {
  if not @is_pipe(tile.index()) { return @is_brimming(tile) }
  var first = tile.index(), last = tile.index()
  while @is_pipe(first - 1) { first -= 1 }
  while @is_pipe(last + 1) { last += 1 }
  room = @fill[first..last + 1].sum(fill => 1.0 - fill) * F64(drops_per_tile)
  room.round() < 1.0 or @fill[tile.index()] > choked
}

// A pipe is a space that's one tile deep, between a floor and a lid.
fn Flow.is_pipe(self, tile: Int) -> Bool {
  columns <= tile < tile_count - columns
    and @middles.is_usable[tile] == 1.0
    and @middles.is_usable[tile - columns] + @middles.is_usable[tile + columns] == 0.0
}

// A move for each drop in the hold.
pub fn Flow.propose(edit self, hold: Hold, felt: Felt, leaks: [Leak], seconds: F64) -> List<Move> {
  velocities = hold.drops.map(drop => {
    velocity = drop.stir.velocity
    velocity + (felt.pull(hull.point_of(drop.at), velocity) - velocity * drag) * seconds
  })

  @gather(hold, velocities)
  for leak in leaks { @hold_back(leak, seconds) }
  @slump(felt, seconds)
  pressure.solve(edit @pressure, @fill, @middles.is_usable, @across, @up)
  @across.push(@middles.is_usable, @pressure)
  @up.push(@middles.is_usable, @pressure)
  @spacing.measure(hold.drops)
  List.filled_by(hold.drops.size, i => @move_for(i, hold.drops[i], velocities[i], seconds))
}

fn Flow.gather(edit self, hold: Hold, velocities: [Point]) {
  for i, material in hold.layout.materials {
    @middles.is_usable[i] = if material.is_solid() { 0.0 } else { 1.0 }
  }

  @fill.fill(0.0)
  @across.clear(@middles.is_usable)
  @up.clear(@middles.is_usable)
  for i, drop in hold.drops {
    @middles.shares(drop.at).spread(1.0 / F64(drops_per_tile), edit @fill)
    @across.add_drop(@across.lattice.shares(drop.at), velocities[i].x)
    @up.add_drop(@up.lattice.shares(drop.at), velocities[i].y)
  }

  @across.settle(@middles.is_usable, @fill)
  @up.settle(@middles.is_usable, @fill)
}

// The sea presses on the water in a leak, which so can only run out from a greater height.
fn Flow.hold_back(edit self, leak: Leak, seconds: F64) {
  if @fill[leak.tile.index()] < pressure.least_wet { return }
  outer_face = leak.tile.index() + (if leak.inward > 0.0 { 0 } else { 1 })
  @across.press(outer_face, leak.inward * gravity * leak.depth * seconds / tile_meters)
}

// Pressure only feels the weight of water that can fall from one tile to the next, which that in a
// pipe can't. So it's pressed to each side here, as shallow water is, by its depth.
fn Flow.slump(edit self, felt: Felt, seconds: F64) {
  for tile, fill in @fill {
    if fill == 0.0 or not @is_pipe(tile) { continue }
    head = felt.at_pivot.y.abs() * seconds * min(fill, 1.0).powi(2) / 2.0
    @across.press(tile, -head)
    @across.press(tile + 1, head)
  }
}

fn Flow.move_for(self, i: Int, drop: Drop, pulled: Point, seconds: F64) -> Move {
  (across, up) = (@across.lattice.shares(drop.at), @up.lattice.shares(drop.at))
  velocity = vec2(
    @across.carry(across, pulled.x).clamp(-top_speed, top_speed),
    @up.carry(up, pulled.y).clamp(-top_speed, top_speed),
  )

  tile = drop.at.tile().index()
  reach = seconds * steps_per_meter
  Move {
    across: @stride(drop.at.x, @across.speed_at(across) * reach + @spacing.across[i], tile, 1),
    up: @stride(drop.at.y, @up.speed_at(up) * reach + @spacing.up[i], tile, columns),
    stir: Stir {
      ..drop.stir,
      velocity,
      foam: foam_after(drop.stir, velocity, @fill[tile], seconds),
    },
  }
}

// A stride along one axis, which stops short of a wall. `next` is how far along a list the next
// tile on that axis is.
fn Flow.stride(self, from: Int, wanted: F64, tile: Int, next: Int) -> Stride {
  within = from % tile_steps
  least = if @middles.is_usable[tile - next] == 0.0 { wall_gap - within } else { -tile_steps }
  most = if @middles.is_usable[tile + next] == 0.0 {
    tile_steps - wall_gap - within
  } else {
    tile_steps
  }

  wanted.round().to_int_clamped(least, most)
}

// Water whitens where it's jolted or flung at the surface, and clears in a second or so.
fn foam_after(before: Stir, velocity: Point, fill: F64, seconds: F64) -> F64 {
  jolt = (velocity - before.velocity).length() / seconds
  churn = max(jolt - 14.0, 0.0) * 0.08 + max(0.5 - fill, 0.0) * velocity.length()
  min(before.foam + (churn - before.foam * 1.3) * seconds, 1.0)
}
