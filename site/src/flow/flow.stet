// Works out where the water would like to go next, by the fluid-implicit-particle method. The drops
// lend their speeds to the tiles' faces, pressure changes those, and the drops take the change
// back. This only proposes moves, and says how full it found each tile. The Hold decides what
// really happens, so no slip here can lose water.
import vectors { vec2 }
import ../grid { Spot, Tile, columns, steps_per_meter, tile_count, tile_meters, tile_steps }
import ../hold { Drop, Hold, Move, Stir }
import ../hull { Point }
import ../layout { Stride }
import ../motion { Felt }
import ../swell { gravity }
import ./faces { Faces }
import ./lattice { Lattice, zeros }
import ./pipes
import ./pressure
import ./spacing { Spacing }

pub const drops_per_tile = 4

// A drop's middle stays this many steps from a wall.
const wall_gap = tile_steps / 5

// The ship's frames and stiffeners take this fraction of the water's speed each second.
const drag = 0.2

// Water that moved any faster would cross more than a tile in a step.
const top_speed = 14.0

// An opening in her side that's `depth` meters under the sea. `inward` is 1.0 on her port side, and
// -1.0 on her starboard.
pub data Leak { tile: Tile, inward: F64, depth: F64 }

// `fill` is 1.0 for a tile that's full. All but the pressure is worked out anew at each step.
pub type Flow {
  middles: Lattice = Lattice(:middle),
  across: Faces = Faces.upright(),
  up: Faces = Faces.level(),
  fill: List<F64> = zeros(),
  pressure: List<F64> = zeros(),
  spacing: Spacing = Spacing(),
}

pub fn Flow.new() -> Flow { Flow {} }

// How full a tile was at the last step.
pub fn Flow.fill_at(self, tile: Tile) -> F64 { @fill[tile.index()] }

// The same for each tile of the pipe that a tile is in, if it's in one.
pub fn Flow.fill_of_pipe(self, tile: Tile) -> [F64]? {
  (first, last) = try pipes.ends(@middles.is_clear, tile.index())
  @fill[first..last + 1]
}

// A move for each drop in the hold.
pub fn Flow.propose(edit self, hold: Hold, felt: Felt, leaks: [Leak], seconds: F64) -> List<Move> {
  velocities = hold.drops.map(drop => {
    velocity = drop.stir.velocity
    velocity + (felt.pull(hull.point_of(drop.at), velocity) - velocity * drag) * seconds
  })

  @gather(hold, velocities)
  for leak in leaks { @hold_back(leak, seconds) }
  pipes.slump(edit @across, @fill, @middles.is_clear, felt, seconds)
  pressure.solve(edit @pressure, @fill, @middles.is_clear, @across, @up)
  @across.push(@middles.is_clear, @pressure)
  @up.push(@middles.is_clear, @pressure)
  @spacing.measure(hold.drops)
  List.filled_by(hold.drops.size, i => @move_for(i, hold.drops[i], velocities[i], seconds))
}

fn Flow.gather(edit self, hold: Hold, velocities: [Point]) {
  for i, material in hold.layout.materials {
    @middles.is_clear[i] = if material.is_solid() { 0.0 } else { 1.0 }
  }

  @fill.fill(0.0)
  @across.reset(@middles.is_clear)
  @up.reset(@middles.is_clear)
  for i, drop in hold.drops {
    @middles.shares(drop.at).spread(1.0 / F64(drops_per_tile), edit @fill)
    @across.add_drop(@across.lattice.shares(drop.at), velocities[i].x)
    @up.add_drop(@up.lattice.shares(drop.at), velocities[i].y)
  }

  @across.settle(@middles.is_clear, @fill)
  @up.settle(@middles.is_clear, @fill)
}

// The sea presses on the water in a leak, which so can only run out from a greater height.
fn Flow.hold_back(edit self, leak: Leak, seconds: F64) {
  if @fill[leak.tile.index()] < pressure.least_wet { return }
  outer_face = leak.tile.index() + (if leak.inward > 0.0 { 0 } else { 1 })
  @across.press(outer_face, leak.inward * gravity * leak.depth * seconds / tile_meters)
}

fn Flow.move_for(self, i: Int, drop: Drop, pulled: Point, seconds: F64) -> Move {
  (across, up) = (@across.lattice.shares(drop.at), @up.lattice.shares(drop.at))
  velocity = vec2(
    @across.carry(across, pulled.x).clamp(-top_speed, top_speed),
    @up.carry(up, pulled.y).clamp(-top_speed, top_speed),
  )

  tile = drop.at.tile().index()
  reach = seconds * steps_per_meter
  Move {
    across: @stride(drop.at.x, @across.speed_at(across) * reach + @spacing.across[i], tile, 1),
    up: @stride(drop.at.y, @up.speed_at(up) * reach + @spacing.up[i], tile, columns),
    stir: Stir {
      ..drop.stir,
      velocity,
      foam: foam_after(drop.stir, velocity, @fill[tile], seconds),
    },
  }
}

// A stride along one axis, which stops short of a wall. `next` is how far along a list the next
// tile on that axis is.
fn Flow.stride(self, from: Int, wanted: F64, tile: Int, next: Int) -> Stride {
  within = from % tile_steps
  least = if @middles.is_clear[tile - next] == 0.0 { wall_gap - within } else { -tile_steps }
  most = if @middles.is_clear[tile + next] == 0.0 {
    tile_steps - wall_gap - within
  } else {
    tile_steps
  }

  wanted.round().to_int_clamped(least, most)
}

// Water whitens where it's jolted or flung at the surface, and clears in a second or so.
fn foam_after(before: Stir, velocity: Point, fill: F64, seconds: F64) -> F64 {
  jolt = (velocity - before.velocity).length() / seconds
  churn = max(jolt - 14.0, 0.0) * 0.08 + max(0.5 - fill, 0.0) * velocity.length()
  min(before.foam + (churn - before.foam * 1.3) * seconds, 1.0)
}
