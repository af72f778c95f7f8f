// When a tile is too full for more water to come aboard there, and so when the hose stops. It goes
// by how full the solver found each tile at its last step, where 1.0 is just full. The shallow
// tanks in world.tests try it.
import ./flow/flow { Flow, drops_per_tile }
import ./grid { Tile }
import ./hold { Source }

// No more water will run into a tile that's fuller than this.
const brimming = 0.9

// Nor can any be forced into a pipe's tile that's fuller than this, so the hose waits for the water
// to move along a long pipe. It's high enough that a short pipe is full before either of the hose's
// two tiles chokes. At 2.0, one could choke first, and a tank of 16 t then took 17 t.
const choked = 3.0

// A pipe is only one tile deep, so it can't be filled from above. Water that's poured there is
// forced along until the whole pipe is full, to the nearest drop. The sea forces nothing.
pub fn is_too_full(flow: Flow, tile: Tile, source: Source) -> Bool {
  if source == :pouring and flow.fill_of_pipe(tile) is some(pipe) {
    room = pipe.sum(fill => 1.0 - fill) * F64(drops_per_tile)
    room.round() < 1.0 or flow.fill_at(tile) > choked
  } else {
    flow.fill_at(tile) > brimming
  }
}
