// Nudges apart drops that are too close. Pressure only sees whole tiles, so without this the drops
// in a tile would bunch, and a thin sheet wouldn't spread.
import ../grid { columns, rows, tile_steps }
import ../hold { Drop }

// Drops are sorted into square bins, of which a tile has four.
const bin_steps = tile_steps / 2
const bins_across = columns * 2 + 2
const bin_count = bins_across * (rows * 2 + 2)

const least_gap = 0.92 * F64(bin_steps)
const firmness = 0.2

// `across` and `up` have each drop's nudge, in steps. Each bin has a chain of drops, which starts
// at `first`, goes on by `next` and ends with -1.
pub type Spacing {
  pub readonly across: List<F64> = [],
  pub readonly up: List<F64> = [],
  first: List<i32> = List.filled(bin_count, -1),
  next: List<i32> = [],
}

pub fn Spacing.new() -> Spacing { Spacing {} }

// Each drop is compared with those already in the bins around it, so that a pair meets only once.
pub fn Spacing.measure(edit self, drops: [Drop]) {
  @across = List.filled(drops.size, 0.0)
  @up = List.filled(drops.size, 0.0)
  @next = List.filled(drops.size, -1)
  @first.fill(-1)
  for i, drop in drops {
    bin = (drop.at.y / bin_steps + 1) * bins_across + drop.at.x / bin_steps + 1
    for row in -1..=1 {
      for column in -1..=1 { @part_from_bin(drops, i, bin + row * bins_across + column) }
    }

    @next[i] = @first[bin]
    @first[bin] = i32(i)
  }
}

fn Spacing.part_from_bin(edit self, drops: [Drop], i: Int, bin: Int) {
  var other = @first[bin]
  while other >= 0 {
    // The half step gives a direction to two drops that are in the very same spot.
    x = F64(drops[i].at.x - drops[other].at.x) + 0.5
    y = F64(drops[i].at.y - drops[other].at.y)
    if x * x + y * y < least_gap * least_gap {
      push = (least_gap / (x * x + y * y).sqrt() - 1.0) * firmness
      @across[i] += x * push
      @up[i] += y * push
      @across[other] -= x * push
      @up[other] -= y * push
    }

    other = @next[other]
  }
}
