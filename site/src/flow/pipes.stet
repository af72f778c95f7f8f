// A pipe is a space that's one tile deep, between a floor and a lid, such as a shallow tank. Tiles
// are given by their indexes, and `is_clear` is 1.0 for each that isn't solid.
import ../grid { columns, tile_count }
import ../motion { Felt }
import ./faces { Faces }

fn is_pipe(is_clear: List<F64>, index: Int) -> Bool {
  columns <= index < tile_count - columns
    and is_clear[index] == 1.0
    and is_clear[index - columns] + is_clear[index + columns] == 0.0
}

// The first and the last tile of the pipe that a tile is in, if it's in one.
pub fn ends(is_clear: List<F64>, index: Int) -> (Int, Int)? {
  if not is_pipe(is_clear, index) { return none }
  var first = index, last = index
  while is_pipe(is_clear, first - 1) { first -= 1 }
  while is_pipe(is_clear, last + 1) { last += 1 }
  (first, last)
}

// Pressure only feels the weight of water that can fall from one tile to the next, which that in a
// pipe can't. So it's pressed to each side here, as shallow water is, by its depth.
pub fn slump(edit across: Faces, fill: List<F64>, is_clear: List<F64>, felt: Felt, seconds: F64) {
  for index, depth in fill {
    if depth == 0.0 or not is_pipe(is_clear, index) { continue }
    head = felt.at_pivot.y.abs() * seconds * min(depth, 1.0).powi(2) / 2.0
    across.press(index, -head)
    across.press(index + 1, head)
  }
}
