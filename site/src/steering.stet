// Who holds the hand, and what lets go of it. The mouse, each finger and the keys all steer the one
// hand, so whichever presses first has it, and the others are ignored until the press is over.
//
// - Lifting the pointer, or Space, ends the press and lets the tool do its work.
// - A pointer drops its tool if it leaves the picture, or its touch is cut short.
// - Space drops its tool on Escape, or when the focus leaves the picture.
// - Escape also drops a pointer's tool, but only if that began a stroke.
// - Turning the lesson drops the tool, though a pointer keeps the hand until it's lifted.
// - Undo lets go of nothing. So while `holds_a_tool`, its button leaves the focus where it is.
import ./grid { Tile, columns }
import ./hand { Tool, kept_aboard }
import ./hull
import ./world { Aim, Order }

pub type Holder = pointer(id: Int) | keys

// What the picture hears. An arrow's move is in tiles, to starboard and up.
pub type Gesture =
  | pointer_down(id: Int, aim: Aim)
  | pointer_move(id: Int, aim: Aim)
  | pointer_up(id: Int)
  | pointer_gone(id: Int)
  | arrow(across: Int, up: Int)
  | space_down
  | space_up
  | escape
  | focus_gone

fn Gesture.maker(self) -> Holder {
  match self {
    :pointer_down(id, _) | :pointer_move(id, _) | :pointer_up(id) | :pointer_gone(id) =>
      :pointer(id)
    :arrow(_, _) | :space_down | :space_up | :escape | :focus_gone => :keys
  }
}

// The tool can be changed during a press, so `is_stroke` goes by the one that it began with.
// `has_tool` is true until the lesson is turned.
data Press { holder: Holder, is_stroke: Bool, has_tool: Bool = true }

// Amidships, just over the car deck.
const first_tile = Tile { column: columns / 2, row: hull.deck_row + 2 }

// `aim` is where the hand is shown, if it is. `keys_tile` is where the keys last had it.
pub type Steering { press: Press? = none, aim: Aim? = none, keys_tile: Tile = first_tile }

pub fn Steering.new() -> Steering { Steering {} }

pub fn Steering.holds_a_tool(self) -> Bool { @press is some(press) and press.has_tool }

// Returns the order that a gesture gives the world, if it gives one. `tool` is the one that's
// chosen.
pub fn Steering.hear(edit self, gesture: Gesture, tool: Tool) -> Order? {
  // A tool is held from an order to press until one to let go or to leave.
  claim @holds_a_tool()
    == (result is some(:press(_))
      or (old @holds_a_tool() and result is not some(:release | :leave)))

  // Nobody can press again during a press, or move or let go of another's, except by Escape.
  claim if old @press is some(held) {
    result is not some(:press(_))
      and (gesture.maker() == held.holder
        or (gesture is :escape and held.is_stroke)
        or (result is none and identical(self, old self)))
  }

  // Space only presses where the hand is shown.
  claim if gesture is :space_down and result is some(order) {
    order is :press(aim) and identical(some(aim), old @aim)
  }

  order = try @order_for(gesture)
  match order {
    :press(_) => @press = Press { holder: gesture.maker(), is_stroke: tool.makes_strokes() }
    :point(:aboard(tile)) => @keys_tile = tile
    :release | :leave => @press = none
    else => {}
  }

  @follow(order)
  order
}

fn Steering.order_for(self, gesture: Gesture) -> Order? {
  if @press is some(press) {
    may_steer = gesture.maker() == press.holder or (gesture is :escape and press.is_stroke)
    if not may_steer or gesture is :pointer_down(_, _) | :space_down { return none }
  }

  match gesture {
    :pointer_down(_, aim) => :press(aim)
    :pointer_move(_, aim) => :point(aim)
    :arrow(across, up) =>
      :point(:aboard(kept_aboard(@keys_tile.column + across, @keys_tile.row + up)))

    // Space waits until an arrow has the hand in the picture.
    :space_down => if @aim is some(:aboard(shown)) { Order.press(:aboard(shown)) } else { none }
    :pointer_up(_) | :space_up => :release
    :pointer_gone(_) | :escape | :focus_gone => :leave
  }
}

// Keeps up with an order that the world is given. One that comes from a button, such as a lesson's
// `:leave`, doesn't end a press.
pub fn Steering.follow(edit self, order: Order) {
  @aim = order.aim_after(@aim)
  if order is :leave and edit @press is some(press) { press.has_tool = false }
}
