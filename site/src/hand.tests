import ./helpers/basics { AnyPlace, calm, every_tile }
import ./lessons { Lesson }

fn drag(edit ferry: Ferry, tool: Tool, from: Point, to: Point) {
  var hand = Hand { tool }
  hand.press(from, edit ferry)
  hand.move(to, edit ferry)
  hand.release(edit ferry)
}

fn hold_down(edit ferry: Ferry, tool: Tool, at: Point, steps: Int) {
  var hand = Hand { tool }
  hand.press(at, edit ferry)
  for _ in 0..steps {
    hand.step(edit ferry)
    _ = ferry.step(calm)
  }
}

fn walls(ferry: Ferry) -> Int {
  ferry.hold.layout.materials.count(material => material == :wall)
}

test "a tank keeps what's poured into it, until it's cut open" {
  var ferry = Ferry(calm)
  drag(edit ferry, :tank, vec2(-1.9, 6.1), vec2(1.9, 3.1))
  hold_down(edit ferry, :pour, vec2(0.0, 5.5), 60)
  expect 60 < ferry.hold.ledger.poured <= 120
  hold_down(edit ferry, :wall, vec2(0.0, 5.5), 120)
  expect ferry.hold.drops.all(drop => drop.at.tile().row > 12)

  drag(edit ferry, :cut, vec2(-0.5, 3.5), vec2(0.5, 2.5))
  hold_down(edit ferry, :wall, vec2(0.0, 5.5), 240)
  expect ferry.hold.drops.count(drop => drop.at.tile().row < 12) > 40
}

test "the hose stops when its tank is full, and the pump empties it" {
  var ferry = Ferry(calm)
  drag(edit ferry, :tank, vec2(-1.1, 0.9), vec2(1.1, 3.1))
  hold_down(edit ferry, :pour, vec2(0.0, 2.9), 600)

  // It's 8 tiles square inside, which holds 256 t.
  expect 235 < ferry.hold.drops.size < 275
  hold_down(edit ferry, :pump, vec2(0.0, 1.2), 600)
  expect ferry.hold.drops.size < 5
}

test "the hose pours under the hand, and never on the far side of a wall" (is_beside_wall: Bool) {
  var ferry = Ferry(calm), hand = Hand { tool: :pour }
  if is_beside_wall { drag(edit ferry, :wall, vec2(1.9, 1.1), vec2(1.9, 6.6)) }
  hand.press(vec2(2.1, 3.1), edit ferry)
  hand.step(edit ferry)
  expect ferry.hold.drops.all(drop => drop.at.tile().row == 12)
  expect ferry.hold.drops.map(drop => drop.at.tile().column)
    == (if is_beside_wall { [58].list() } else { [57, 58].list() })
}

test "the hose can't fill a closed tank from its outer face, or the hold from the sea" {
  at = each(vec2(1.99, 4.6), vec2(12.9, 4.0))
  var ferry = Ferry(calm)
  drag(edit ferry, :tank, vec2(-1.9, 6.1), vec2(1.9, 3.1))
  hold_down(edit ferry, :pour, at, 10)
  expect ferry.hold.ledger.poured == 0
}

test "a baffle has two thirds of a wall's tiles" (is_baffle: Bool) {
  var ferry = Ferry(calm)
  before = walls(ferry)
  drag(edit ferry, if is_baffle { Tool.baffle } else { Tool.wall }, vec2(0.1, 7.1), vec2(0.3, 9.9))
  expect walls(ferry) - before == (if is_baffle { 8 } else { 12 })
}

test "a wagon is loaded, dragged along the deck, and dragged off it" {
  var ferry = Ferry(calm)
  drag(edit ferry, :lorry, vec2(-5.1, 8.0), vec2(-5.1, 8.0))
  drag(edit ferry, :car, vec2(-5.0, 8.0), vec2(3.1, 9.0))
  expect ferry.cargo.wagons.map(wagon => (wagon.kind, wagon.center().x)) == [(Kind.lorry, 3.125)]
  drag(edit ferry, :car, vec2(3.0, 8.0), vec2(3.0, 16.0))
  expect ferry.cargo.wagons.is_empty()
}

test "a press on the sea does nothing, unless it begins a stroke that reaches her" (tool: Tool) {
  var ferry = Ferry(calm), hand = Hand { tool }
  hand.press(vec2(-15.0, 8.0), edit ferry)
  hand.step(edit ferry)
  if tool is not :wall | :baffle | :tank | :cut { hand.move(vec2(0.0, 8.0), edit ferry) }
  hand.step(edit ferry)
  hand.release(edit ferry)
  expect ferry.hold.layout == hull.bare_layout()
  expect ferry.hold.drops.is_empty() and ferry.cargo.wagons.is_empty()
}

test "no wall and wagon ever share a tile, whatever is done" (
  drags: List<(Tool, AnyPlace, AnyPlace)>,
) {
  var ferry = Ferry(calm)
  ferry.is_lashed = false
  for (tool, from, to) in drags {
    drag(edit ferry, tool, from.point(), to.point())
    hold_down(edit ferry, :pour, from.point(), 1)
  }

  for tile in every_tile() {
    expect not (ferry.hold.layout.is_solid(tile) and ferry.cargo.find(tile) is not none)
  }
}

test "a wagon can't be dragged through a wall or another wagon" (is_wall: Bool) {
  var ferry = Ferry(calm)
  drag(edit ferry, if is_wall { Tool.wall } else { Tool.car }, vec2(0.1, 7.1), vec2(0.1, 7.6))
  var hand = Hand { tool: :lorry }
  hand.press(vec2(-8.1, 8.0), edit ferry)
  for (x, reached) in [(-4.1, -4.125), (0.1, -4.125), (6.1, -4.125), (-6.1, -6.125)] {
    hand.move(vec2(x, 8.0), edit ferry)
    expect ferry.cargo.wagons.last()?.center().x == reached
  }
}

// ## Strokes from anywhere

// Each way, these are well off one side, just over a meter off it, just a meter off it, in her, and
// then the same on the other side.
fn places() -> List<Point> {
  [-40.0, -13.01, -13.0, -5.1, 8.1, 13.0, 13.01, 40.0].flat_map(x => {
    [-30.0, -1.01, -1.0, 4.1, 8.1, 14.0, 14.01, 30.0].map(y => vec2(x, y))
  })
}

fn layout_after(take ferry: Ferry, tool: Tool, from: Point, to: Point) -> Layout {
  drag(edit ferry, tool, from, to)
  ferry.hold.layout
}

// It checks `kept_aboard`, so it has its own numbers.
fn brought_aboard(at: Point) -> Point { vec2(at.x.clamp(-11.9, 11.9), at.y.clamp(0.9, 12.9)) }

test "a stroke counts from the nearest places aboard, unless it stays well off one side of her" {
  set_time_limit(120s)
  (ferry, tool) = (Ferry(calm), each(Tool.wall, Tool.baffle, Tool.tank, Tool.cut))
  for from in places() {
    for to in places() {
      (low, high) = (from.min(to), from.max(to))
      due = if high.x < -13.0 or low.x > 13.0 or high.y < -1.0 or low.y > 14.0 {
        ferry.hold.layout
      } else {
        layout_after(ferry, tool, brought_aboard(from), brought_aboard(to))
      }

      expect layout_after(ferry, tool, from, to) == due
    }
  }
}

// The places are in eighths of a meter from her middle, and cover the picture.
test "a cut or a tank is the same from either end" (lesson: Lesson, a: (i8, i8), b: (i8, i8)) {
  set_time_limit(120s)
  ferry = lesson.ferry()
  from = vec2(F64(a.0), F64(a.1) + 52.0) / 8.0
  to = vec2(F64(b.0), F64(b.1) + 52.0) / 8.0
  for tool in [Tool.cut, Tool.tank] {
    var forth = copy ferry, back = copy ferry
    drag(edit forth, tool, from, to)
    drag(edit back, tool, to, from)
    expect forth.hold == back.hold
  }
}
