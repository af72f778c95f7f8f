import ../hand { Tool }
import ../helpers/basics { AnyPlace, calm, changed_tiles }
import ../hull { Point }
import ../lessons { Lesson }
import ../sketch
import ./scene { Pose }
import ./shapes { Shape }

fn drawn(hand: Hand, ferry: Ferry) -> List<Shape> {
  var shapes = Shapes(Pose {})
  add(edit shapes, hand, ferry)
  shapes.list
}

// The center and the radius of the ring that's drawn for a hose or a pump.
fn ring(hand: Hand, ferry: Ferry) -> (Point, F64) {
  disc = drawn(hand, ferry)[0]
  (disc.pose.origin.to_f64(), F64(disc.half_size.x))
}

test "a pump that's dragged out over the sea shows no ring round water that it isn't taking" {
  var ferry = Ferry(calm), hand = Hand { tool: :pump }
  ferry.flood(94, 96, hull.deck_row + 1, 6)
  hand.press(vec2(11.0, 7.2).to_f64(), edit ferry)
  hand.move(vec2(15.0, 7.2).to_f64(), edit ferry)
  hand.step(edit ferry)
  expect ferry.hold.drops.size == 6 and drawn(hand, ferry).is_empty()
}

// Each place is on one of her four edges, and is given with the way out of her from there.
test "the pump works and has a ring right up to each edge of her, and neither just beyond it" {
  (edge, outward) = each(
    (vec2(-12.0, 1.9), vec2(-0.01, 0.0)),
    (vec2(12.0, 1.9), vec2(0.01, 0.0)),
    (vec2(0.0, 0.0), vec2(0.0, -0.01)),
    (vec2(0.0, 13.0), vec2(0.0, 0.01)),
  )

  var ferry = Ferry(calm)
  ferry.flood(3, 96, hull.floor_row, 1500)
  ferry.flood(3, 96, 50, 376)
  for (at, works) in [(edge + outward, false), (edge, true)] {
    var hand = Hand { tool: :pump, at: at.to_f64() }
    expect drawn(hand, ferry).is_empty() != works
    hand.press(at.to_f64(), edit ferry)
    hand.step(edit ferry)
    expect drawn(hand, ferry).is_empty() != works and (ferry.hold.ledger.pumped > 0) == works
  }
}

// The places are in ninths of a meter, on the deck and well past her sides. The water is one layer
// on an open deck, so no wall keeps any of it from the pump.
test "the pump takes just the water that's in its ring, wherever it's dragged" (x: i8, y: u8) {
  var ferry = Ferry(calm), hand = Hand { tool: :pump }
  ferry.flood(3, 96, hull.deck_row + 1, 188)
  hand.press(vec2(0.0, 8.0).to_f64(), edit ferry)
  hand.move(vec2(F32(x) / 9.0, 7.0 + F32(y % 16) / 9.0).to_f64(), edit ferry)
  has_ring = not drawn(hand, ferry).is_empty()
  expect has_ring == (-108 <= x <= 108)

  var beyond = copy ferry.hold.drops
  if has_ring {
    (center, radius) = ring(hand, ferry)
    beyond.retain(drop => (hull.point_of(drop.at) - center).length() > radius)
  }

  for _ in 0..10 { hand.step(edit ferry) }
  expect ferry.hold.drops == beyond
}

test "the hose pours in its ring, and does pour if that's in the open" (to: AnyPlace) {
  var ferry = Ferry(calm), hand = Hand { tool: :pour }
  hand.press(vec2(0.0, 8.0).to_f64(), edit ferry)
  hand.move(to.point(), edit ferry)
  (center, radius) = ring(hand, ferry)
  hand.step(edit ferry)
  is_in_open = hull.spot_at(center) is some(spot) and ferry.hold.layout.at(spot.tile()) == :open
  expect ferry.hold.drops.is_empty() != is_in_open

  // A drop may be put anywhere in its tile.
  for drop in ferry.hold.drops {
    expect (hull.point_of(drop.at.tile().middle()) - center).length() <= radius
  }
}

// ## A stroke's preview

fn dragged(edit ferry: Ferry, tool: Tool, from: Point, to: Point) -> Hand {
  var hand = Hand { tool }
  hand.press(from, edit ferry)
  hand.move(to, edit ferry)
  hand
}

// The tiles that are marked in a solid color, from the keel up.
fn marked_tiles(hand: Hand, ferry: Ferry) -> List<Tile> {
  drawn(hand, ferry)
    .filter(shape => shape.color.a == 1.0)
    .map(shape => (hull.spot_at(shape.pose.origin.to_f64()) else panic("it's off the grid")).tile())
    .sorted_by(tile => tile.index())
}

// Lets go, and returns the tiles that changed, from the keel up.
fn let_go(edit hand: Hand, edit ferry: Ferry) -> List<Tile> {
  before = ferry.hold.layout
  hand.release(edit ferry)
  changed_tiles(before, ferry.hold.layout)
}

test "a cut that stays off one side of her shows no preview, and cuts nothing" {
  (from, to) = each((vec2(14.0, 7.1), vec2(16.0, 9.0)), (vec2(-14.0, 8.0), vec2(-14.0, 8.0)))
  var ferry = Lesson.wet_deck.ferry()
  var hand = dragged(edit ferry, :cut, from.to_f64(), to.to_f64())
  expect drawn(hand, ferry).is_empty()
  expect let_go(edit hand, edit ferry).is_empty()
}

test "a wall from sea to sea isn't shown through her shell" {
  var ferry = Ferry(calm)
  hand = dragged(edit ferry, :wall, vec2(-15.0, 4.1).to_f64(), vec2(15.0, 4.1).to_f64())
  expect marked_tiles(hand, ferry).size == 94
}

// The places are in eighths of a meter from her middle, and cover the picture.
test "a preview marks just what letting go changes" (lesson: Lesson, a: (i8, i8), b: (i8, i8)) {
  set_time_limit(120s)
  ready = lesson.ferry()
  from = vec2(F32(a.0), F32(a.1) + 52.0).to_f64() / 8.0
  to = vec2(F32(b.0), F32(b.1) + 52.0).to_f64() / 8.0
  for tool in [Tool.wall, Tool.baffle, Tool.tank, Tool.cut] {
    var ferry = copy ready
    var hand = dragged(edit ferry, tool, from, to)
    marked = marked_tiles(hand, ferry)
    expect let_go(edit hand, edit ferry) == marked
  }
}

test "a hand that hovers shows what a click would do" {
  at = vec2(each(F32(-13.01), -13.0, 0.1, 13.0, 13.01), each(F32(8.1), 10.1, 14.01)).to_f64()
  for tool in [Tool.wall, Tool.baffle, Tool.tank, Tool.cut] {
    var ferry = Ferry(calm)
    marked = marked_tiles(Hand { tool, at }, ferry)
    var hand = dragged(edit ferry, tool, at, at)
    expect let_go(edit hand, edit ferry) == marked
  }
}

test "a preview leaves out the tiles that cornered water needs" {
  var ferry = Lesson.full_tank.ferry()
  ferry.build(sketch.line(Tile { column: 46, row: 4 }, Tile { column: 46, row: 13 }))
  var hand = dragged(edit ferry, :wall, vec2(-1.1, 1.1).to_f64(), vec2(-1.1, 3.4).to_f64())
  marked = marked_tiles(hand, ferry)
  expect 0 < marked.size < hand.tiles().size
  expect let_go(edit hand, edit ferry) == marked
}
