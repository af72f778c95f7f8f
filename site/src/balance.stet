// The ship's weight and its center, added up afresh from every drop and every wagon.
import vectors { vec2 }
import ./cargo { Wagon }
import ./grid { centerline, steps_per_meter }
import ./hold { Drop }
import ./hull { Point }

const light_y: Int = (hull.light_center_height * steps_per_meter).to_int_clamped()
const light_radius: Int = (hull.light_gyration * steps_per_meter).to_int_clamped()

// Sums over all that's aboard, of its tonnes, and of those times its steps to starboard, its steps
// above the keel, and the square of its steps from the keel.
pub data Balance { tonnes: Int, to_starboard: Int, above_keel: Int, spread: Int }

const light_ship = Balance {
  tonnes: hull.light_tonnes,
  to_starboard: 0,
  above_keel: hull.light_tonnes * light_y,
  spread: hull.light_tonnes * (light_y * light_y + light_radius * light_radius),
}

// The square of the steps from the middle of the keel to a place on the grid.
spec fn squared_from_keel(x: Int, y: Int) -> Int { (x - centerline) * (x - centerline) + y * y }

pub fn Balance.of(drops: [Drop], wagons: [Wagon]) -> Balance {
  claim result.tonnes == hull.light_tonnes + drops.size + wagons.sum(wagon => wagon.kind.tonnes)
  claim result.to_starboard
    == drops.sum(drop => drop.at.x - centerline)
      + wagons.sum(wagon => wagon.kind.tonnes * (wagon.x - centerline))
  claim result.above_keel
    == hull.light_tonnes * light_y
      + drops.sum(drop => drop.at.y)
      + wagons.sum(wagon => wagon.kind.tonnes * wagon.y())
  claim result.spread
    == hull.light_tonnes * (light_y * light_y + light_radius * light_radius)
      + drops.sum(drop => squared_from_keel(drop.at.x, drop.at.y))
      + wagons.sum(wagon => wagon.kind.tonnes * squared_from_keel(wagon.x, wagon.y()))

  var sums = light_ship
  for drop in drops { sums.add(1, drop.at.x - centerline, drop.at.y) }
  for wagon in wagons { sums.add(wagon.kind.tonnes, wagon.x - centerline, wagon.y()) }
  sums
}

fn Balance.add(edit self, tonnes: Int, x: Int, y: Int) {
  @tonnes += tonnes
  @to_starboard += tonnes * x
  @above_keel += tonnes * y
  @spread += tonnes * (x * x + y * y)
}

// No drop is overlooked or rounded away: moving any one of them shifts the balance by exactly as
// much, and the same way.
pub proof fn every_drop_counts(
  before: [Drop],
  drop: Drop,
  moved: Drop,
  after: [Drop],
  wagons: [Wagon],
) {
  require before.size + after.size < Size.max_items()

  spec was = Balance.of(before + [drop] + after, wagons)
  spec now = Balance.of(before + [moved] + after, wagons)
  claim now.tonnes == was.tonnes
  claim now.to_starboard - was.to_starboard == moved.at.x - drop.at.x
  claim now.above_keel - was.above_keel == moved.at.y - drop.at.y
  claim now.spread - was.spread
    == squared_from_keel(moved.at.x, moved.at.y) - squared_from_keel(drop.at.x, drop.at.y)
}

// The center of gravity, G.
pub fn Balance.center(self) -> Point {
  vec2(F64(@to_starboard), F64(@above_keel)) / (F64(@tonnes) * steps_per_meter)
}

// How hard she is to turn about G, in tonnes times square meters.
pub fn Balance.inertia(self) -> F64 {
  F64(@spread) / steps_per_meter.powi(2) - F64(@tonnes) * @center().length_squared()
}
