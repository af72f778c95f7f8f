// Things that have left the ship, and are only watched: water that has spilled, and smoke.
import vectors { vec2 }
import ./hold { Drop }
import ./hull { Point }
import ./motion { Motion }
import ./swell { Swell, gravity }

pub table Kind | lifetime: F64 {
  spill        | 2.5
  smoke        | 7.0
}

const most_motes = 900
const breeze: Point = vec2(2.2, 0.5)

// These are in the world's coordinates.
pub data Mote { kind: Kind, at: Point, velocity: Point, age: F64 = 0.0 }

pub type Motes { pub readonly all: List<Mote> = [] }

pub fn Motes.new() -> Motes { Motes {} }

pub fn Motes.add_spill(edit self, drop: Drop, ship: Motion) {
  @add(:spill, hull.point_of(drop.at), drop.stir.velocity, ship)
}

// `lean` makes one puff differ from the next.
pub fn Motes.add_smoke(edit self, ship: Motion, lean: F64) {
  @add(:smoke, vec2(lean * 0.5, hull.funnel_height), vec2(lean * 0.4, 1.6), ship)
}

fn Motes.add(edit self, kind: Kind, aboard: Point, velocity: Point, ship: Motion) {
  if @all.size == most_motes { return }
  at = ship.to_world(aboard)
  carried = ship.velocity + (at - ship.at).perpendicular() * ship.spin
  @all.push(Mote { kind, at, velocity: carried + velocity.rotate(ship.turn()) })
}

pub fn Motes.step(edit self, swell: Swell, seconds: F64) {
  for edit mote in @all {
    mote.velocity += mote.acceleration(swell) * seconds
    mote.at += mote.velocity * seconds
    mote.age += seconds
  }

  @all.retain(mote => mote.age < mote.kind.lifetime)
}

// Spilled water falls, and then drifts back up through the sea as bubbles.
fn Mote.acceleration(self, swell: Swell) -> Point {
  if @at.y < swell.level(@at.x) {
    return (swell.current(@at.x) + vec2(0.0, 0.4) - @velocity) * 4.0
  }

  if @kind == :smoke { (breeze - @velocity) * 0.7 } else { vec2(0.0, -gravity) }
}
