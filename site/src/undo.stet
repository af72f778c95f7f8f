// What a stroke did to her walls, and how that's taken back.
import ./ferry { Ferry, built_all_it_could, just_cut, only_built }
import ./grid { Material, Tile }
import ./hand { Hand }
import ./hold { nothing_crossed, only_moved_aside }
import ./layout { Layout }

// Just the tiles that a stroke changed. If it isn't a cut, it built them.
pub data Stroke { tiles: List<Tile>, is_cut: Bool }

// Whether it's all that differs between two layouts, and it changed each of its tiles.
pub spec fn Stroke.leads(self, before: Layout, after: Layout) -> Bool {
  (from, to) = if @is_cut { (Material.wall, Material.open) } else { (Material.open, Material.wall) }
  every tile: Tile {
    if @tiles.has(tile) {
      before.at(tile) == from and after.at(tile) == to
    } else {
      after.at(tile) == before.at(tile)
    }
  }
}

// What a hand did to the walls as it let go. It's none if it changed no tile.
pub fn Stroke.made_by(hand: Hand, before: Layout, after: Layout) -> Stroke? {
  proved require hand.drew(before, after)
  claim (result is none) == every tile: Tile { after.at(tile) == before.at(tile) }
  claim if result is some(stroke) { stroke.leads(before, after) }

  tiles = hand.tiles().filter(tile => after.at(tile) != before.at(tile))
  if tiles.is_empty() { none } else { Stroke { tiles, is_cut: hand.tool == :cut } }
}

// What it built is open, or what it cut is wall wherever a wall can stand. No other tile has
// changed.
pub spec fn Stroke.is_taken_back(self, before: Ferry, after: Layout) -> Bool {
  if @is_cut {
    only_built(before.hold.layout, after, @tiles) and built_all_it_could(before, after, @tiles)
  } else {
    just_cut(before.hold.layout, after, @tiles)
  }
}

// Water or a wagon may have moved into a gap, so a wall that comes back goes up as a drawn one
// does.
pub fn Stroke.take_back(self, edit ferry: Ferry) {
  claim identical(ferry.cargo, old ferry.cargo) and identical(ferry.motion, old ferry.motion)
  claim nothing_crossed(old ferry.hold, ferry.hold) and only_moved_aside(old ferry.hold, ferry.hold)
  claim @is_taken_back(old ferry, ferry.hold.layout)

  if @is_cut { ferry.build(@tiles) } else { ferry.cut(@tiles) }
}
