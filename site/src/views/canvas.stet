// The canvas that the picture is drawn on. It turns a pointer, or the keys, into orders for the
// hand.
import browser
import shading { vec2 }
import ../controls
import ../grid { Tile, columns, rows }
import ../hull
import ../world { Aim, Order }

type Holder = pointer(id: Int) | keys

// Amidships, just over the car deck.
const first_tile = Tile { column: columns / 2, row: hull.deck_row + 2 }

table heading_for(key: Str) -> (Int, Int)? {
  "ArrowLeft"  => (-1, 0)
  "ArrowRight" => (1, 0)
  "ArrowUp"    => (0, 1)
  "ArrowDown"  => (0, -1)
  else         => none
}

fn moved(tile: Tile, heading: (Int, Int), tiles: Int) -> Tile {
  Tile {
    column: (tile.column + heading.0 * tiles).clamp(hull.port_side, hull.starboard_side),
    row: (tile.row + heading.1 * tiles).clamp(hull.floor_row - 1, rows - 1),
  }
}

fn aim_of(event: PointerEvent) -> Aim {
  Aim.seen(vec2(F32(event.x / max(event.width, 1.0)), F32(event.y / max(event.height, 1.0))))
}

pub view Canvas(on.ready: HTMLCanvasElement) {
  // While one finger or the keyboard is pressing, any other is ignored.
  var holder: Holder? = none

  // Whether the latest press began a stroke, which Escape drops even if a pointer holds it.
  var began_stroke = false

  // Where the keys last had the hand.
  var tile = first_tile

  fn press(source: Holder, aim: Aim) {
    if @holder is not none { return }
    (@holder, @began_stroke) = (source, controls.settings.tool.makes_strokes())
    controls.give(:press(aim))
  }

  fn follow(source: Holder, order: Order) {
    if @holder is some(holder) and holder != source { return }
    if order is :release | :leave { @holder = none }
    controls.give(order)
  }

  fn steer(event: KeyEvent) {
    if event.ctrl or event.alt or event.meta { return }
    if heading_for(event.key) is some(heading) {
      if @holder is none | some(:keys) {
        @tile = moved(@tile, heading, if event.shift { 4 } else { 1 })
        controls.give(:point(:aboard(@tile)))
      }
    } else if event.key == " " {
      // Space waits until an arrow has the hand in the picture.
      if not event.repeat and controls.aim is some(:aboard(shown)) { press(:keys, :aboard(shown)) }
    } else if event.key == "Escape" {
      if @began_stroke { @holder = none }
      follow(:keys, :leave)
    } else {
      return
    }

    event.prevent_default()
  }

  <canvas
    role="application"
    tabindex="0"
    aria-label="A ferry in cross-section, rolling on a swell"
    aria-describedby="keys"
    on.mount={on.ready(element)}
    on.pointerdown={if event.button == 0 { press(:pointer(event.id), aim_of(event)) }}
    on.pointermove={follow(:pointer(event.id), :point(aim_of(event)))}
    on.pointerup={follow(:pointer(event.id), :release)}
    on.pointerleave={follow(:pointer(event.id), :leave)}
    on.pointercancel={follow(:pointer(event.id), :leave)}
    on.keydown={steer(event)}
    on.keyup={if event.key == " " { follow(:keys, :release) }}
    on.blur={follow(:keys, :leave)}
  ></canvas>
  <p id="keys" class="keys">
    "The arrow keys move the hand, and Shift hurries it. Hold Space to press. Escape cancels."
  </p>
}
