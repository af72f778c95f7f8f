// The canvas that the picture is drawn on. It passes on what the pointers and the keys do there,
// and steering.stet says what comes of it.
import browser
import shading { vec2 }
import ../controls
import ../world { Aim }

table heading_for(key: Str) -> (Int, Int)? {
  "ArrowLeft"  => (-1, 0)
  "ArrowRight" => (1, 0)
  "ArrowUp"    => (0, 1)
  "ArrowDown"  => (0, -1)
  else         => none
}

fn aim_of(event: PointerEvent) -> Aim {
  Aim.seen(vec2(F32(event.x / max(event.width, 1.0)), F32(event.y / max(event.height, 1.0))))
}

pub view Canvas(on.ready: HTMLCanvasElement) {
  fn hear_key(event: KeyEvent) {
    if event.ctrl or event.alt or event.meta { return }
    if heading_for(event.key) is some((across, up)) {
      tiles = if event.shift { 4 } else { 1 }
      controls.steer(:arrow(across * tiles, up * tiles))
    } else if event.key == " " {
      if not event.repeat { controls.steer(:space_down) }
    } else if event.key == "Escape" {
      controls.steer(:escape)
    } else {
      return
    }

    event.prevent_default()
  }

  <canvas
    role="application"
    tabindex="0"
    aria-label="A ferry in cross-section, rolling on a swell"
    aria-describedby="keys"
    on.mount={on.ready(element)}
    on.pointerdown={if event.button == 0 { controls.steer(:pointer_down(event.id, aim_of(event))) }}
    on.pointermove={controls.steer(:pointer_move(event.id, aim_of(event)))}
    on.pointerup={controls.steer(:pointer_up(event.id))}
    on.pointerleave={controls.steer(:pointer_gone(event.id))}
    on.pointercancel={controls.steer(:pointer_gone(event.id))}
    on.keydown={hear_key(event)}
    on.keyup={if event.key == " " { controls.steer(:space_up) }}
    on.blur={controls.steer(:focus_gone)}
  ></canvas>
  <p id="keys" class="keys">
    "The arrow keys move the hand, and Shift hurries it. Hold Space to press. Escape cancels."
  </p>
}
