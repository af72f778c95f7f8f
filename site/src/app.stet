// The page: it steps the world 60 times a second, and draws it on each frame.
import browser
import gpu
import graphics
import ./draw/picture
import ./ferry { step_seconds }
import ./lessons { Lesson }
import ./world { World }

var screen: HTMLCanvasElement? = none
var has_gpu: Bool? = none

// A browser may take its GPU away, as after a long sleep, and then have none for a while. The world
// keeps nothing there, so the voyage goes on.
task find_gpu {
  loop {
    @has_gpu = await gpu.start()
    if @has_gpu == true {
      await gpu.lost()
      @has_gpu = none
    }

    await sleep(2s)
  }
}

task play {
  var world = World(:wet_deck)
  var last_frame = await Window.next_frame(), unspent = step_seconds / 4.0
  loop {
    now = await Window.next_frame()

    // Steps are all the same length. A hidden tab gets no frames, so the gap is limited.
    unspent = min(unspent + (now - last_frame) / 1000.0, 4.25 * step_seconds)
    last_frame = now
    while unspent >= step_seconds {
      world.step(Lesson.wet_deck.weather())
      unspent -= step_seconds
    }

    if @has_gpu == true and @screen is some(canvas) {
      graphics.resize_to_display(canvas)
      picture.draw(world, canvas)
    }
  }
}

view Page() {
  <main>
    <canvas
      role="img"
      aria-label="A ferry in cross-section, rolling on a swell"
      on.mount={@screen = element}
    ></canvas>
    if @has_gpu == false { <p>"This page needs WebGPU."</p> }
  </main>
}
