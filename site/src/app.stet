// The page: it passes orders to the world, steps it 60 times a second, and draws it on each frame.
import browser
import gpu
import graphics
import shading { vec2 }
import worker
import widgets/shortcuts { Command }
import widgets/tooltips
import ./controls
import ./draw/picture
import ./ferry { step_seconds }
import ./hand { Tool }
import ./hold { most_drops }
import ./lessons { Lesson }
import ./stability/curve { Curve }
import ./stability/loading { Loading }
import ./views/canvas { Canvas }
import ./views/lesson_bar { LessonBar }
import ./views/panel { Panel }
import ./views/toolbar { Toolbar }
import ./world { World }

// Figures that changed on every frame would be too quick to read.
const frames_per_reading = 3

const rest_between_surveys = 300ms

var screen: HTMLCanvasElement? = none
var has_gpu: Bool? = none

// A browser may take its GPU away, as after a long sleep, and then have none for a while. The world
// keeps nothing there, so the voyage goes on.
task find_gpu {
  loop {
    @has_gpu = await gpu.start()
    if @has_gpu == true {
      await gpu.lost()
      @has_gpu = none
    }

    await sleep(2s)
  }
}

task play {
  // Time only passes in the one that's showing.
  var worlds = Lesson.all.map(lesson => World(lesson))
  var last_frame = await Window.next_frame(), unspent = step_seconds / 4.0
  var frames = 0
  loop {
    now = await Window.next_frame()
    if @screen is some(canvas) {
      graphics.resize_to_display(canvas)
      pixels = vec2(F32(max(canvas.width, 1)), F32(max(canvas.height, 1)))
      for edit world in worlds { world.pixels = pixels }
    }

    for (lesson, order) in controls.take_orders() {
      worlds[Int(lesson)].obey(order, controls.settings)
    }

    edit world = worlds[Int(controls.lesson)]

    // Steps are all the same length. A machine that can't keep up runs the world slowly.
    unspent = min(unspent + (now - last_frame) / 1000.0, 2.25 * step_seconds)
    last_frame = now
    while unspent >= step_seconds {
      world.step(controls.settings)
      unspent -= step_seconds
    }

    if frames % frames_per_reading == 0 {
      controls.show(world.readings())
      if controls.plot == :stability and not survey.running and not world.ferry.has_capsized() {
        survey(controls.lesson, Loading.of(world.ferry))
      }
    }

    frames += 1
    if @has_gpu == true and @screen is some(canvas) { picture.draw(world, canvas) }
  }
}

// A curve takes several frames' time to work out, so that's done on another core.
action survey(lesson: Lesson, loading: Loading) {
  skip if running

  found = await worker.run(() => Curve.of(loading))
  controls.show_survey(lesson, if found is some(levers) { :found(levers) } else { :failed })
  await sleep(rest_between_surveys)
}

type Shortcut = choose(Tool) | undo | pause

view Page() {
  var listener = shortcuts.Listener()
  live commands = Tool.all.map(tool => Command {
    id: Shortcut.choose(tool),
    label: tool.label,
    keys: toolbar.key_for(tool),
  })
    + [
      Command { id: Shortcut.undo, label: "Undo", keys: "mod+z" },
      Command { id: Shortcut.pause, label: "Pause", keys: "p" },
    ]

  <main
    class="dark"
    on.keydown={match @listener.press(event, @commands) {
      some(:choose(tool)) => controls.choose_tool(tool)
      some(:undo) => controls.give(:undo)
      some(:pause) => controls.toggle_pause()
      none => {}
    }}
  >
    <section class="stage">
      <Canvas on.ready={@screen = value}/>
      if @has_gpu == false {
        <p class="notice">"This page needs WebGPU to draw the ship."</p>
      }
      <LessonBar/>
      if controls.readings.has_capsized { <Capsized/> }
      if controls.readings.needs_limit_notice() { <NearLimit/> }
      <Toolbar/>
    </section>
    <Panel/>
    <tooltips.Tooltips/>
  </main>
}

view Capsized() {
  <div class="notice" role="alert">
    <strong>"She has capsized."</strong>
    <span>"Salvage pumps her dry, and keeps your walls and wagons."</span>
    <button class="primary" on.click={controls.give(:salvage)}>"Salvage her"</button>
  </div>
}

view NearLimit() {
  <p class="notice limit" role="status">
    <strong>"The model carries {most_drops.with_commas()} t of water at most."</strong>
    " It then keeps out the hose, the sprinklers and the sea, "
    "so she may survive what a real ship wouldn't."
  </p>
}
