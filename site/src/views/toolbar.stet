// The tools, along the bottom of the picture.
import icons { Icon }
import ../controls
import ../hand { Tool }

table icon_for(tool: Tool) -> icons.Drawing {
  :pour   => icons.droplet
  :pump   => icons.arrow_up_from_line
  :wall   => icons.minus
  :baffle => icons.ellipsis
  :tank   => icons.square
  :cut    => icons.scissors
  :car    => icons.car_front
  :lorry  => icons.truck
  :tanker => icons.fuel
}

pub fn key_for(tool: Tool) -> Text { "{Int(tool) + 1}" }

pub view Toolbar() {
  <div class="toolbar">
    <p class="hint">{controls.settings.tool.hint}</p>
    <div class="tools" role="group" aria-label="Tools">
      for tool in Tool.all {
        <button
          aria-pressed={tool == controls.settings.tool}
          data-tip={tool.label}
          data-tip-keys={key_for(tool)}
          on.click={controls.choose_tool(tool)}
        >
          <Icon name={icon_for(tool)}/>{tool.label}
        </button>
      }
      // Taking the focus from the picture would drop a tool that Space holds. A disabled button
      // only hears the first of these events, and some browsers only heed the second.
      <button
        class="undo"
        disabled={not controls.readings.has_strokes}
        data-tip="Take back the latest stroke"
        data-tip-keys="Ctrl+Z"
        on.pointerdown={if controls.steering.holds_a_tool() { event.prevent_default() }}
        on.mousedown={if controls.steering.holds_a_tool() { event.prevent_default() }}
        on.click={controls.give(:undo)}
      >
        <Icon name={icons.undo_2}/>"Undo"
      </button>
      <button
        class="pause"
        data-tip="Stop and start time"
        data-tip-keys="P"
        on.click={controls.toggle_pause()}
      >
        if controls.settings.is_paused {
          <Icon name={icons.play}/>"Play"
        } else {
          <Icon name={icons.pause}/>"Pause"
        }
      </button>
    </div>
  </div>
}
