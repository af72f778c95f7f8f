// Her curve of righting levers, which can be read at any whole degree.
import ../controls
import ../stability/curve { Curve, Heel, Line, Station, widest_heel }
import ../stability/figures
import ./terms { Explained, unknown }
import ./wording { meters, to_a_side }

pub view LeverPlot(levers: Curve?) {
  // The heel at which the lines are being read.
  var chosen: Heel = 20

  fn point(event: PointerEvent) {
    along = event.x / max(event.width, 1.0) * 2.0 - 1.0
    @chosen = (along * F64(widest_heel)).round().to_int_clamped(-widest_heel, widest_heel)
  }

  fn steer(event: KeyEvent) {
    if event.ctrl or event.alt or event.meta { return }
    degrees = degrees_for(event.key, event.shift) else return
    @chosen = (@chosen + degrees).clamp(-widest_heel, widest_heel)
    event.prevent_default()
  }

  live range = levers.map(range_for) else usual_range
  live station = levers?.at(@chosen)
  live heel_text = to_a_side(F64(@chosen), 0, "°")
  live lever_text = @station.map(at => meters(at.lever)) else unknown
  live solid_text = @station.map(at => meters(at.solid_lever)) else unknown

  <figure class="levers">
    <div
      class="chart"
      role="slider"
      tabindex="0"
      aria-label="Heel at which to read her levers"
      aria-valuemin={-widest_heel}
      aria-valuemax={widest_heel}
      aria-valuenow={@chosen}
      aria-valuetext="{@heel_text}: lever {@lever_text}, solid {@solid_text}"
      on.pointerdown={point(event)}
      on.pointermove={point(event)}
      on.keydown={steer(event)}
    >
      <svg aria-hidden="true">
        <Scales range={@range}/>
        <line class="cursor" x1="{across(F64(@chosen))}%" x2="{across(F64(@chosen))}%" y2="100%"/>
        if levers is some(found) {
          <Lines levers={found} range={@range}/>
          <Marker heel={controls.readings.heel}/>
        }
        if @station is some(at) {
          x = across(F64(@chosen))
          if at.solid_lever.abs() <= @range {
            <circle class="solid" cx="{x}%" cy="{down(at.solid_lever, @range)}%" r="4.5"/>
          }
          if at.lever.abs() <= @range {
            <circle class="free" cx="{x}%" cy="{down(at.lever, @range)}%" r="3"/>
          }
        }
      </svg>
    </div>
    <figcaption>
      <span>"At {@heel_text}"</span>
      <span class="free"><Explained term={:lever}/>" " <strong>{@lever_text}</strong></span>
      <span class="solid"><Explained term={:solid}/>" " <strong>{@solid_text}</strong></span>
    </figcaption>
  </figure>
}

table degrees_for(key: Str, is_hurried: Bool) -> Int? {
  "ArrowLeft" or "ArrowDown" | false => -1
  "ArrowLeft" or "ArrowDown" | true  => -10
  "ArrowRight" or "ArrowUp"  | false => 1
  "ArrowRight" or "ArrowUp"  | true  => 10
  "Home"                     | _     => -2 * widest_heel
  "End"                      | _     => 2 * widest_heel
  _                          | _     => none
}

// ## The scales

const usual_range = 1.5

// The meters from the middle of the plot to its top. It holds every lever that rights her, and not
// the tails where she has gone over, which would flatten the rest.
fn range_for(levers: Curve) -> F64 {
  most = figures.most_righting(levers)
  if most <= usual_range { usual_range } else { most.ceil() }
}

// The levers that are ruled and labeled, from the bottom of the plot to its top.
fn rulings(range: F64) -> List<F64> {
  spacing = if range == usual_range { 0.5 } else if range <= 4.0 { 1.0 } else { range / 2.0 }
  each_way = (range / spacing).to_int() else panic("a lever is finite")
  List.filled_by(2 * each_way + 1, k => F64(k - each_way) * spacing)
}

// Places are in percent of the plot's width and height, so that no label is scaled with it.
fn across(heel: F64) -> F64 { 50.0 + 50.0 * heel / F64(widest_heel) }

fn down(lever: F64, range: F64) -> F64 { 50.0 - 50.0 * lever / range }

view Scales(range: F64) {
  for tens in -6..=6 {
    x = across(F64(tens * 10))
    <line class="ruling" class.axis={tens == 0} x1="{x}%" x2="{x}%" y2="100%"/>
  }

  <g class="lever-scale">
    for k, lever in rulings(range) key k {
      y = down(lever, range)
      <line class="ruling" class.axis={lever == 0.0} y1="{y}%" y2="{y}%" x2="100%"/>
      <text y="{y}%" dx="-4" dy="4" text-anchor="end">
        "{if lever < 0.0 { "−" } else { "" }}{lever.abs().to_fixed(1).replace(".0", "")} m"
      </text>
    }
  </g>
  <g class="heel-scale">
    <text y="100%" dx="-8" dy="18">"60° port"</text>
    <text x="25%" y="100%" dy="18" text-anchor="middle">"30°"</text>
    <text x="50%" y="100%" dy="18" text-anchor="middle">"0°"</text>
    <text x="75%" y="100%" dy="18" text-anchor="middle">"30°"</text>
    <text x="100%" y="100%" dx="8" dy="18" text-anchor="end">"60° stbd"</text>
  </g>
  <text x="100%" dx="-4" dy="16" text-anchor="end">"Turns her to port"</text>
  <text y="100%" dx="4" dy="-7">"Turns her to stbd"</text>
}

// ## What's plotted

// The solid line is the wider and lies behind, so that both show where they're one. The inner svg
// cuts them off at the plot's edges.
view Lines(levers: Curve, range: F64) {
  <svg viewBox="0 0 100 100" preserveAspectRatio="none">
    <PlottedLine levers={levers} range={range} line={:solid}/>
    <PlottedLine levers={levers} range={range} line={:free}/>
  </svg>
}

view PlottedLine(levers: Curve, range: F64, line: Line) {
  port = -(figures.sea_comes_in(levers, :port) else widest_heel)
  starboard = figures.sea_comes_in(levers, :starboard) else widest_heel
  points = List.filled_by(levers.stations.size, k => {
    lever = levers.stations[k].lever_on(line)
    "{across(F64(k - widest_heel)).to_fixed(2)},{down(lever, range).to_fixed(2)}"
  })

  <g class={line.name}>
    <polyline class="dashed" points={points[..port + widest_heel + 1].reversed().join(" ")}/>
    <polyline points={points[port + widest_heel..starboard + widest_heel + 1].join(" ")}/>
    <polyline class="dashed" points={points[starboard + widest_heel..].join(" ")}/>
  </g>
}

// It waits at the edge if she's heeled beyond the plot.
view Marker(heel: F64) {
  x = across(heel).clamp(0.0, 100.0)

  <g class="marker">
    <line x1="{x}%" x2="{x}%" y2="100%"/>
    <text x="{x}%" dy="-4" text-anchor="middle">"Now"</text>
  </g>
}
