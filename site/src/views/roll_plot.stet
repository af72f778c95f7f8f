// The looping trace of her roll, with her frozen twin's behind it.
import ../trace { Trace }

// The last three seconds are drawn brighter.
const fresh_samples = 30

pub view RollPlot(ship: Trace, twin: Trace) {
  range = trace.range_for([ship, twin])

  <figure class="plot">
    <div class="dial">
      // The labels are outside the part that's scaled, so that they never shrink with it.
      <svg role="img" aria-label="Her speed of roll against her heel">
        <svg viewBox="-106 -106 212 212">
          <g class="ruling">
            <circle r="100"/>
            <circle r="50"/>
            <path d="M-104 0H104M0 -104V104"/>
          </g>
          <Loop class="twin" record={twin} range={range}/>
          <Loop class="ship" record={ship} range={range}/>
        </svg>
        <text x="4%" y="50%" dy="-5">"Port"</text>
        <text x="96%" y="50%" dy="-5" text-anchor="end">"Stbd"</text>
        <text class="range" x="96%" y="50%" dy="14" text-anchor="end">"{range}°"</text>
        <text x="50%" y="3%" dx="4" dy="15">"Roll speed"</text>
      </svg>
    </div>
    <figcaption>
      <span class="ship">"Widest heel" <strong>{widest_text(ship)}</strong></span>
      <span
        class="twin"
        tabindex="0"
        data-tip="The same ship on the same sea, with her water frozen amidships"
      >
        "If frozen" <strong>{widest_text(twin)}</strong>
      </span>
    </figcaption>
  </figure>
}

view Loop(record: Trace, range: Int, ...g) {
  samples = record.samples
  <g ...>
    <polyline class="old" points={trace.points(samples, range)}/>
    <polyline points={trace.points(samples[max(samples.size - fresh_samples, 0)..], range)}/>
    if samples.last() is some(latest) {
      (x, y) = latest.place(range)
      <circle cx={x} cy={y} r="4"/>
    }
  </g>
}

fn widest_text(record: Trace) -> Text {
  if record.has_gone_over() { "over" } else { "{record.widest().to_fixed(1)}°" }
}
