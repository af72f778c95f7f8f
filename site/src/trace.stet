// A record of the ship's recent roll. Plotted as speed against angle, a steady roll is a loop, and
// a calm ship is a small one.
import ./motion { Motion, capsized_heel }

// Ten samples a second, for two of the longest swells.
pub const steps_per_sample = 6
const most_samples = 280

// Degrees to starboard, and degrees a second.
pub data Sample { heel: F64, rate: F64 }

// The oldest sample is first.
pub type Trace { pub readonly samples: List<Sample> = [] }

pub fn Trace.new() -> Trace { Trace {} }

pub fn Trace.record(edit self, motion: Motion) {
  if @samples.size == most_samples { _ = @samples.remove(0) }
  @samples.push(Sample { heel: motion.heel(), rate: motion.roll_rate() })
}

// The farthest that she has leaned, either way.
pub fn Trace.widest(self) -> F64 { @samples.map(sample => sample.heel.abs()).max() else 0.0 }

pub fn Trace.has_gone_over(self) -> Bool { @widest() > capsized_heel }

// A speed is plotted as the degrees that it would roll her in this time, which makes a usual roll
// about round.
const plotted_seconds = 1.3

// The degrees from the middle of a plot to its edge, for it to hold these traces.
pub fn range_for(traces: [Trace]) -> Int {
  reach = traces.map(trace => trace.reach()).max() else 0.0
  [8, 15, 24, 45].first_where(range => reach <= F64(range))
    else (90 * ((reach / 90.0).ceil().to_int() else panic("her roll is finite")))
}

// How far it goes from the middle of a plot, across or up or down, in degrees.
fn Trace.reach(self) -> F64 {
  @samples.map(sample => max(sample.heel.abs(), sample.rate.abs() * plotted_seconds)).max() else 0.0
}

// A plot runs from -100 to 100 each way, with y down.
pub fn Sample.place(self, range: Int) -> (F64, F64) {
  (@heel * 100.0 / F64(range), @rate * plotted_seconds * -100.0 / F64(range))
}

// The samples as the points of an SVG polyline.
pub fn points(samples: [Sample], range: Int) -> Text {
  samples
    .map(sample => sample.place(range))
    .map(((x, y)) => "{x.to_fixed(1)},{y.to_fixed(1)}")
    .join(" ")
}
