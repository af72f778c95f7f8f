import ./hull { Point }

fn heeled(degrees: F64) -> Motion { Motion { at: Point.zero(), angle: -degrees.to_radians() } }

test "a lurch to port sets the range, until it's 28 seconds old" {
  var trace = Trace()
  trace.record(heeled(-20.0))
  for _ in 0..279 { trace.record(heeled(5.0)) }
  expect trace.widest().is_near(20.0, 1e-9) and range_for([Trace(), trace]) == 24
  trace.record(heeled(5.0))
  expect trace.widest().is_near(5.0, 1e-9) and range_for([trace]) == 8
}

// Heels are up to 128°, and speeds up to 256° a second.
fn trace_of(rolls: [(i8, i8)]) -> Trace {
  Trace { samples: rolls.map(((heel, rate)) => Sample { heel: F64(heel), rate: F64(rate) * 2.0 }) }
}

test "any two traces are inside the plot, and the farthest point is well out from its middle" (
  ship: List<(i8, i8)>,
  twin: List<(i8, i8)>,
) {
  traces = [trace_of(ship), trace_of(twin)]
  range = range_for(traces)
  var farthest = 0.0
  for sample in traces[0].samples + traces[1].samples {
    (x, y) = sample.place(range)
    expect (x / 100.0 * F64(range)).is_near(sample.heel, 1e-9)
    farthest = max(farthest, max(x.abs(), y.abs()))
  }

  expect farthest <= 100.0 + 1e-9 and (range == 8 or farthest > 50.0)
}

// Starboard is to the right, and rolling toward it is up.
expect points([Sample { heel: 4.0, rate: 2.0 }, Sample { heel: -8.0, rate: -4.0 }], 8)
  == "50.0,-32.5 -100.0,65.0"
