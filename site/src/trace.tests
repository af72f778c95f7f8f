import ./hull { Point }

fn heeled(degrees: F64) -> Motion { Motion { at: Point.zero(), angle: -degrees.to_radians() } }

test "a lurch to port sets the range, until it's 28 seconds old" {
  var trace = Trace()
  trace.record(heeled(-20.0))
  for _ in 0..279 { trace.record(heeled(5.0)) }
  expect trace.widest().is_near(20.0, 1e-9) and range_for([Trace(), trace]) == 24
  trace.record(heeled(5.0))
  expect trace.widest().is_near(5.0, 1e-9) and range_for([trace]) == 8
}

// Starboard is to the right, and rolling toward it is up.
expect points([Sample { heel: 4.0, rate: 2.0 }, Sample { heel: -8.0, rate: -4.0 }], 8)
  == "50.0,-32.5 -100.0,65.0"
