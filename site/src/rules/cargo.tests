import ./samples { cone }

test "every slope's gradient is the fall in a metre at that angle" {
  for tenths in 150..=600 {
    gradient = Cargo { ..cone(0, 0), slope: Slope.units(tenths) }.gradient()
    expect gradient.atan2(1000.0).to_degrees().is_near(F64(tenths) / 10.0, 0.000_000_1)
  }
}
