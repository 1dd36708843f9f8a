test heading {
  0.0   => up
  90.0  => Point(1.0, 0.0)
  180.0 => Point(0.0, 1.0)
  -90.0 => Point(-1.0, 0.0)
  720.0 => up
}

test "a heading agrees with sin and cos" {
  for tenths in -7200..=7200 {
    degrees = F32(tenths) / 10.0
    radians = F64(degrees).to_radians()
    expect (heading(degrees) - Point(F32(radians.sin()), F32(-radians.cos()))).length() < 1e-6
  }
}
