test "a picture has a shape for each particle" {
  var timeline = Timeline(celebration.celebration())
  frame = timeline.frame(25)
  svg = picture(frame).text()
  expect svg.count("<ellipse") == 1400
  expect svg.count("<line") == frame.particle_count() - 1400
}

expect hex(Color(0x0a0b0c, alpha: 13)) == "0a0b0c0d"
