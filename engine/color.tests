expect Color(0x123456, 7) == Color { red: 0x12, green: 0x34, blue: 0x56, alpha: 7 }
expect Color(0xff8000).tinted(Color(0x8080ff, 0)) == Color(0x804000, 0)

test "a white tint changes nothing" (color: Color) { expect color.tinted(white) == color }

test "a gradient passes through each of its colors" (a: Color, b: Color, c: Color, d: Color) {
  blended = gradient([a, b, c, d])
  expect [blended[0], blended[85], blended[170], blended[255]] == [a, b, c, d]
  expect gradient([a]) == [a; 256] and gradient([]) == [white; 256]
}

expect gradient([Color(0), white])[0x40] == Color(0x404040)
