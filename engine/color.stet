// Colors, and how they change over a particle's life.

// Each channel runs from 0 to 255, and alpha isn't multiplied into the others.
pub data Color { red: u8, green: u8, blue: u8, alpha: u8 = 255 }

// Takes the digits that CSS does, as in Color(0xff8800).
pub fn Color.new(rgb: Int, alpha: u8 = 255) -> Color {
  require 0 <= rgb <= 0xffffff

  Color { red: u8(rgb >> 16), green: u8.wrap(rgb >> 8), blue: u8.wrap(rgb), alpha }
}

pub const white = Color(0xffffff)

internal inline fn Color.tinted(self, tint: Color) -> Color {
  by_channel(self, tint, (a, b) => u8((u32(a) * b + 127) / 255))
}

inline fn by_channel(a: Color, b: Color, mix: fn(u8, u8) -> u8) -> Color {
  Color {
    red: mix(a.red, b.red),
    green: mix(a.green, b.green),
    blue: mix(a.blue, b.blue),
    alpha: mix(a.alpha, b.alpha),
  }
}

pub type Gradient = [Color; 256]

// Blends from each color to the next, over equal stretches. With no colors, it's all white.
pub fn gradient(stops: [Color]) -> Gradient {
  var blended = [white; 256]
  if stops.is_empty() { return blended }
  for at in 0..256 {
    place = at * (stops.size - 1)
    share = place % 255
    blended[at] = by_channel(stops[place / 255], stops[place.ceil_div(255)], (from, to) => {
      u8((from * (255 - share) + to * share + 127) / 255)
    })
  }

  blended
}

// With more colors than this, a table of every shade would take more memory than it's worth.
const most_tabled_colors = 64

// Each color with each of the 256 tints, one color after another.
pub fn shades_of(colors: [Color], tints: Gradient) -> List<Color>? {
  if colors.size > most_tabled_colors { return none }
  List.filled_by(colors.size * 256, at => colors[at / 256].tinted(tints[at % 256]))
}
