// Times an animator's session with the heavy shot. What it saw goes to standard output, so that two
// builds can be compared, and the times go to standard error.
import particles { Frame, Timeline }
import random
import ./heavy_shot { heavy_shot }

fn main() {
  start = Clock.monotonic()
  var timeline = Timeline(heavy_shot())
  view("jump to 400", edit timeline, [400])

  before_bounds = Clock.monotonic()
  if timeline.bounds() is some(bounds) { Console.print("bounds: {bounds}") }
  Log.line("bounds: {Clock.monotonic() - before_bounds}")

  var rng = random.new(1)
  view("play", edit timeline, List.filled_by(600, number => number))
  view("jump around", edit timeline, List.filled_by(100, _ => rng.below(600)))
  view("step back", edit timeline, List.filled_by(120, nth => 450 - nth))
  Log.line("in all: {Clock.monotonic() - start}")

  last = timeline.frame(599)
  Console.print("frame 599 is {last.fingerprint().hex(16)}, with {last.skipped()} births skipped")
}

fn view(title: Str, edit timeline: Timeline, numbers: [Int]) {
  start = Clock.monotonic()
  var seen: u64 = 0, drawing = 0s
  for number in numbers {
    frame = timeline.frame(number)
    before_drawing = Clock.monotonic()
    seen = seen *% 31 +% draw(frame)
    drawing += Clock.monotonic() - before_drawing
  }

  Console.print("{title}: {seen.hex(16)}")
  Log.line("{title}: {Clock.monotonic() - start}, of which the caller took {drawing}")
  Log.line("  {timeline.usage()}")
}

// Stands in for a renderer, by adding up every particle's position, streak and color.
fn draw(frame: Frame) -> u64 {
  var sum: u64 = 0
  for layer in frame.layers {
    for particle in layer.particles {
      (head, tail, color) = (particle.position, particle.streak_from, particle.color)
      place = (head.x + head.y) + (tail.x + tail.y)
      sum = sum +% (u64(place.bits()) + color.red + color.green + color.blue + color.alpha)
    }
  }

  sum
}
