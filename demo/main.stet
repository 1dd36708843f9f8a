// Prints the frame that's named on the command line, as an SVG picture.
import markup
import particles { Color, Frame, Particle, Timeline }
import ./celebration { ball_center, ball_radius, floor_y, plinth_size, plinth_top_left }

fn main() -> u8 {
  [argument] = Env.args() else return usage()
  number = argument.to_int() else return usage()

  var timeline = Timeline(celebration.celebration())
  Console.print(picture(timeline.frame(number)).text())
  0
}

fn usage() -> u8 {
  Log.line("usage: demo FRAME > frame.svg")
  2
}

fn picture(frame: Frame) -> Html {
  shapes = frame.layers.flat_map(layer => {
    if layer.name == "sparks" { layer.particles.map(streak) } else { layer.particles.map(paper) }
  })

  """
    <svg xmlns="http://www.w3.org/2000/svg" viewBox="0 0 1280 720" stroke-linecap="round">
    <rect width="1280" height="720" fill="#11121f"/>
    <rect y="{floor_y}" width="1280" height="{720.0 - floor_y}" fill="#262940"/>
    <rect x="{plinth_top_left.x}" y="{plinth_top_left.y}"
      width="{plinth_size.x}" height="{plinth_size.y}" fill="#262940"/>
    <circle cx="{ball_center.x}" cy="{ball_center.y}" r="{ball_radius}" fill="#343859"/>
    {shapes}
    </svg>
    """
}

fn streak(spark: Particle) -> Html {
  """
    <line x1="{spark.streak_from.x}" y1="{spark.streak_from.y}"
      x2="{spark.position.x}" y2="{spark.position.y}"
      stroke="#{hex(spark.color)}" stroke-width="{spark.size}"/>
    """
}

// A round scrap that narrows and widens as it turns, so that it seems to tumble.
fn paper(scrap: Particle) -> Html {
  radius = scrap.size / 2.0
  tilt = 0.2 + 0.8 * (scrap.angle * 1.7).to_radians().cos().abs()
  """
    <ellipse rx="{radius}" ry="{radius * tilt}" fill="#{hex(scrap.color)}"
      transform="translate({scrap.position.x} {scrap.position.y}) rotate({scrap.angle})"/>
    """
}

fn hex(color: Color) -> Text {
  [color.red, color.green, color.blue, color.alpha].map(channel => channel.hex(2)).join("")
}
