// What the engine works out from one obstacle's shape, whatever is around it.
import ./effect { Obstacle, Shape }
import ./geometry { Point, heading }
import ./outline { Outline }
import ./rounding { grain_at, rounding_of_circle, skin_share }

// A box's faces overhang it by its skin, so a thick one would show. This is one rounding at the
// largest coordinate that's allowed.
const thickest_box_skin: F32 = 0.0625

// The ways that a box's sides face, in clockwise order. Its top comes first, since that's its
// ledge.
pub const box_normals = [heading(0.0), heading(90.0), heading(180.0), heading(270.0)]

pub data Surface { bounce: F32, friction: F32 }

pub data Body {
  shape: Shape,
  surface: Surface,

  // The smallest rectangle that holds it. A box, a floor and an upright wall fill theirs.
  outline: Outline,
  fills_outline: Bool,

  // How far a box's faces reach behind its surface and beyond its corners. It's 0 for other shapes.
  skin: F32,
}

pub fn Body.of(obstacle: Obstacle) -> Body {
  Body(obstacle.shape, Surface { bounce: obstacle.bounce, friction: obstacle.friction })
}

pub fn Body.new(shape: Shape, surface: Surface) -> Body {
  (outline, fills_outline) = match shape {
    :floor(y) => (Outline { ..everywhere, top: y }, true)
    :wall(through, facing) => behind_wall(through, heading(facing))
    :box(top_left, bottom_right) => (Outline(top_left, bottom_right), true)
    :circle(center, radius) => (Outline.around(center, radius), false)
  }

  skin = if shape is :box(top_left, bottom_right) {
    min(max(top_left.length(), bottom_right.length()) * skin_share, thickest_box_skin)
  } else {
    0.0
  }

  Body { shape, surface, outline, fills_outline, skin }
}

const everywhere = Outline.around(Point {}, F32.infinity())

// A wall's outline, and whether it fills that.
fn behind_wall(through: Point, outward: Point) -> (Outline, Bool) {
  if outward.x != 0.0 and outward.y != 0.0 { return (everywhere, false) }
  var outline = everywhere
  if outward.x < 0.0 { outline.left = through.x }
  if outward.y < 0.0 { outline.top = through.y }
  if outward.x > 0.0 { outline.right = through.x }
  if outward.y > 0.0 { outline.bottom = through.y }
  (outline, true)
}

pub fn Body.is_box(self) -> Bool { @shape is :box(_, _) }

// Its outline, with more to spare than any box's skin.
pub fn Body.room(self) -> Outline {
  Outline { left, top, right, bottom } = @outline
  spare = 2.0 * thickest_box_skin
  Outline(Point(left, top) - Point(spare, spare), Point(right, bottom) + Point(spare, spare))
}

// The surface of a wall or a circle near a point, which is `height` above it.
pub data Slope { normal: Point, height: F32, rounding: F32 }

pub fn Slope.near(shape: Shape, point: Point) -> Slope? {
  match shape {
    :floor(_) | :box(_, _) => none
    :wall(through, facing) => {
      normal = heading(facing)
      height = normal.dot(point) - normal.dot(through)
      Slope { normal, height, rounding: grain_at(point, normal) }
    }
    :circle(center, radius) => {
      distance = (point - center).length()
      normal = (point - center) * (1.0 / distance)
      rounding = grain_at(point, normal) + rounding_of_circle(radius)
      Slope { normal, height: distance - radius, rounding }
    }
  }
}

// Whether it passes through the square that a skin makes around that point.
pub fn Slope.is_within(self, skin: F32) -> Bool { @height.abs() <= skin * @normal.taxicab_length() }
