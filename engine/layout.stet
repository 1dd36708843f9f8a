// How obstacles stand toward each other: which are neighbors, and which boxes are in a row.
import ./bodies { Body, box_normals }
import ./geometry { Point }
import ./outline { Outline }

// A body, and all that's around it.
pub data Site {
  body: Body,

  // The bodies that a box's skin might touch, with the box itself, in the order they were listed.
  // It may name too many, and that changes nothing.
  neighbors: List<Body>,
  rows: read Rows,
}

pub type Layout { districts: List<District>, rows: Rows }

// Some bodies that are next to each other in the list, and a rectangle around them. With these, a
// box needn't be compared with every other body.
data District { outline: Outline, members: [Body] }

pub fn Layout.of(listed: [Body]) -> Layout {
  districts = listed.chunks(max(listed.size.isqrt(), 1)).map(members => {
    var outline = members[0].room()
    for member in members { outline = outline.union(member.room()) }
    District { outline, members }
  })

  Layout { districts, rows: Rows.of(listed) }
}

// Only a box is fitted to its neighbors, so other bodies are given none.
pub fn Layout.site_of(self, body: Body) -> Site {
  Site { body, neighbors: if body.is_box() { @neighbors_in(body.room()) } else { [] }, rows: @rows }
}

fn Layout.neighbors_in(self, room: Outline) -> List<Body> {
  var neighbors = List<Body>()
  for district in @districts {
    if not district.outline.overlaps(room) { continue }
    for member in district.members {
      if member.room().overlaps(room) { neighbors.push(member) }
    }
  }

  neighbors
}

// The boxes that have a side on one line are a row. A caller lays a row by adding up from one end,
// so even its seams near the origin are as wide as the rounding at its furthest box.
pub type Rows { thickest_skins: Map<Line, F32> }

// The way that a side faces, and the bits of its level.
type Line = (i8, i8, u32)

fn line_of(normal: Point, level: F32) -> Line { (i8(normal.x), i8(normal.y), (level + 0.0).bits()) }

pub fn Rows.of(listed: [Body]) -> Rows {
  var thickest_skins = Map<Line, F32>()
  for box in listed {
    if not box.is_box() { continue }
    for normal in box_normals {
      edit thickest = thickest_skins.get_or_insert(line_of(normal, box.outline.span(normal).1), 0.0)
      thickest = max(thickest, box.skin)
    }
  }

  Rows { thickest_skins }
}

// The widest gap that counts as a seam in the row that a box's side is in.
pub fn Rows.widest_seam(self, normal: Point, level: F32) -> F32 {
  @thickest_skins.get(line_of(normal, level)) else panic("every box is in the rows")
}
