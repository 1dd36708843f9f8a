// Finds which obstacles a particle is near, so that it's only tested against those. It may name one
// too many, which only costs time, but never one too few.
import masks
import ./geometry { Point, larger }
import ./outline { Outline }

// Obstacles are found by their group. Each is a group by itself, unless there are more than this.
pub const most_groups = 32

// A set of groups, with a bit for each.
pub type Groups = u32

// Tables of this size are read by shuffles, for a whole row of lanes at once.
const cell_count = 32

// Cuts one axis of the stage into cells. The first and the last go on forever.
type Axis {
  origin: F32,
  cells_per_unit: F32,

  // The groups that have begun by the end of each cell, and those that haven't ended before it.
  begun: [Groups; cell_count] = [0; cell_count],
  unfinished: [Groups; cell_count] = [0; cell_count],
}

// Takes where each group begins and ends. One that has no span is never found.
fn Axis.of(spans: [(F32, F32)?]) -> Axis {
  ends = spans
    .filter_map(span => span)
    .flat_map(((from, to)) => [from, to])
    .filter(end => end.is_finite())
  (low, high) = (ends.min() else 0.0, ends.max() else 0.0)

  // Every end falls a little short of the two endless cells, where most of the empty stage is.
  cells_per_unit = (cell_count - 2.1) / max(high - low, 0.001)
  var axis = Axis { origin: low - 1.05 / cells_per_unit, cells_per_unit }
  for group, span in spans {
    (from, to) = span else continue
    for cell in axis.cell_of(from)..cell_count { axis.begun[cell] |= u32(1) << group }
    for cell in 0..=axis.cell_of(to) { axis.unfinished[cell] |= u32(1) << group }
  }

  axis
}

// However this rounds, a larger coordinate never gets an earlier cell.
inline fn Axis.cell_of(self, coordinate: F32) -> masks.Lane32 {
  ((coordinate - @origin) * @cells_per_unit).to_int_clamped(0, cell_count - 1)
}

inline fn Axis.groups_near(self, coordinate: F32, reach: F32) -> Groups {
  @begun[@cell_of(coordinate + reach)] & @unfinished[@cell_of(coordinate - reach)]
}

pub type Nearby {
  across: Axis,
  down: Axis,

  // Each group's outline, at the group's `place_of`.
  left: [F32; most_groups] = [0.0; most_groups],
  top: [F32; most_groups] = [0.0; most_groups],
  right: [F32; most_groups] = [0.0; most_groups],
  bottom: [F32; most_groups] = [0.0; most_groups],
}

// Takes each group's outline. A group that has none is never found.
pub fn Nearby.of(outlines: [Outline?]) -> Nearby {
  var nearby = Nearby {
    across: Axis.of(outlines.map(outline => outline.map(it => (it.left, it.right)))),
    down: Axis.of(outlines.map(outline => outline.map(it => (it.top, it.bottom)))),
  }

  for group, outline in outlines {
    Outline { left, top, right, bottom } = outline else continue
    place = place_of(u32(1) << group)
    (nearby.left[place], nearby.top[place]) = (left, top)
    (nearby.right[place], nearby.bottom[place]) = (right, bottom)
  }

  nearby
}

// Where tables keep a set's last group. Vectors can count leading zeros, but not trailing ones.
pub inline fn place_of(groups: Groups) -> masks.Lane32 { Int(u32(groups.leading_zeros()) & 31) }

// The groups whose outlines are within `reach` of a point on both axes, give or take a cell.
pub inline fn Nearby.groups_near(self, point: Point, reach: F32) -> Groups {
  @across.groups_near(point.x, reach) & @down.groups_near(point.y, reach)
}

// Where a point is, compared with a group's outline. Both are false if there are several groups.
pub data Placement {
  // It can't reach the outline after all.
  is_clear: Bool,

  // It's above the outline, and can't reach either side.
  is_over: Bool,
}

pub inline fn Nearby.placement(self, groups: Groups, point: Point, reach: F32) -> Placement {
  place = place_of(groups)
  beside = larger(@left[place] - point.x, point.x - @right[place])
  above = @top[place] - point.y
  is_alone = (groups & (groups -% 1)) == 0
  Placement {
    is_clear: is_alone & (larger(beside, larger(above, point.y - @bottom[place])) > reach),
    is_over: is_alone & (beside < -reach) & (above >= 0.0),
  }
}
