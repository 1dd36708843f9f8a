// How far 32-bit numbers round, and how much the engine allows for that.
import ./geometry { Point }

// The largest F32 below 1.
pub const almost_one = F32(1.0).nextafter(0.0)

// Rounding can leave a resting particle just inside an obstacle. It still counts as outside down to
// this fraction of the obstacle's coordinates, which is about a hundred roundings. That layer is
// the obstacle's skin.
pub const skin_share: F32 = 0.000_01

// Surfaces that are within this fraction of a skin are meant to be flush, and only differ by
// rounding.
pub const flush_share: F32 = 0.125

// Rounding can misplace a point on a path by less than this fraction of the way to it.
pub const blur_share: F32 = 0.000_000_5

// A particle within this many roundings of a surface may be lying on it.
pub const roundings_away: F32 = 4.0

// How far a point's own coordinates round in some direction.
pub inline fn grain_at(point: Point, normal: Point) -> F32 {
  ((normal.x * point.x).abs() + (normal.y * point.y).abs()) * F32.epsilon()
}

// The same as `grain_at(point, up)`. That would still multiply x by 0 in every lane, since a
// compiler has to allow for an x that isn't finite.
pub inline fn grain_on_ledge(point: Point) -> F32 { point.y.abs() * F32.epsilon() }

// How much further than that a particle may be put off a circle.
pub inline fn rounding_of_circle(radius: F32) -> F32 { radius * (2.0 * F32.epsilon()) }
