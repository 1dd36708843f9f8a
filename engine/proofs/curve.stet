// Shows which stretches are bent, and that no curve looks ahead.
part of curve

pub proof fn bends_only_within_a_run(keys: [Keyframe<Point>], at: Size) {
  claim (Curve.of(keys, at) is not none)
    == (1 <= at < keys.size - 1 and keys[at - 1].ease is :linear and keys[at].ease is :linear)
}

// The curves before a key don't depend on that key's ease, or on any later key.
pub proof fn later_keys_bend_nothing(
  a: [Keyframe<Point>],
  b: [Keyframe<Point>],
  last: Size,
  at: Size,
) {
  require at < last, last < a.size, last < b.size
  require identical(a[..last], b[..last]),
    identical(Keyframe { ..a[last], ease: b[last].ease }, b[last])
  claim identical(Curve.of(a, at), Curve.of(b, at))
}
