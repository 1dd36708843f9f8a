import big { Integer }
import random { Rng }
import ./keyframes { Ease, number_at }

fn rate(keys: [Keyframe<F32>], start: Size = 0, steps_per_frame: u8 = 2, fps: F32 = 30.0) -> Rate {
  Rate.of(keys, start, steps_per_frame, fps) else panic("there are keys")
}

const most = u32.max_value()

expect Rate.of([], 0, 2, 30.0) is none

test "a particle is due only once the total goes above its number" {
  // The total comes to exactly 15 on frame 30, and waits there until frame 99.
  ease = each(Ease.linear, :smooth)
  ebb = rate([
    Keyframe(0, 30.0, ease),
    Keyframe(30, 0.0),
    Keyframe(99, 0.0, ease),
    Keyframe(200, 9.0),
  ])
  expect [0, 1, 59, 60, 61, 198, 199].map(step => ebb.due_before(step))
    == [0, 1, 15, 15, 15, 15, 16]
}

test "a rate of 0 releases nothing, and the slightest other one releases a particle" {
  expect rate([Keyframe(0, each(0.0, -0.0))]).due_before(1 << 39) == 0
  faint = rate([Keyframe(0, 0.0, :smooth), Keyframe(most, 1e-44)])
  expect faint.due_before(1) == 1 and faint.due_before(1 << 39) == 1
}

test "the longest and fastest rate doesn't overflow" {
  flood = rate([Keyframe(0, 0.0, each(Ease.linear, :smooth)), Keyframe(most, 1e6)], 0, 255, 1.0)
  expect flood.due_before(Int(most) * 255 - 255) == Int(most) * 500_000 - 999_999
}

// Up to four keys, about `spacing` frames apart.
fn some_keys(edit rng: Rng, spacing: Int) -> List<Keyframe<F32>> {
  List.filled_by(1 + rng.below(4), nth => {
    value = [0.0, 0.0, 30.0, rng.float(), rng.float() * 900.0, 1e6][rng.below(6)]
    Keyframe(u32(nth * spacing + rng.below(spacing)), F32(value), Ease.all[rng.below(3)])
  })
}

// An exact fraction.
data Ratio { top: Integer, bottom: Integer }

fn ratio(top: Int, bottom: Int = 1) -> Ratio {
  Ratio { top: Integer.from_int(top), bottom: Integer.from_int(bottom) }
}

fn exactly(number: F32) -> Ratio {
  top = Integer.from_float(F64(number) * 2.0.powi(150)) else panic("it's finite")
  Ratio { top, bottom: Integer.from_int(1).shl(150) }
}

fn Ratio.times(self, other: Ratio) -> Ratio {
  Ratio { top: @top.mul(other.top), bottom: @bottom.mul(other.bottom) }
}

fn Ratio.plus(self, other: Ratio, times: Int = 1) -> Ratio {
  top = @top.mul(other.bottom).add(other.top.mul(@bottom).mul_int(times))
  Ratio { top, bottom: @bottom.mul(other.bottom) }
}

fn value_between(from: Keyframe<F32>, to: Keyframe<F32>, done: Ratio) -> Ratio {
  share = match from.ease {
    :linear => done
    :smooth => done.times(done).times(ratio(3).plus(done, -2))
    :hold => ratio(0)
  }

  exactly(from.value).plus(share.times(exactly(to.value).plus(exactly(from.value), -1)))
}

// Adds up each stretch by Simpson's rule, which is exact for a cubic.
fn exact_count(keys: [Keyframe<F32>], start: Int, end: Int, steps_per_frame: u8, fps: F32) -> Int? {
  padded = [Keyframe(0, keys[0].value)] + keys + [Keyframe(most, keys[keys.size - 1].value)]
  var total = ratio(0)
  for at in 1..padded.size {
    (from, to) = (padded[at - 1], padded[at])
    (first, last) = (Int(from.frame) * steps_per_frame, Int(to.frame) * steps_per_frame)
    (low, high) = (max(first, start) - first, min(last, end) - first)
    if high <= low { continue }
    for (twice, weight) in [(2 * low, 1), (low + high, 4), (2 * high, 1)] {
      value = value_between(from, to, ratio(twice, 2 * (last - first)))
      total = total.plus(value.times(ratio(high - low, 6 * Int(steps_per_frame))), weight)
    }
  }

  Ratio { top, bottom } = exactly(fps)
  (try total.top.mul(bottom).div_rounded(total.bottom.mul(top), :ceiling)).to_int()
}

test "the count is the exact one, however long the shot" (seed: u32) {
  var rng = random.new(seed)
  spacing = [3, 40, 100_000, 800_000_000][rng.below(4)]
  keys = some_keys(edit rng, spacing)
  steps_per_frame = [u8(1), 2, 7, 255][rng.below(4)]
  fps = [F32(1.0), 23.976, 30.0, 1e6][rng.below(4)]
  start = rng.below(2) * rng.below(3 * spacing) * steps_per_frame
  step = rng.below(5 * spacing * steps_per_frame)
  expect rate(keys, start, steps_per_frame, fps).due_before(step)
    == exact_count(keys, start, step, steps_per_frame, fps)
}

test "each particle's moment is the one at which the total comes to its number" (seed: u32) {
  var rng = random.new(seed)
  keys = some_keys(edit rng, 4)
  (coarse, step) = (rate(keys), rng.below(36))
  (earlier, later) = (coarse.due_before(step), coarse.due_before(step + 1))
  if earlier == later { return }

  // This is the same rate, with 2^21 steps for each of those.
  fine = rate(keys.map(key => Keyframe { ..key, frame: key.frame << 15 }), 0, 128, 30.0 * 32_768.0)
  first = earlier + rng.below(later - earlier)
  for lane, move in coarse.first_moves(step, u32(first))[..min(later - first, litter_size)] {
    expect 0.0 < move <= 1.0
    moment = (step << 21) + Int((1.0 - F64(move)) * F64(1 << 21))
    expect fine.due_before(moment - 1) <= first + lane < fine.due_before(moment + 2)
  }
}

test "a particle's moment doesn't depend on its place in a litter" {
  // Litters start wherever a page's vacancies do, which skipped births can change.
  steady = rate([Keyframe(0, F32(500 + 20 * each(0..75)))])
  step = each(0..6)
  first = u32(steady.due_before(step))
  for lane, move in steady.first_moves(step, first) {
    expect steady.first_moves(step, first + u32(lane))[0] == move
  }
}
