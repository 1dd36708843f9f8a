const most = u32.max_value()

fn release(count: u32, duration: u32, steps_per_frame: u8) -> Release {
  Release.of(Emitter { name: "", count, duration }, steps_per_frame, 30.0)
}

fn expect_as_by_division(release: Release, nth: u32) {
  delay = i128(nth) * release.steps
  expect release.age_at(Int(delay / release.count) + 7, nth) == 7
  expect release.first_move(nth) == 1.0 - F32(u32(delay % release.count)) / F32(release.count)
}

test "multiplying gives what dividing would" (
  count: u32,
  duration: u32,
  steps_per_frame: u8,
  nth: u32,
) {
  if count == 0 { return }
  expect_as_by_division(release(count, duration, steps_per_frame), each(nth % count, count - 1))
}

test "the longest and largest release doesn't overflow" {
  flood = release(most, most - 1, 255)
  expect flood.due_before(Int(most - 1) * 255 - 300) == most - 1
  expect_as_by_division(flood, most - 1)
  expect_as_by_division(release(most, most - 1, 1), each(u32(1), most - 2, most - 1))
}
