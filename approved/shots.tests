const approved: [u8] = embed "fingerprints.txt"

// test/approved_shots.sh checks them all, on real vectors.
test "a shot looks as it did when it was approved" {
  number = each(0..40) + each(0, first_animated, first_curved)
  expect approved.utf8_lossy().lines()[number] == "{number} {fingerprint(shot(number))}"
}
