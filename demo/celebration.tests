import particles { Timeline }

// If this fails and the celebration wasn't edited, the change has altered users' approved shots
// too.
test "the celebration looks as it did when it was approved" {
  var timeline = Timeline(celebration())
  expect [190, 18, 110].map(number => timeline.frame(number).fingerprint().hex(16))
    == ["969cb428062c6f78", "e4de47795464ad49", "88ea7af193594b2a"]
}
