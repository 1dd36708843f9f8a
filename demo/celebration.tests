import particles { Timeline }

// If this fails and the celebration wasn't edited, the change has altered users' approved shots
// too.
test "the celebration looks as it did when it was approved" {
  var timeline = Timeline(celebration())
  expect [190, 18, 110].map(number => timeline.frame(number).fingerprint().hex(16))
    == ["0de96cfcb8f249e1", "e4de47795464ad49", "76c460f1e40c0ba5"]
}
