import particles { Timeline }

// If this fails and the celebration wasn't edited, the change has altered users' approved shots
// too.
test "the celebration looks as it did when it was approved" {
  var timeline = Timeline(celebration())
  expect [190, 18, 110].map(number => timeline.frame(number).fingerprint().hex(16))
    == ["ae02390f47a25dbc", "e4de47795464ad49", "3a4aa5e1c776a83e"]
}
