test "extra punches don't matter, wherever they are" {
  expect completes([31, 32, 33], [31, 32, 33])
  expect completes([31, 32, 33], [99, 31, 31, 98, 32, 33, 97])
}

test "a runner who took a control too early may go back and put it right" {
  expect not completes([31, 32, 33], [31, 33, 32])
  expect completes([31, 32, 33], [31, 33, 32, 33])
}

test "every control is needed" {
  expect not completes([31, 32, 33], [])
  expect not completes([31, 32, 33], [32, 33])
  expect not completes([31, 32, 33], [31, 33])
  expect not completes([31, 32, 33], [31, 32])
}

test "a control that's on the course twice is visited twice, each time in its place" {
  expect completes([31, 32, 31, 33], [31, 32, 31, 33])
  expect not completes([31, 32, 31, 33], [31, 32, 33])
  expect not completes([31, 32, 31, 33], [31, 31, 32, 33])
  expect not completes([31, 32, 31, 33], [31, 32, 33, 31])
  expect not completes([31, 31], [31])
}
