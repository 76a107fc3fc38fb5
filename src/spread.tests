import ./counts { Counts }

test "the spread at each position names every tied candidate" {
  var exposure = Exposure(3)
  exposure.add(Counts.check(6, [[3, 2, 1], [3, 2, 1], [0, 2, 4]]), 10)
  expect Spread.at(exposure, 0) == Spread { best: [0, 1], worst: [2], gap: 30 }
  expect Spread.at(exposure, 1) == Spread { best: [0, 1, 2], worst: [0, 1, 2], gap: 0 }
  expect Spread.at(exposure, 2) == Spread { best: [2], worst: [0, 1], gap: 30 }
}

test "a lone candidate has no spread" {
  var exposure = Exposure(1)
  exposure.add(Counts.check(6, [[6]]), 10)
  expect Spread.at(exposure, 0) == Spread { best: [0], worst: [0], gap: 0 }
}
