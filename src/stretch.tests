import ../downbeat { beats }

test "a stretch stops short of a beat that's heard just at the frontier" {
  short = Stretch.new(0, 120, beats(8), 500ms)
  expect short.length <= beats(1) and short.heard_at(short.length) == 500ms
  expect Stretch.new(0, 120, beats(8), 500_001us).length > beats(1)
}

test "a stretch stops at its limit" {
  stretch = Stretch.new(units.to_fine(10s), 120, beats(8), 1h)
  expect stretch.length == beats(8) and stamp(stretch.ends()) == 14s
}
