import ../downbeat { beats }

test "tempos can be set in any order, and the last at a position wins" {
  var map = SongMap.new(120, beats(4))
  map.set_tempo(beats(8), 60)
  map.set_tempo(beats(4), 100)
  map.set_tempo(beats(4), 90.5)
  expect map.tempo_at(beats(4) - 1) == 120
  expect map.tempo_at(beats(4)) == 90.5
  expect map.tempo_at(end_of_timeline) == 60
  expect map.next_tempo_change(beats(4)) == beats(8)
  expect map.next_tempo_change(beats(8)) == end_of_timeline
}

test "a change of bar length starts a bar" {
  var map = SongMap.new(120, beats(4))
  map.set_bar_length(beats(6), beats(3))
  expect map.bar_at(beats(3)) == Bar { start: 0, end: beats(4) }
  expect map.bar_at(beats(4)) == Bar { start: beats(4), end: beats(6) }
  expect map.bar_at(beats(10)) == Bar { start: beats(9), end: beats(12) }
}

test "in seven eighths, beats are counted from each bar line" {
  map = SongMap.new(120, beats(7, 2))
  expect map.next_beat(beats(3)) == beats(7, 2)
  expect map.next_beat(beats(7, 2)) == beats(9, 2)
  expect map.is_on_beat(beats(9, 2)) and not map.is_on_beat(beats(4))
}
