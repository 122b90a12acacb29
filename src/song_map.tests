import ../downbeat { beats }

test "tempos can be set in any order, and the last at a position wins" {
  var map = SongMap.new(120, beats(4))
  map.set_tempo(beats(8), 60)
  map.set_tempo(beats(4), 100)
  map.set_tempo(beats(4), 90.5)
  expect map.tempo_at(beats(4) - 1) == 120
  expect map.tempo_at(beats(4)) == 90.5
  expect map.tempo_at(end_of_timeline) == 60
  expect map.next_tempo_change(beats(4)) == beats(8)
  expect map.next_tempo_change(beats(8)) == end_of_timeline
}

test "a change of bar length starts a bar" {
  var map = SongMap.new(120, beats(4))
  map.set_bar_length(beats(6), beats(3))
  expect map.bar_at(beats(3)) == Bar { start: 0, end: beats(4) }
  expect map.bar_at(beats(4)) == Bar { start: beats(4), end: beats(6) }
  expect map.bar_at(beats(10)) == Bar { start: beats(9), end: beats(12) }
}

test "in seven eighths, beats are counted from each bar line" {
  map = SongMap.new(120, beats(7, 2))
  expect map.next_beat(beats(3)) == beats(7, 2)
  expect map.next_beat(beats(7, 2)) == beats(9, 2)
  expect map.is_on_beat(beats(9, 2)) and not map.is_on_beat(beats(4))
}

test "a timetable adds up the tempos before a position, unless one is held" {
  var map = SongMap.new(60, beats(4))
  map.set_tempo(beats(2), 120)
  map.set_tempo(beats(6), 30)
  times = Timetable.new(map)
  expect units.stamp(times.time_to(beats(4), none)) == 3s
  expect units.stamp(times.time_to(beats(7), none)) == 6s
  expect units.stamp(times.time_to(beats(7), 60)) == 7s
}

test "a timetable finds a position from its time, even at the extremes" {
  var map = SongMap.new(0.1, beats(4))
  map.set_tempo(beats(2), 1_000_000)
  map.set_tempo(beats(3), 0.1)
  times = Timetable.new(map)
  position = each(Beats(1), beats(2), beats(2) + 1, beats(3), end_of_timeline)
  held = if each(true, false) { Tempo(133.333333) } else { none }
  expect times.position_after(times.time_to(position, held), held) == position
  expect times.position_after(times.time_to(position, held) - 1, held) == position - 1
}

test "a bar that's cut short counts as one" {
  var map = SongMap.new(120, beats(4))
  map.set_bar_length(beats(6), beats(3))
  map.set_bar_length(beats(12), beats(1))
  times = Timetable.new(map)
  expect [0, 3, 4, 6, 11, 12, 13].map(beat => times.bar_number(beats(beat)))
    == [1, 1, 2, 3, 4, 5, 6]
}

test "an excerpt has the same times and bars, and only the changes that it needs" {
  var map = SongMap.new(120, beats(4))
  for n in 1..100 {
    map.set_tempo(beats(n), Tempo(60 + n))
    map.set_bar_length(beats(n), beats(1 + n % 3, 5))
  }

  whole = Timetable.new(map)
  from = beats(each(0, 1, 3, 100, 101), 2)
  excerpt = whole.excerpt(from, from + beats(2))
  expect excerpt.map.tempos.size <= 4 and excerpt.map.bar_lengths.size <= 4

  at = from + beats(each(0..20), 10)
  expect excerpt.time_to(at, none) - excerpt.time_to(from, none)
    == whole.time_to(at, none) - whole.time_to(from, none)
  expect excerpt.bar_number(at) == whole.bar_number(at)
  expect excerpt.map.bar_at(at) == map.bar_at(at)
}
