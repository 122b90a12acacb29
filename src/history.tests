import ../downbeat { beats }
import ./song_map { SongMap, Timetable }

// Records a beat or a rest. Either lasts a second.
fn History.pass(edit self, from: Int, to: Int) {
  times = Frozen.of(Timetable.new(SongMap.new(60, beats(4))))
  starts = @spans.last()?.ends else 0
  ends = starts + times.time_to(beats(1), none)
  @record(Span { starts, ends, from: beats(from), to: beats(to), held_tempo: none, times })
}

test "playing on, going round a loop and resting each take one span" {
  var history = History.new()
  for beat in 0..400 { history.pass(beat % 4, beat % 4 + 1) }
  expect history.spans.size == 1
  for beat in 4..400 { history.pass(beat, beat + 1) }
  expect history.spans.size == 2
  for _ in 0..400 { history.pass(400, 400) }
  expect history.spans.size == 3
}

test "spans aren't joined across a change of map" {
  var history = History.new()
  history.pass(0, 1)
  history.leave_map()
  from = each(0, 1)
  history.pass(from, from + 1)
  expect history.spans.size == 2
}

test "the spans don't pile up in a long show" {
  var history = History.new()
  for second in 0..10_000 {
    history.pass(2 * second, 2 * second + 1)
    history.forget(1s * second)
    expect min(second, 11) <= history.spans.size <= 24
  }
}
