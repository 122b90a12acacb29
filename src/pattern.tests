import ../downbeat { beats }

fn tap(at: Position, value: Str) -> Event<Text> { Event { at, duration: 0, output: 0, value } }

fn listed(pattern: Pattern<Text>, from: Int, to: Int) -> List<Text> {
  slots(pattern, beats(from), beats(to))
    .map(found => "{pattern.events[found.event_index].value} {found.at}")
}

test "events are put in order, and a chord keeps its own" {
  pattern = Pattern.new(beats(2), [tap(beats(1), "g"), tap(0, "c"), tap(beats(1), "e")])
  expect listed(pattern, 0, 2) == ["c 0", "g 1", "e 1"]
}

test "a range has its start and not its end, and may cross repeats" {
  pattern = Pattern.new(beats(3), [tap(0, "kick"), tap(beats(2), "snare")])
  expect listed(pattern, 2, 8) == ["snare 2", "kick 3", "snare 5", "kick 6"]
  expect listed(pattern, 3, 3).is_empty() and listed(pattern, 5, 4).is_empty()
}

test "an event has to start inside its pattern" {
  expect Pattern.new(beats(2), [tap(0, "in"), tap(beats(2), "out")]) fails StartsTooLate {
    index: 1,
  }
}

test "a pattern may be silent" {
  expect listed(Pattern<Text>.new(beats(1), []), 0, 8).is_empty()
}
