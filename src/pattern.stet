// A stretch of events, and where they fall when it's repeated.

import ./units { Beats, Length, Position }

// The output is an index into the scheduler's delays, and the value is whatever that output needs,
// such as a pitch or a color. An event may have no duration, or ring on past its pattern's end.
pub data Event<Value> { at: Position, duration: Position, output: Size, value: Value }

// The events are in order, and each starts inside the pattern.
pub type Pattern<Value> { pub readonly length: Length, pub readonly events: List<Event<Value>> }

// Such an event would belong to the next repeat, and would never play in the last.
pub data StartsTooLate { index: Int }

pub StartsTooLate is Shown {
  fn text(self) -> Text { "event {@index} doesn't start before its pattern's end" }
}

// The events can be in any order. Those that start together keep the order that they're given in.
pub fn Pattern.new(length: Length, take events: List<Event<Value>>) -> Pattern<Value>
    fails StartsTooLate {
  if events.find_where(event => event.at >= length) is some(index) { fail StartsTooLate { index } }
  events.sort_by(event => event.at)
  Pattern { length, events }
}

// One time that an event comes round, measured from the start of the first repeat.
pub data Occurrence { at: Beats, event_index: Int }

// Returns, in order, what starts in from..to if the pattern repeats forever.
pub fn occurrences<Value>(pattern: Pattern<Value>, from: Beats, to: Beats) -> List<Occurrence> {
  require 0 <= from

  var found = List<Occurrence>(), repeat_start = from - from % pattern.length
  while repeat_start < to {
    first = pattern.count_before(from - repeat_start)
    for event_index in first..pattern.count_before(to - repeat_start) {
      found.push(Occurrence { at: repeat_start + pattern.events[event_index].at, event_index })
    }

    repeat_start += pattern.length
  }

  found
}

fn Pattern.count_before(self, position: Beats) -> Int {
  @events.partition_point(event => event.at < position)
}
