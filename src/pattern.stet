// A list of events with a length, and where they fall when it's repeated.

import ./units { Beats, Length, Position }

// The output is an index into the scheduler's delays, and the value is whatever that output needs,
// such as a pitch or a color. An event may have no duration, or ring on past its pattern's end.
pub data Event<Value> { at: Position, duration: Position, output: Size, value: Value }

pub type Pattern<Value> { pub readonly length: Length, pub readonly events: List<Event<Value>> }
  claim every event in @events { event.at < @length }
  claim every later, event in @events {
    every earlier in 0..later { @events[earlier].at <= event.at }
  }

// Such an event would belong to the next repeat, and would never play in the last.
pub data StartsTooLate { index: Int }

pub StartsTooLate is Shown {
  fn text(self) -> Text { "event {@index} doesn't start before its pattern's end" }
}

// The events can be in any order. Those that start together keep the order that they're given in.
pub fn Pattern.new(length: Length, take events: List<Event<Value>>) -> Pattern<Value>
    fails StartsTooLate {
  claim fails == (old events).any(event => event.at >= length)
  claim if succeeds {
    result.length == length and is_permutation(result.events, old events)
  }

  if events.find_where(event => event.at >= length) is some(index) { fail StartsTooLate { index } }
  events.sort_by(event => event.at)
  Pattern { length, events }
}

// A place where an event comes round, measured from the start of the first repeat.
pub data Slot { at: Beats, event_index: Int }

spec fn Pattern.has(self, slot: Slot) -> Bool {
  0 <= slot.event_index < @events.size and slot.at % @length == @events[slot.event_index].at
}

// Returns, in order, what starts in from..to if the pattern repeats forever.
pub fn slots<Value>(pattern: Pattern<Value>, from: Beats, to: Beats) -> List<Slot> {
  require 0 <= from
  claim every each in result { from <= each.at < to }
  claim every each: Slot {
    result.count_of(each) == if from <= each.at < to and pattern.has(each) { 1 } else { 0 }
  }

  var found = List<Slot>(), repeat_start = from - from % pattern.length
  while repeat_start < to {
    invariant repeat_start >= 0 and repeat_start % pattern.length == 0

    first = pattern.count_before(from - repeat_start)
    for event_index in first..pattern.count_before(to - repeat_start) {
      invariant every each: Slot {
        is_passed = each.at < repeat_start
          or (each.at < repeat_start + pattern.length and each.event_index < event_index)
        found.count_of(each)
          == if from <= each.at < to and pattern.has(each) and is_passed { 1 } else { 0 }
      }

      found.push(Slot { at: repeat_start + pattern.events[event_index].at, event_index })
    }

    repeat_start += pattern.length
  }

  found
}

fn Pattern.count_before(self, position: Beats) -> Int {
  claim 0 <= result <= @events.size
  claim every index, event in @events { (index < result) == (event.at < position) }

  @events.partition_point(event => event.at < position)
}
