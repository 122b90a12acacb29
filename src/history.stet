// What has been played, for as long as it can be asked about.

import ./span { Span }
import ./units { ClockTime, first_stamped, longest_time }

// How far before the latest release a question can go.
const memory = 10s

pub type History {
  // They end at the playhead. Some may end before the earliest time, and be waiting to be dropped.
  pub readonly spans: List<Span> = [],
  pub readonly earliest: Duration = -longest_time,

  // How many of the last spans were played by the present map.
  on_this_map: Size = 0,
}

pub fn History.new() -> History { History {} }

// Adds one pass over some ticks, or a rest. It joins the last span if it can, so that the spans
// don't multiply with the calls, the map's tempos or a loop's laps.
pub fn History.record(edit self, take span: Span) {
  if @on_this_map > 0 and edit @spans.last() is some(last) and last.leads_into(span) {
    last.to = span.to
    last.ends = span.ends
  } else {
    @spans.push(span)
    @on_this_map += 1
  }

  newest = @spans.size - 1
  if @on_this_map > 1 and @spans[newest].repeats(@spans[newest - 1]) {
    @spans[newest - 1].ends = @spans[newest].ends
    @spans[newest - 1].goes_round = true
    @spans.truncate(newest)
    @on_this_map -= 1
  }
}

// Call this when the map is replaced. Each span keeps just the part that it played, or a large map
// that's edited on every frame would be kept hundreds of times.
pub fn History.leave_map(edit self) {
  for edit span in @spans[@spans.size - @on_this_map..] {
    span.times = Frozen.of(span.times.excerpt(span.from, span.to))
  }

  @on_this_map = 0
}

// Moves the earliest time on for a release, and drops the spans that ended before it.
pub fn History.forget(edit self, now: ClockTime) {
  @earliest = max(@earliest, now - memory)
  stale = @spans.partition_point(span => span.ends < first_stamped(@earliest))

  // Dropping them moves the rest, so it waits until they're the greater part.
  if 2 * stale > @spans.size {
    @spans.remove_range(0, stale)
    @on_this_map = min(@on_this_map, @spans.size)
  }
}
