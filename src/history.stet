// What has been played, for as long as it can be asked about.

import ./run { Run }
import ./units { ClockTime, first_stamped, longest_time }

// How far before the latest release a question can go.
const memory = 10s

pub type History {
  // They end at the playhead. Some may end before the earliest time, and be waiting to be dropped.
  pub readonly runs: List<Run> = [],
  pub readonly earliest: Duration = -longest_time,

  // How many of the last runs were played by the present map.
  on_this_map: Size = 0,
}

pub fn History.new() -> History { History {} }

// Adds one pass over some ticks, or a rest. It joins the last run if it can, so that the runs don't
// multiply with the calls, the map's tempos or a loop's laps.
pub fn History.record(edit self, take run: Run) {
  if @on_this_map > 0 and edit @runs.last() is some(last) and last.leads_into(run) {
    last.to = run.to
    last.ends = run.ends
  } else {
    @runs.push(run)
    @on_this_map += 1
  }

  newest = @runs.size - 1
  if @on_this_map > 1 and @runs[newest].repeats(@runs[newest - 1]) {
    @runs[newest - 1].ends = @runs[newest].ends
    @runs[newest - 1].goes_round = true
    @runs.truncate(newest)
    @on_this_map -= 1
  }
}

// Call this when the map is replaced. Each run keeps just the part that it played, or a large map
// that's edited on every frame would be kept hundreds of times.
pub fn History.leave_map(edit self) {
  for edit run in @runs[@runs.size - @on_this_map..] {
    run.times = Frozen.of(run.times.excerpt(run.from, run.to))
  }

  @on_this_map = 0
}

// Moves the earliest time on for a release, and drops the runs that ended before it.
pub fn History.forget(edit self, now: ClockTime) {
  @earliest = max(@earliest, now - memory)
  stale = @runs.partition_point(run => run.ends < first_stamped(@earliest))

  // Dropping them moves the rest, so it waits until they're the greater part.
  if 2 * stale > @runs.size {
    @runs.remove_range(0, stale)
    @on_this_map = min(@on_this_map, @runs.size)
  }
}
