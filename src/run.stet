// A span of clock time in which the song plays straight on, goes round one loop, or stands still.
// Both what has been played and what will be are kept as lists of these, each starting as the one
// before it ends.

import ./song_map { Timetable }
import ./units { Beats, FineTime, Position, Tempo, first_stamped }

// It plays the ticks in from..to, once or lap after lap. If there are none, it's paused.
pub data Run {
  starts: FineTime,
  ends: FineTime,
  from: Position,
  to: Position,
  goes_round: Bool = false,
  held_tempo: Tempo?,
  times: Frozen<Timetable>,
}

// What's heard at one time. Bars are counted from 1.
pub data Heard { position: Position, is_playing: Bool, tempo: Tempo, bar: Int, into_bar: Beats }

// Returns what's heard at a time, which has to be in one of the runs.
pub fn heard_in(runs: [Run], time: Duration) -> Heard {
  cutoff = first_stamped(time + 1us)
  run = runs[runs.partition_point(each => each.starts < cutoff) - 1]
  position = if run.is_playing() { run.tick_before(cutoff).position } else { run.from }
  Heard {
    position,
    is_playing: run.is_playing(),
    tempo: run.held_tempo else run.times.map.tempo_at(position),
    bar: run.times.bar_number(position),
    into_bar: position - run.times.map.bar_at(position).start,
  }
}

fn Run.is_playing(self) -> Bool { @from < @to }

// Whether a run that comes next, by the same map, just carries this one on.
pub fn Run.leads_into(self, next: Run) -> Bool {
  @to == next.from
    and @held_tempo == next.held_tempo
    and @is_playing() == next.is_playing()
    and not @goes_round
}

// Whether this is another lap of the run before it, by the same map.
pub fn Run.repeats(self, before: Run) -> Bool {
  @from == before.from and @to == before.to and @held_tempo == before.held_tempo
}

// Returns how far into each lap a position is reached.
pub fn Run.time_to(self, position: Position) -> FineTime {
  @times.time_to(position, @held_tempo) - @times.time_to(@from, @held_tempo)
}

// One time that a position is played. A lap has no number, as there can be too many for an Int.
data Tick { position: Position, lap_starts: FineTime }

// Returns the last tick that it plays before a time, which has to be after its start.
fn Run.tick_before(self, cutoff: FineTime) -> Tick {
  latest = min(cutoff, @ends) - 1
  into_lap = (latest - @starts) % @time_to(@to)
  Tick {
    position: @times.position_after(@times.time_to(@from, @held_tempo) + into_lap, @held_tempo),
    lap_starts: latest - into_lap,
  }
}
