// A span of clock time in which the song plays straight on, goes round one loop, or stands still.
// Both what has been played and what will be are kept as lists of these, each starting as the one
// before it ends.

import ./grid
import ./song_map { Timetable, later_takes_longer, time_between, times_add }
import ./units { Beats, FineTime, Length, Position, Tempo, first_stamped, longest_time, stamp }

// The first time that's stamped beyond the clock's range.
pub const end_of_clock = first_stamped(longest_time + 1us)

// It plays the ticks in from..to, once or lap after lap. If there are none, it's paused.
pub data Span {
  starts: FineTime,
  ends: FineTime,
  from: Position,
  to: Position,
  goes_round: Bool = false,
  held_tempo: Tempo?,
  times: Frozen<Timetable>,
}

// What's heard at one time. Bars are counted from 1.
pub data Heard { position: Position, is_playing: Bool, tempo: Tempo, bar: Int, into_bar: Beats }

// Returns what's heard at a time, which has to be in one of the spans.
pub fn heard_in(spans: [Span], time: Duration) -> Heard {
  cutoff = first_stamped(time + 1us)
  span = spans[spans.partition_point(each => each.starts < cutoff) - 1]
  position = if span.is_playing() { span.tick_before(cutoff).position } else { span.from }
  Heard {
    position,
    is_playing: span.is_playing(),
    tempo: span.held_tempo else span.times.map.tempo_at(position),
    bar: span.times.bar_number(position),
    into_bar: position - span.times.map.bar_at(position).start,
  }
}

// A position, and a time at which it's played.
pub data Line { position: Position, heard_at: Duration }

// The positions that a question is looking for: just one, or the lines that are a step apart.
pub type Target = at(Position) | lines(Length)

// Returns the first of a target's positions that's played at or after a time, within the clock's
// range.
pub fn first_in(spans: [Span], target: Target, time: Duration) -> Line? {
  claim if result is some(line) { time <= line.heard_at <= longest_time }
  claim if result is some(line) and target is :at(position) { line.position == position }

  since = first_stamped(time)
  for span in spans[spans.partition_point(each => each.ends <= since)..] {
    if span.first_tick(target, since) is some(tick) {
      return if span.time_of(tick) < end_of_clock { span.line_at(tick) } else { none }
    }
  }

  none
}

// Returns when the last line before a time is played.
pub fn last_line_time(spans: [Span], step: Length, time: Duration) -> Duration? {
  cutoff = first_stamped(time)
  for span in reverse spans[..spans.partition_point(each => each.starts < cutoff)] {
    if span.last_line_tick(step, cutoff) is some(tick) { return stamp(span.time_of(tick)) }
  }

  none
}

fn Span.is_playing(self) -> Bool { @from < @to }

// Whether a span that comes next, by the same map, just carries this one on.
pub fn Span.leads_into(self, next: Span) -> Bool {
  @to == next.from
    and @held_tempo == next.held_tempo
    and @is_playing() == next.is_playing()
    and not @goes_round
}

// Whether this is another lap of the span before it, by the same map.
pub fn Span.repeats(self, before: Span) -> Bool {
  @from == before.from and @to == before.to and @held_tempo == before.held_tempo
}

// Returns how far into each lap a position is reached.
pub fn Span.time_to(self, position: Position) -> FineTime {
  claim if position >= @from {
    result == time_between(@times.map, @held_tempo, Int(@from), Int(position))
  }

  @times.time_to(position, @held_tempo) - @times.time_to(@from, @held_tempo)
}

// One time that a position is played. A lap has no number, as there can be too many for an Int.
data Tick { position: Position, lap_starts: FineTime }

// Returns the last tick that it plays before a time, which has to be after its start.
fn Span.tick_before(self, cutoff: FineTime) -> Tick {
  require @is_playing() and @starts < min(cutoff, @ends)
  claim @plays(result)
  claim @time_of(result) < min(cutoff, @ends) <= result.lap_starts + @time_to(result.position + 1)

  latest = min(cutoff, @ends) - 1
  proof later_takes_longer(@times.map, @held_tempo, Int(@from), Int(@to))
  into_lap = (latest - @starts) % @time_to(@to)
  position = @times.position_after(@times.time_to(@from, @held_tempo) + into_lap, @held_tempo)
  proof later_takes_longer(@times.map, @held_tempo, Int(position), Int(@to))
  prove position >= @from by {
    if position < @from {
      later_takes_longer(@times.map, @held_tempo, Int(@from), Int(position) + 1)
    }
  }

  Tick { position, lap_starts: latest - into_lap }
}

// Whether a tick is one of its own, in a lap that starts a whole number of laps after it does.
spec fn Span.plays(self, tick: Tick) -> Bool {
  lap = time_between(@times.map, @held_tempo, Int(@from), Int(@to))
  @from <= tick.position < @to
    and @starts <= tick.lap_starts < @ends
    and lap > 0
    and (tick.lap_starts - @starts) % lap == 0
}

fn Span.time_of(self, tick: Tick) -> FineTime { tick.lap_starts + @time_to(tick.position) }

fn Span.line_at(self, tick: Tick) -> Line {
  Line { position: tick.position, heard_at: stamp(@time_of(tick)) }
}

// Returns the first of a target's ticks that it plays at or after a time. Every lap is alike, so
// it's in that time's lap or the next.
fn Span.first_tick(self, target: Target, since: FineTime) -> Tick? {
  claim if result is some(tick) { @plays(tick) and @time_of(tick) >= since }
  claim if result is some(tick) and target is :at(position) { tick.position == position }

  if not @is_playing() or since >= @ends { return none }

  var lap_starts = @starts
  if since > @starts {
    passed = @tick_before(since)
    if @first_position(target, passed.position + 1) is some(position) {
      proof later_takes_longer(@times.map, @held_tempo, Int(position), Int(passed.position) + 1)
      return Tick { ..passed, position }
    }

    lap_starts = passed.lap_starts + @time_to(@to)
  }

  if lap_starts >= @ends { return none }
  Tick { position: try @first_position(target, @from), lap_starts }
}

// Returns the first of a target's positions in what's left of a lap.
fn Span.first_position(self, target: Target, from: Position) -> Position? {
  found = match target {
    :at(position) => position
    :lines(step) => grid.line_from(step, @times.map, from)
  }

  if from <= found < @to { found } else { none }
}

// Returns the last line that it plays before a time, which has to be after its start. It's in that
// time's lap or the one before.
fn Span.last_line_tick(self, step: Length, cutoff: FineTime) -> Tick? {
  if not @is_playing() { return none }

  passed = @tick_before(cutoff)
  in_this_lap = grid.line_until(step, @times.map, passed.position)
  if in_this_lap >= @from { return Tick { ..passed, position: in_this_lap } }

  in_any_lap = grid.line_until(step, @times.map, @to - 1)
  if in_any_lap < @from or passed.lap_starts == @starts { return none }
  Tick { position: in_any_lap, lap_starts: passed.lap_starts - @time_to(@to) }
}
