// The lines of the song's grid that a command can wait for, or a hit can be judged by.

import ./song_map { SongMap }
import ./units { Beats, Length, Position, end_of_timeline, one_beat }

// Each counts from the playhead, so a beat or a bar that has begun to be released is too late, and
// one that the playhead is exactly on isn't.
pub type When = now | next_beat | next_bar

// Returns the step between the lines that it waits for. No bar is longer than the timeline.
internal fn When.step(self) -> Length {
  match self {
    :now => 1
    :next_beat => one_beat
    :next_bar => end_of_timeline
  }
}

pub fn is_due(when: When, map: SongMap, position: Position) -> Bool {
  claim result == is_line(when.step(), map, position)
  claim if when is :next_beat { result == map.is_on_beat(position) }

  when is :now or line_until(when.step(), map, position) == position
}

// Lines fall at each bar's start, and at every step from there within the bar.
pub spec fn is_line(step: Length, map: SongMap, position: Position) -> Bool {
  (position - map.bar_at(position).start) % step == 0
}

// Returns the last line up to a position.
pub fn line_until(step: Length, map: SongMap, position: Position) -> Position {
  claim result <= position
  claim every at: Position {
    if result <= at <= position { is_line(step, map, at) == (at == result) }
  }

  map.bar_at(position).line_until(step, position)
}

// Returns the first line after a position.
pub fn line_after(step: Length, map: SongMap, position: Position) -> Beats {
  claim result > position
  claim every at: Position {
    if position < at <= result { is_line(step, map, at) == (at == result) }
  }

  map.bar_at(position).line_after(step, position)
}

// Returns the first line at or after a position.
pub fn line_from(step: Length, map: SongMap, position: Position) -> Beats {
  claim result >= position
  claim every at: Position {
    if position <= at <= result { is_line(step, map, at) == (at == result) }
  }

  if position == 0 { 0 } else { line_after(step, map, position - 1) }
}

// The beats from the start up to the end, which the playhead skips for the start.
pub data Loop { start: Position, end: Position } where start < end

pub fn is_ever_due(when: When, map: SongMap, region: Loop) -> Bool {
  claim result == any at: Position { region.start <= at < region.end and is_due(when, map, at) }

  is_due(when, map, region.start) or line_after(when.step(), map, region.start) < region.end
}
