// The lines of the song's grid that a command can wait for, or a hit can be judged by.

import ./song_map { SongMap }
import ./units { Beats, Length, Position, one_beat }

// Each counts from the playhead, so a beat or a bar that has begun to be released is too late, and
// one that the playhead is exactly on isn't.
pub type When = now | next_beat | next_bar

pub fn is_due(when: When, map: SongMap, position: Position) -> Bool {
  match when {
    :now => true
    :next_beat => map.is_on_beat(position)
    :next_bar => map.bar_at(position).start == position
  }
}

// Returns the first later position that's due.
pub fn next_due(when: When, map: SongMap, position: Position) -> Beats {
  claim result > position
  claim every at: Position {
    if position < at <= result { is_due(when, map, at) == (at == result) }
  }

  match when {
    :now => position + 1
    :next_beat => map.next_beat(position)
    :next_bar => map.bar_at(position).end
  }
}

// Returns the latest position up to this one that's due.
pub fn last_due(when: When, map: SongMap, position: Position) -> Beats {
  claim 0 <= result <= position
  claim every at: Position {
    if result <= at <= position { is_due(when, map, at) == (at == result) }
  }

  match when {
    :now => position
    :next_beat => position - (position - map.bar_at(position).start) % one_beat
    :next_bar => map.bar_at(position).start
  }
}

// Lines fall at each bar's start, and at every step from there within the bar.
pub spec fn is_line(step: Length, map: SongMap, position: Position) -> Bool {
  (position - map.bar_at(position).start) % step == 0
}

// Returns the last line up to a position.
pub fn line_until(step: Length, map: SongMap, position: Position) -> Position {
  claim result <= position
  claim every at: Position {
    if result <= at <= position { is_line(step, map, at) == (at == result) }
  }

  position - (position - map.bar_at(position).start) % step
}

// Returns the first line at or after a position.
pub fn line_from(step: Length, map: SongMap, position: Position) -> Beats {
  claim result >= position
  claim every at: Position {
    if position <= at <= result { is_line(step, map, at) == (at == result) }
  }

  before = line_until(step, map, position)
  if before == position { position } else { min(before + step, map.bar_at(position).end) }
}

// The beats from the start up to the end, which the playhead skips for the start.
pub data Loop { start: Position, end: Position } where start < end

pub fn is_ever_due(when: When, map: SongMap, region: Loop) -> Bool {
  claim result == any at: Position { region.start <= at < region.end and is_due(when, map, at) }

  is_due(when, map, region.start) or next_due(when, map, region.start) < region.end
}
