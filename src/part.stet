// A pattern that has been handed to the scheduler, and how far through it the playhead is.

import ./grid { When }
import ./outbox { PartId }
import ./pattern as patterns { Slot, Pattern }
import ./song_map { SongMap }
import ./units { Beats, Length, Position }

// A launched part remembers when it was launched for.
pub type Mode = placed(Length) | repeating(When) | once(When)

// The cursor counts from the start of the pattern, and is negative before that.
pub type Part<Value> {
  pub readonly id: PartId,
  pub readonly pattern: Pattern<Value>,
  pub readonly mode: Mode,
  pub readonly cursor: Beats,
  pub readonly has_begun: Bool = false,
}
  claim @mode is not :repeating(_) or @cursor >= 0

  // One that's launched once starts from its beginning, whatever happens before then.
  claim @mode is not :once(_) or @has_begun or @cursor == 0

internal fn Part.new(
  id: PartId,
  take pattern: Pattern<Value>,
  mode: Mode,
  cursor: Beats = 0,
) -> Part<Value> {
  proved require mode is not :repeating(_) or cursor >= 0
  proved require mode is not :once(_) or cursor == 0
  claim result.id == id and identical(result.pattern, old pattern)
  claim result.mode == mode and result.cursor == cursor and not result.has_begun

  Part { id, pattern, mode, cursor }
}

// Whether one of its events starts this many ticks after the playhead, if nothing intervenes.
pub spec fn Part.plays(self, event_index: Int, offset: Int) -> Bool {
  at = Int(@cursor) + offset
  is_inside = match @mode {
    :placed(length) => 0 <= at < Int(length)
    :repeating(_) => true
    :once(_) => 0 <= at < Int(@pattern.length)
  }

  is_inside
    and 0 <= event_index < @pattern.events.size
    and at % Int(@pattern.length) == Int(@pattern.events[event_index].at)
}

// Returns what starts in the next few beats, measured from the playhead.
pub fn Part.upcoming(self, distance: Position) -> List<Slot> {
  claim every found in result { 0 <= found.at < distance }
  claim every each: Slot {
    is_due = 0 <= each.at < distance and @plays(each.event_index, Int(each.at))
    result.count_of(each) == if is_due { 1 } else { 0 }
  }

  to = match @mode {
    :placed(length) => min(@cursor + distance, length)
    :repeating(_) => @cursor + distance
    :once(_) => min(@cursor + distance, @pattern.length)
  }

  in_pattern = patterns.slots(@pattern, max(@cursor, 0), to)
  prove every each: Slot {
    not (0 <= each.at < distance)
      or in_pattern.map(found => Slot { ..found, at: found.at - @cursor }).count_of(each)
        == in_pattern.count_of(Slot { ..each, at: each.at + @cursor })
  }

  in_pattern.map(found => Slot { ..found, at: found.at - @cursor })
}

// Whether it still has all the same events to come, each of them nearer by a distance.
pub spec fn Part.has_advanced(self, was: Part<Value>, distance: Int) -> Bool {
  @id == was.id and identical(@pattern, was.pattern) and every event_index: Int {
    every offset: Position {
      @plays(event_index, Int(offset)) == was.plays(event_index, Int(offset) + distance)
    }
  }
}

pub fn Part.advance(edit self, distance: Position) {
  claim @has_begun and @has_advanced(old self, Int(distance))

  @has_begun = true
  @cursor += distance
  if @mode is :repeating(_) { @cursor = @cursor % @pattern.length }
}

// The same part, which if it repeats and has yet to play, counts from the latest line of the kind
// that it was launched for.
pub spec fn Part.lined_up(self, map: SongMap, position: Position) -> Part<Value> {
  match @mode {
    :repeating(when) if not @has_begun => Part {
      ..self,
      cursor: (position - grid.line_until(when.step(), map, position)) % @pattern.length,
    }
    else => self
  }
}

// A jump, a loop's turn or a new map can leave the playhead off a repeating part's line before that
// has begun. It then comes in partway, since from its beginning it would be out of step for good.
pub fn Part.line_up(edit self, map: SongMap, position: Position) {
  claim identical(self, (old self).lined_up(map, position))

  if @mode is :repeating(when) and not @has_begun {
    @cursor = (position - grid.line_until(when.step(), map, position)) % @pattern.length
  }
}

// Returns when it was launched once for, if it hasn't begun and that isn't due at the playhead.
pub fn Part.must_wait_for(self, map: SongMap, position: Position) -> When? {
  :once(when) = @mode else return none
  if @has_begun or grid.is_due(when, map, position) { none } else { when }
}

// Whether this is the same part as before a jump, and has moved with the song if it was placed, or
// kept its place in the bar if it repeats.
pub spec fn Part.has_followed(
  self,
  was: Part<Value>,
  map: SongMap,
  from: Position,
  to: Position,
) -> Bool {
  identical(self, Part { ..was, cursor: @cursor }) and match @mode {
    :placed(_) => Int(@cursor) == Int(was.cursor) + Int(to) - Int(from)
    :repeating(_) if @has_begun => {
      at_bar_line = Int(was.cursor) - Int(from - map.bar_at(from).start)
      Int(@cursor) == (at_bar_line + Int(to - map.bar_at(to).start)).floor_mod(Int(@pattern.length))
    }
    :repeating(_) => identical(self, was.lined_up(map, to))
    :once(_) => @cursor == was.cursor
  }
}

// Follows a jump that moves the playhead by one distance in the song, and by another in its bar.
// Returns whether that breaks this part's flow.
pub fn Part.follow_jump(edit self, in_song: Beats, in_bar: Beats) -> Bool {
  cursor = match @mode {
    :placed(_) => @cursor + in_song
    :repeating(_) if @has_begun => Beats(Int(@cursor + in_bar).floor_mod(Int(@pattern.length)))
    :repeating(_) | :once(_) => @cursor
  }

  replace(edit @cursor, cursor) != cursor
}

pub fn Part.is_finished(self) -> Bool {
  claim if @mode is :once(_) { result == (@cursor >= @pattern.length) } else { not result }
  claim every event_index: Int {
    every offset: Position { not (result and @plays(event_index, Int(offset))) }
  }

  @mode is :once(_) and @cursor >= @pattern.length
}
