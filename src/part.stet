// A pattern that has been handed to the scheduler, and how far through it the playhead is.

import ./outbox { PartId }
import ./pattern as patterns { Occurrence, Pattern }
import ./units { Beats, Position }

// The cursor counts from the start of the first repeat, and is negative before that.
pub type Part<Value> {
  pub readonly id: PartId,
  pub readonly pattern: Pattern<Value>,
  length: Beats,
  cursor: Beats,
}

pub fn Part.new(
  id: PartId,
  take pattern: Pattern<Value>,
  length: Beats,
  cursor: Beats,
) -> Part<Value> {
  Part { id, pattern, length, cursor }
}

// Returns what starts in the next few beats, measured from the playhead.
pub fn Part.upcoming(self, distance: Position) -> List<Occurrence> {
  to = min(@cursor + distance, @length)
  patterns.occurrences(@pattern, max(@cursor, 0), to)
    .map(found => Occurrence { ..found, at: found.at - @cursor })
}

pub fn Part.advance(edit self, distance: Position) { @cursor += distance }
