// Finds the events that start during a stretch, and starts them.

part onset_proofs

import ./outbox { Outbox, PartId, is_start_of }
import ./part { Part }
import ./pattern { Event, Slot }
import ./stretch { Stretch }
import ./units { Beats, Position, nearest_microsecond }

// An event that's about to start. The offset is from the playhead.
internal data Onset { offset: Beats, part_index: Int, event_index: Int }

Onset is Ordered

// Events start in order of time, so that they're numbered the same way wherever stretches divide.
internal fn find_onsets<Value: Owned + Copy>(
  parts: [Part<Value>],
  distance: Position,
) -> List<Onset> {
  claim lists_onsets(result, parts, distance)

  var onsets = List<Onset>()
  for part_index, part in parts {
    spec before = onsets
    upcoming = part.upcoming(distance)
    for done, found in upcoming {
      invariant every onset: Onset {
        onsets.count_of(onset)
          == before.count_of(onset)
            + if onset.part_index == part_index {
              upcoming[..done].count_of(Slot { at: onset.offset, event_index: onset.event_index })
            } else {
              0
            }
      }

      onsets.push(Onset { offset: found.at, part_index, event_index: found.event_index })
    }
  }

  onsets.sort()
  onsets
}

internal fn start_events<Value: Owned + Copy>(
  parts: [Part<Value>],
  onsets: [Onset],
  stretch: Stretch,
  edit outbox: Outbox<Value>,
) {
  proved require outbox.is_open(nearest_microsecond(stretch.starts)) and outbox.fits(stretch)
  proved require every onset in onsets { is_onset(onset, parts, stretch.length) }
  claim outbox.fits(stretch)
  claim outbox.starts.size == old outbox.starts.size + onsets.size
  claim (old outbox.starts).is_prefix_of(outbox.starts)
  claim every index, onset in onsets {
    origin = origin_of(onset, parts, 0, stretch)
    is_start_of(
      outbox.starts[old outbox.starts.size + index],
      origin.part,
      origin.event,
      origin.heard_at,
    )
  }

  for done, onset in onsets {
    invariant outbox.starts.size == old outbox.starts.size + done

    part = parts[onset.part_index]
    outbox.start(part.id, part.pattern.events[onset.event_index], stretch, onset.offset)
  }
}

internal fn advance_parts<Value: Owned + Copy>(edit parts: List<Part<Value>>, distance: Position) {
  claim every origin: Origin<Value> {
    every offset: Position {
      sources(parts, origin, Int(offset)) == sources(old parts, origin, Int(offset) + Int(distance))
    }
  }

  for edit part in parts { part.advance(distance) }
  parts.retain(part => not part.is_finished())
}
