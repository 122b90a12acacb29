// The terms and lemmas that say that each event starts exactly once. None of this is built.

part of onset

// One time that an event is played: whose it is, the tick of the song that it's on, and the
// microsecond at which it's heard.
internal spec data Origin<Value> {
  part: PartId,
  event_index: Int,
  event: Event<Value>,
  position: Int,
  heard_at: Int,
}

internal spec fn sources<Value>(parts: [Part<Value>], origin: Origin<Value>, offset: Int) -> Int {
  parts.count(part => is_source(part, origin, offset))
}

spec fn is_source<Value>(part: Part<Value>, origin: Origin<Value>, offset: Int) -> Bool {
  part.id == origin.part
    and part.plays(origin.event_index, offset)
    and identical(part.pattern.events[origin.event_index], origin.event)
}

spec fn is_onset<Value>(onset: Onset, parts: [Part<Value>], distance: Position) -> Bool {
  Onset { offset, part_index, event_index } = onset
  0 <= offset < distance
    and 0 <= part_index < parts.size
    and parts[part_index].plays(event_index, Int(offset))
}

spec fn lists_onsets<Value>(onsets: [Onset], parts: [Part<Value>], distance: Position) -> Bool {
  every onset: Onset {
    onsets.count_of(onset) == if is_onset(onset, parts, distance) { 1 } else { 0 }
  }
}

internal spec fn origin_of<Value>(
  onset: Onset,
  parts: [Part<Value>],
  from: Position,
  stretch: Stretch,
) -> Origin<Value> {
  require is_onset(onset, parts, stretch.length)

  Onset { offset, part_index, event_index } = onset
  Origin {
    part: parts[part_index].id,
    event_index,
    event: parts[part_index].pattern.events[event_index],
    position: Int(from) + Int(offset),
    heard_at: stretch.microsecond_at(Int(offset)),
  }
}

// A stretch's onsets give each origin in it once for each part that plays it, and give no other.
internal proof fn origins_are_exact<Value: Owned + Copy>(
  parts: [Part<Value>],
  from: Position,
  onsets: [Onset],
  stretch: Stretch,
) {
  require lists_onsets(onsets, parts, stretch.length) and parts.size <= Int.max_value()
  require every onset in onsets { is_onset(onset, parts, stretch.length) }
  claim every origin: Origin<Value> {
    offset = origin.position - Int(from)
    is_inside =
      0 <= offset < Int(stretch.length) and origin.heard_at == stretch.microsecond_at(offset)
    onsets.map(onset => origin_of(onset, parts, from, stretch)).count_of(origin)
      == if is_inside { sources(parts, origin, offset) } else { 0 }
  } by {
    spec ticks = origin.position - Int(from)
    if 0 <= ticks < Int(stretch.length) {
      one_onset_per_source(parts, onsets, stretch.length, origin, Beats(ticks), parts.size)
    }
  }
}

spec fn is_from<Value>(
  onset: Onset,
  parts: [Part<Value>],
  origin: Origin<Value>,
  offset: Int,
) -> Bool {
  Int(onset.offset) == offset
    and 0 <= onset.part_index < parts.size
    and onset.event_index == origin.event_index
    and is_source(parts[onset.part_index], origin, offset)
}

proof fn one_onset_per_source<Value: Owned + Copy>(
  parts: [Part<Value>],
  onsets: [Onset],
  distance: Position,
  origin: Origin<Value>,
  offset: Beats,
  count: Int,
) {
  require lists_onsets(onsets, parts, distance)
    and 0 <= offset < distance
    and 0 <= count <= parts.size

  // A proof's lists can be any size, and lists_onsets only covers the indexes that fit in an Int.
  require count <= Int.max_value()
  decreases count
  claim onsets.count(onset => is_from(onset, parts[..count], origin, Int(offset)))
    == sources(parts[..count], origin, Int(offset))

  if count > 0 {
    last = count - 1
    one_onset_per_source(parts, onsets, distance, origin, offset, last)
    if is_source(parts[last], origin, Int(offset)) {
      prove onsets.count(onset => is_from(onset, parts[..count], origin, Int(offset)))
        == onsets.count(onset => is_from(onset, parts[..last], origin, Int(offset)))
          + onsets.count_of(Onset { offset, part_index: last, event_index: origin.event_index })
    }
  }
}
