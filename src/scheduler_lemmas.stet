// The inductions that the scheduler's proofs need.

part of scheduler

proof fn plays_on<Value: Owned + Copy>(
  first: Scheduler<Value>,
  second: Scheduler<Value>,
  third: Scheduler<Value>,
) {
  require second.has_played(first) and third.has_played(second)
  require identical(first.map, second.map)
  claim third.has_played(first)
}

// A stretch's onsets give each origin in it once for each part that plays it, and give no other.
proof fn origins_are_exact<Value: Owned + Copy>(
  song: Scheduler<Value>,
  onsets: [Onset],
  stretch: Stretch,
) {
  require lists_onsets(onsets, song.parts, stretch.length)
  require every onset in onsets { is_onset(onset, song.parts, stretch.length) }
  claim every origin: Origin<Value> {
    offset = origin.position - Int(song.position)
    is_inside =
      0 <= offset < Int(stretch.length) and origin.heard_at == stretch.microsecond_at(offset)
    onsets.map(onset => origin_of(onset, song.parts, song.position, stretch)).count_of(origin)
      == if is_inside { sources(song.parts, origin, offset) } else { 0 }
  }

  prove every origin: Origin<Value> {
    offset = origin.position - Int(song.position)
    is_inside =
      0 <= offset < Int(stretch.length) and origin.heard_at == stretch.microsecond_at(offset)
    onsets.map(onset => origin_of(onset, song.parts, song.position, stretch)).count_of(origin)
      == if is_inside { sources(song.parts, origin, offset) } else { 0 }
  } by {
    origin_is_exact(song.parts, song.position, onsets, stretch, origin)
  }
}

proof fn origin_is_exact<Value: Owned + Copy>(
  parts: [Part<Value>],
  from: Position,
  onsets: [Onset],
  stretch: Stretch,
  origin: Origin<Value>,
) {
  require lists_onsets(onsets, parts, stretch.length) and parts.size <= Int.max_value()
  require every onset in onsets { is_onset(onset, parts, stretch.length) }

  spec offset = origin.position - Int(from)
  spec is_inside =
    0 <= offset < Int(stretch.length) and origin.heard_at == stretch.microsecond_at(offset)
  claim onsets.map(onset => origin_of(onset, parts, from, stretch)).count_of(origin)
    == if is_inside { sources(parts, origin, offset) } else { 0 }

  if is_inside {
    one_onset_per_source(parts, onsets, stretch.length, origin, Beats(offset), parts.size)
  }
}

spec fn is_from<Value>(
  onset: Onset,
  parts: [Part<Value>],
  origin: Origin<Value>,
  offset: Int,
) -> Bool {
  Int(onset.0) == offset
    and 0 <= onset.1 < parts.size
    and onset.2 == origin.event_index
    and is_source(parts[onset.1], origin, offset)
}

proof fn one_onset_per_source<Value: Owned + Copy>(
  parts: [Part<Value>],
  onsets: [Onset],
  distance: Position,
  origin: Origin<Value>,
  offset: Beats,
  count: Int,
) {
  require lists_onsets(onsets, parts, distance)
    and 0 <= offset < distance
    and 0 <= count <= parts.size

  // A proof's lists can be any size, and lists_onsets only covers the indexes that fit in an Int.
  require count <= Int.max_value()
  decreases count
  claim onsets.count(onset => is_from(onset, parts[..count], origin, Int(offset)))
    == sources(parts[..count], origin, Int(offset))

  if count > 0 {
    last = count - 1
    one_onset_per_source(parts, onsets, distance, origin, offset, last)
    if is_source(parts[last], origin, Int(offset)) {
      prove onsets.count(onset => is_from(onset, parts[..count], origin, Int(offset)))
        == onsets.count(onset => is_from(onset, parts[..last], origin, Int(offset)))
          + onsets.count_of((offset, last, origin.event_index))
    }
  }
}

proof fn is_its_own_tail<Item: Exact>(items: [Item], of: [Item]) {
  about is_tail(items, of)
  claim if identical(items, of) { is_tail(items, of) }
}

proof fn tails_chain<Item: Exact>(last: [Item], middle: [Item], first: [Item]) {
  about is_tail(last, middle), is_tail(middle, first)
  claim if is_tail(last, middle) and is_tail(middle, first) { is_tail(last, first) }
}

// A command that happens takes the older ones of its kind with it, and leaves the other kind alone.
proof fn leaves_in_order<Value: Owned + Copy>(cues: [Cue<Value>], index: Int, held: Tempo?) {
  require 0 <= index < cues.size

  spec command = cues[index].command
  spec now_held = if command is :hold_tempo(tempo) { tempo } else { held }
  claim is_tail(jumps_in(left_after(cues, index)), jumps_in(cues))
  claim is_tail([now_held] + tempos_in(left_after(cues, index)), [held] + tempos_in(cues))

  steering_survives(cues[..index], command)
}

proof fn steering_survives<Value: Owned + Copy>(older: [Cue<Value>], command: Command<Value>) {
  spec left = survivors(older, command)
  claim jumps_in(left) == if command is :jump(_) { [] } else { jumps_in(older) }
  claim tempos_in(left) == if command is :hold_tempo(_) { [] } else { tempos_in(older) }
}

proof fn steering_ignores_others<Value: Owned + Copy>(cues: [Cue<Value>], others: [Cue<Value>]) {
  claim if others.all(cue => cue.command is not :jump(_) | :hold_tempo(_)) {
    steers_alike(cues + others, cues)
  }
}

proof fn steering_ignores_pauses<Value: Owned + Copy>(cues: [Cue<Value>]) {
  claim steers_alike(cues.filter(cue => cue.command is not :pause), cues)
}

proof fn steering_ignores_stops<Value: Owned + Copy>(cues: [Cue<Value>], id: PartId) {
  claim steers_alike(cues.filter(cue => not (cue.command is :launch(part) and part.id == id)), cues)
}
