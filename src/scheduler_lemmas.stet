// The inductions that the scheduler's proofs need.

part of scheduler

proof fn plays_on<Value: Owned + Copy>(
  first: Scheduler<Value>,
  second: Scheduler<Value>,
  third: Scheduler<Value>,
) {
  require second.has_played(first) and third.has_played(second)
  require identical(first.map, second.map)
  claim third.has_played(first)
}

proof fn is_its_own_tail<Item: Exact>(items: [Item], of: [Item]) {
  about is_tail(items, of)
  claim if identical(items, of) { is_tail(items, of) }
}

proof fn tails_chain<Item: Exact>(last: [Item], middle: [Item], first: [Item]) {
  about is_tail(last, middle), is_tail(middle, first)
  claim if is_tail(last, middle) and is_tail(middle, first) { is_tail(last, first) }
}

// A command that happens takes the older ones of its kind with it, and leaves the other kind alone.
proof fn leaves_in_order<Value: Owned + Copy>(cues: [Cue<Value>], index: Int, held: Tempo?) {
  require 0 <= index < cues.size

  spec command = cues[index].command
  spec now_held = if command is :hold_tempo(tempo) { tempo } else { held }
  claim is_tail(jumps_in(left_after(cues, index)), jumps_in(cues))
  claim is_tail([now_held] + tempos_in(left_after(cues, index)), [held] + tempos_in(cues))

  steering_survives(cues[..index], command)
}

proof fn steering_survives<Value: Owned + Copy>(older: [Cue<Value>], command: Command<Value>) {
  spec left = survivors(older, command)
  claim jumps_in(left) == if command is :jump(_) { [] } else { jumps_in(older) }
  claim tempos_in(left) == if command is :hold_tempo(_) { [] } else { tempos_in(older) }
}

proof fn steering_ignores_others<Value: Owned + Copy>(cues: [Cue<Value>], others: [Cue<Value>]) {
  claim if others.all(cue => cue.command is not :jump(_) | :hold_tempo(_)) {
    steers_alike(cues + others, cues)
  }
}

proof fn steering_ignores_pauses<Value: Owned + Copy>(cues: [Cue<Value>]) {
  claim steers_alike(cues.filter(cue => cue.command is not :pause), cues)
}

proof fn steering_ignores_stops<Value: Owned + Copy>(cues: [Cue<Value>], id: PartId) {
  claim steers_alike(cues.filter(cue => not (cue.command is :launch(part) and part.id == id)), cues)
}
