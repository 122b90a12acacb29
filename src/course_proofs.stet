// The terms and lemmas that say which commands are left waiting. None of this is built.

part of course

// The commands that are still waiting once one of them has happened. Only a stop reaches a newer
// one, since play may have put its part's launch behind it.
internal spec fn left_after<Value>(cues: [Cue<Value>], index: Int) -> [Cue<Value>] {
  require 0 <= index < cues.size

  command = cues[index].command
  newer = cues[index + 1..]
  survivors(cues[..index], command)
    + if command is :stop(_) { survivors(newer, command) } else { newer }
}

// The older commands that a command doesn't call off.
internal spec fn survivors<Value>(older: [Cue<Value>], command: Command<Value>) -> [Cue<Value>] {
  match command {
    :jump(_) => older.filter(cue => cue.command is not :jump(_))
    :hold_tempo(_) => older.filter(cue => cue.command is not :hold_tempo(_))
    :stop(id) => older.filter(cue => not (cue.command is :launch(part) and part.id == id))
    :launch(_) | :pause => older
  }
}

// Whether the cues are the same, except that those that can't wait for their lines are now due.
internal spec fn is_freed_at_turn<Value>(
  cues: [Cue<Value>],
  before: [Cue<Value>],
  map: SongMap,
  region: Loop,
) -> Bool {
  cues.size == before.size and every index, cue in cues {
    was = before[index]
    can_wait = grid.is_ever_due(was.when, map, region)
      or any earlier in 0..index { is_jump_at_turn(before[earlier], map, region) }
    identical(cue.command, was.command) and cue.when == if can_wait { was.when } else { :now }
  }
}

spec fn is_jump_at_turn<Value>(cue: Cue<Value>, map: SongMap, region: Loop) -> Bool {
  cue.command is :jump(_)
    and (grid.is_due(cue.when, map, region.start) or not grid.is_ever_due(cue.when, map, region))
}

// Whether jumps and tempos have only left from the oldest end, and the tempo that's held is the
// newest that has left.
internal spec fn keeps_order<Value>(
  cues: [Cue<Value>],
  held: Tempo?,
  before: [Cue<Value>],
  held_before: Tempo?,
) -> Bool {
  is_tail(jumps_in(cues), jumps_in(before))
    and is_tail([held] + tempos_in(cues), [held_before] + tempos_in(before))
}

spec fn held_after<Value>(command: Command<Value>?, held: Tempo?) -> Tempo? {
  if command is some(:hold_tempo(tempo)) { tempo } else { held }
}

// Whether two lists have the same jumps and the same tempos, in the same order.
internal spec fn has_same_jumps_and_tempos<Value>(
  cues: [Cue<Value>],
  others: [Cue<Value>],
) -> Bool {
  jumps_in(cues) == jumps_in(others) and tempos_in(cues) == tempos_in(others)
}

internal spec fn jumps_in<Value>(cues: [Cue<Value>]) -> [Position] {
  opaque
  cues.flat_map(cue => if cue.command is :jump(to) { [to] } else { [] })
}

internal spec fn tempos_in<Value>(cues: [Cue<Value>]) -> [Tempo?] {
  opaque
  cues.flat_map(cue => if cue.command is :hold_tempo(tempo) { [tempo] } else { [] })
}

internal spec fn is_tail<Item: Exact>(items: [Item], of: [Item]) -> Bool {
  opaque
  items.size <= of.size and identical(items, of[of.size - items.size..])
}

internal proof fn is_its_own_tail<Item: Exact>(items: [Item], of: [Item]) {
  about is_tail(items, of)
  claim if identical(items, of) { is_tail(items, of) }
}

internal proof fn tails_chain<Item: Exact>(last: [Item], middle: [Item], first: [Item]) {
  about is_tail(last, middle), is_tail(middle, first)
  claim if is_tail(last, middle) and is_tail(middle, first) { is_tail(last, first) }
}

// Keeping order also means that the held tempo stays as it is, unless a change to it was waiting.
internal proof fn order_keeps_tempo<Value: Owned + Copy>(
  cues: [Cue<Value>],
  held: Tempo?,
  before: [Cue<Value>],
  held_before: Tempo?,
) {
  require keeps_order(cues, held, before, held_before)
  require before.all(cue => cue.command is not :hold_tempo(_))
  claim held == held_before and cues.all(cue => cue.command is not :hold_tempo(_))
}

// A command that happens takes the older ones of its kind with it, and leaves the other kind alone.
proof fn leaves_in_order<Value: Owned + Copy>(cues: [Cue<Value>], index: Int) {
  require 0 <= index < cues.size

  spec command = cues[index].command
  claim every held: Tempo? {
    keeps_order(left_after(cues, index), held_after(command, held), cues, held)
  }

  spec older = cues[..index]
  spec newer = cues[index + 1..]
  jumps_and_tempos_left(older, command)
  jumps_and_tempos_left(newer, command)

  // The prover needs to be shown the list in three pieces, since the middle one may be a tempo.
  prove identical(cues, older + [cues[index]] + newer)
  prove tempos_in(cues) == tempos_in(older) + tempos_in([cues[index]]) + tempos_in(newer)
}

proof fn jumps_and_tempos_left<Value: Owned + Copy>(older: [Cue<Value>], command: Command<Value>) {
  spec left = survivors(older, command)
  claim jumps_in(left) == if command is :jump(_) { [] } else { jumps_in(older) }
  claim tempos_in(left) == if command is :hold_tempo(_) { [] } else { tempos_in(older) }
}

internal proof fn order_ignores_others<Value: Owned + Copy>(
  cues: [Cue<Value>],
  others: [Cue<Value>],
) {
  claim if others.all(cue => cue.command is not :jump(_) | :hold_tempo(_)) {
    has_same_jumps_and_tempos(cues + others, cues)
  }
}

internal proof fn order_ignores_pauses<Value: Owned + Copy>(cues: [Cue<Value>]) {
  claim has_same_jumps_and_tempos(cues.filter(cue => cue.command is not :pause), cues)
}
