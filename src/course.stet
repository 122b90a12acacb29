// The commands that wait for a line, and the rules for when each of them happens.

part course_proofs

import ./grid { Loop, When }
import ./outbox { PartId }
import ./part { Part }
import ./song_map { SongMap }
import ./units { Beats, Position, Tempo }

internal type Command<Value> =
  | launch(Part<Value>)
  | stop(PartId)
  | pause
  | jump(Position)
  | hold_tempo(Tempo?)

// A command that's waiting for its beat or bar.
internal data Cue<Value> { command: Command<Value>, when: When }

internal fn Cue.steers(self) -> Bool { @command is not :launch(_) | :stop(_) }

fn Command.calls_off(self, older: Command<Value>) -> Bool {
  (self is :jump(_) and older is :jump(_)) or (self is :hold_tempo(_) and older is :hold_tempo(_))
}

internal fn first_due<Value>(cues: [Cue<Value>], map: SongMap, position: Position) -> Int? {
  cues.find_where(cue => grid.is_due(cue.when, map, position))
}

// Removes a command that's about to happen, along with the older ones that it calls off.
internal fn take_command<Value>(edit cues: List<Cue<Value>>, index: Int) -> Command<Value> {
  claim identical(result, (old cues)[index].command)
    and identical(cues, left_after(old cues, index))

  Cue { command, .. } = take cues.remove(index)
  if cues[..index].any(older => command.calls_off(older.command)) {
    newer = cues.split_off(index)
    cues.retain(older => not command.calls_off(older.command))
    cues.append(newer)
  }

  command
}

// A command would otherwise wait forever in a loop that has no bar line, or no beat.
internal fn free_at_turn<Value>(edit cues: List<Cue<Value>>, map: SongMap, region: Loop) {
  claim is_freed_at_turn(cues, old cues, map, region)

  for edit cue in cues {
    if not grid.is_ever_due(cue.when, map, region) { cue.when = :now }

    // Those after a jump are judged by where it lands.
    if cue.command is :jump(_) and grid.is_due(cue.when, map, region.start) { break }
  }
}

// Returns the first command's line or loop's end after a position, or the limit if that's sooner.
internal fn next_interruption<Value>(
  cues: [Cue<Value>],
  map: SongMap,
  loop_region: Loop?,
  position: Position,
  limit: Position,
) -> Beats {
  var next: Beats = limit
  if loop_region is some(region) and position < region.end { next = min(next, region.end) }
  for cue in cues { next = min(next, grid.next_due(cue.when, map, position)) }
  next
}
