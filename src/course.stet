// The rules of the playhead's course: how far it plays straight on, what happens when it gets
// there, and what that does to it. Playing the song and forecasting it both go by these.

part course_proofs

import ./grid { Loop, When }
import ./outbox { PartId }
import ./part { Part }
import ./song_map { SongMap }
import ./units { Beats, Position, Tempo, end_of_timeline }

internal type Command<Value> =
  | launch(Part<Value>)
  | stop(PartId)
  | pause
  | jump(Position)
  | hold_tempo(Tempo?)

// A command that's waiting for its beat or bar.
internal data Cue<Value> { command: Command<Value>, when: When }

// Pauses, jumps and tempos steer the playhead. Launches and stops only concern the parts.
internal fn Cue.steers(self) -> Bool { @command is not :launch(_) | :stop(_) }

// Does to the playhead what a command says.
internal fn Command.steer(
  self,
  edit position: Position,
  edit held_tempo: Tempo?,
  edit is_playing: Bool,
) {
  match self {
    :pause => is_playing = false
    :jump(to) => position = to
    :hold_tempo(tempo) => held_tempo = tempo
    :launch(_) | :stop(_) => {}
  }
}

// Returns how far the playhead plays straight on from a position, which is to a command's line, the
// loop's end or the timeline's end.
internal inline fn next_interruption<Value>(
  cues: [Cue<Value>],
  map: SongMap,
  loop_region: Loop?,
  position: Position,
) -> Beats {
  var next: Beats = end_of_timeline
  if loop_region is some(region) and position < region.end { next = region.end }

  // A bar line is also a beat, so the first line is one that the shortest step gives.
  shortest = cues.min_by(cue => cue.when.step()) else return next
  min(next, grid.line_after(shortest.when.step(), map, position))
}

// Takes the next thing that happens where the playhead stands. Obey it and ask again, until there's
// none. The loop's turn comes first, as a jump, and then the oldest command that's due.
//
// A loop only turns if the playhead plays up to its end, and not if it jumps there. So pass the
// loop only when the playhead has just played, and the first call uses it up.
internal inline fn next_command<Value: Owned + Copy>(
  edit cues: List<Cue<Value>>,
  map: SongMap,
  edit loop_region: Loop?,
  position: Position,
) -> Command<Value>? {
  claim every held: Tempo? { keeps_order(cues, held_after(result, held), old cues, held) }
  claim if old loop_region is some(region) and position == region.end {
    result is some(:jump(to))
      and to == region.start
      and is_freed_at_turn(cues, old cues, map, region)
  }

  if loop_region.take() is some(region) and position == region.end {
    free_at_turn(edit cues, map, region)
    return :jump(region.start)
  }

  index = try cues.find_where(cue => grid.is_due(cue.when, map, position))
  proof leaves_in_order(cues, index)
  take_command(edit cues, index)
}

// Removes a command that's about to happen, along with those that it calls off.
inline fn take_command<Value>(edit cues: List<Cue<Value>>, index: Int) -> Command<Value> {
  claim identical(result, (old cues)[index].command)
    and identical(cues, left_after(old cues, index))

  Cue { command, .. } = take cues.remove(index)
  if command is :stop(id) {
    cues.retain(cue => not (cue.command is :launch(part) and part.id == id))
  } else if cues[..index].any(older => command.overrides(older.command)) {
    newer = cues.split_off(index)
    cues.retain(older => not command.overrides(older.command))
    cues.append(newer)
  }

  command
}

fn Command.overrides(self, older: Command<Value>) -> Bool {
  (self is :jump(_) and older is :jump(_)) or (self is :hold_tempo(_) and older is :hold_tempo(_))
}

// A command would otherwise wait forever in a loop that has no bar line, or no beat.
inline fn free_at_turn<Value>(edit cues: List<Cue<Value>>, map: SongMap, region: Loop) {
  claim is_freed_at_turn(cues, old cues, map, region)

  for done, edit cue in cues {
    invariant every earlier in 0..done { not is_jump_at_turn((old cues)[earlier], map, region) }

    if not grid.is_ever_due(cue.when, map, region) { cue.when = :now }

    // Those after a jump are judged by where it lands.
    if cue.command is :jump(_) and grid.is_due(cue.when, map, region.start) { break }
  }
}
