// Holds the commands that are waiting, oldest first.

import ./course { Command, Cue }
import ./grid { Loop }
import ./song_map { SongMap }
import ./units { Position }

internal type Queue<Value: Owned + Copy> {
  internal readonly cues: List<Cue<Value>> = [],

  // A cache, so that a question needn't look through thousands of launches. Pushing and taking only
  // drop it, and it's made again once nothing more is due, so a busy line costs one pass.
  cached_steering: List<Cue<Value>>? = [],
}
  claim if @cached_steering is some(cached) { identical(cached, @cues.filter(cue => cue.steers())) }

internal fn Queue.new() -> Queue<Value> { Queue {} }

// Returns the cues that steer the playhead, which are all that a forecast needs.
internal fn Queue.steering(self) -> List<Cue<Value>> {
  claim identical(result, @cues.filter(cue => cue.command is :pause | :jump(_) | :hold_tempo(_)))

  @cached_steering else @cues.filter(cue => cue.steers())
}

internal fn Queue.push(edit self, take cue: Cue<Value>) {
  claim identical(@cues, old @cues + [old cue])

  if cue.steers() { @cached_steering = none }
  @cues.push(cue)
}

internal fn Queue.call_off_pauses(edit self) {
  claim identical(@cues, (old @cues).filter(cue => cue.command is not :pause))

  @cues.retain(cue => cue.command is not :pause)
  @cached_steering = @cues.filter(cue => cue.steers())
}

// Does course.next_command for these cues.
internal fn Queue.next_command(
  edit self,
  map: SongMap,
  edit loop_region: Loop?,
  position: Position,
) -> Command<Value>? {
  command = course.next_command(edit @cues, map, edit loop_region, position)
  if command is not none {
    @cached_steering = none
  } else if @cached_steering is none {
    @cached_steering = @cues.filter(cue => cue.steers())
  }

  command
}
