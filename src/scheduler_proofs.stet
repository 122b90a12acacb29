// The terms that the scheduler's claims are stated in, and their lemmas. None of this is built.

part of scheduler

spec fn Scheduler.lacks_output(self, pattern: Pattern<Value>) -> Bool {
  pattern.events.any(event => event.output >= @outbox.delays.size)
}

// Whether no waiting command is due.
spec fn Scheduler.is_settled(self) -> Bool {
  every cue in @queue.cues { not grid.is_due(cue.when, @map, @position) }
}

// Whether none of the commands that one leaves waiting could happen along with it, as they might
// where a jump lands.
spec fn Scheduler.is_clear_for(self, command: Command<Value>, left: [Cue<Value>]) -> Bool {
  if command is :jump(_) { return left.is_empty() }
  every cue in left { not grid.is_due(cue.when, @map, @position) }
}

// The waiting launch that play has to turn a part back into, if any.
spec fn Scheduler.relaunch_of(self, part: Part<Value>) -> Cue<Value>? {
  :once(when) = part.mode else return none
  if @is_playing or part.has_begun or grid.is_due(when, @map, @position) { return none }
  Cue { command: :launch(part), when }
}

spec fn Scheduler.keeps_order(self, was: Scheduler<Value>) -> Bool {
  course.keeps_order(@queue.cues, @held_tempo, was.queue.cues, was.held_tempo)
}

// The same, where a command has just been given, and so is the newest.
spec fn Scheduler.keeps_order_with(
  self,
  was: Scheduler<Value>,
  command: Command<Value>,
  when: When,
) -> Bool {
  course.keeps_order(
    @queue.cues,
    @held_tempo,
    was.queue.cues + [Cue { command, when }],
    was.held_tempo,
  )
}

// Whether a command has been carried out, has left just some others waiting, and has changed no
// setting, part or note that it isn't about.
spec fn Scheduler.has_obeyed(
  self,
  was: Scheduler<Value>,
  command: Command<Value>,
  left: [Cue<Value>],
) -> Bool {
  @position == (if command is :jump(to) { to } else { was.position })
    and @held_tempo == (if command is :hold_tempo(tempo) { tempo } else { was.held_tempo })
    and @is_playing == (was.is_playing and command is not :pause)
    and identical(@queue.cues, left)
    and match command {
      :launch(part) => identical(@parts, was.parts + [part.lined_up(was.map, was.position)])
      :stop(id) => identical(@parts, was.parts.filter(part => part.id != id))
      :jump(to) => @parts.size == was.parts.size and every index, part in @parts {
        part.has_followed(was.parts[index], was.map, was.position, to)
      }
      :pause | :hold_tempo(_) => identical(@parts, was.parts)
    }
    and every id: PartId {
      if @is_silenced_by(was, command, id) {
        not @outbox.is_sounding(id)
      } else {
        @outbox.keeps_notes(was.outbox, id)
      }
    }
}

// Whether a command has to end a part's notes.
spec fn Scheduler.is_silenced_by(
  self,
  was: Scheduler<Value>,
  command: Command<Value>,
  id: PartId,
) -> Bool {
  match command {
    :launch(_) | :hold_tempo(_) => false
    :stop(stopped) => id == stopped
    :pause => true
    :jump(_) => has_moved(@parts, was.parts, was.parts.size, id)
  }
}

// Whether one of the first few parts has this id, and has been moved after it may have sounded.
spec fn has_moved<Value>(parts: [Part<Value>], was: [Part<Value>], count: Int, id: PartId) -> Bool {
  any index in 0..min(count, min(parts.size, was.size)) {
    was[index].id == id
      and (was[index].has_begun or was[index].mode is :placed(_))
      and parts[index].cursor != was[index].cursor
  }
}

// Whether a command that was just given is waiting for its line, or was on it and has been obeyed.
spec fn Scheduler.has_taken(
  self,
  was: Scheduler<Value>,
  command: Command<Value>,
  when: When,
) -> Bool {
  if not was.is_settled() { return true }
  if grid.is_due(when, was.map, was.position) {
    left = course.survivors(was.queue.cues, command)
    not was.is_clear_for(command, left) or @has_obeyed(was, command, left)
  } else {
    cues = was.queue.cues + [Cue { command, when }]
    identical(@queue.cues, cues)
      and identical(self, Scheduler { ..was, queue: @queue, next_part_id: @next_part_id })
  }
}

// Whether a loop that had to turn has turned, if no command was waiting, and whether otherwise the
// commands have been served.
spec fn Scheduler.has_arrived(self, was: Scheduler<Value>, loop_region: Loop?) -> Bool {
  if loop_region is some(region) and was.position == region.end {
    not was.queue.cues.is_empty() or @has_obeyed(was, :jump(region.start), left: [])
  } else {
    @has_served(was)
  }
}

// Whether a turn or a command happens by itself, if anything does.
spec fn Scheduler.has_at_most_one_step(self, loop_region: Loop?) -> Bool {
  if loop_region is some(region) and @position == region.end { return @queue.cues.is_empty() }
  @is_settled() or any at in 0..@queue.cues.size { @serves_alone(at) }
}

// Whether nothing has changed if no command was due, and one that was due by itself has been
// obeyed, and has called off just what it should.
spec fn Scheduler.has_served(self, was: Scheduler<Value>) -> Bool {
  if was.is_settled() {
    return identical(@queue.cues, was.queue.cues)
      and identical(self, Scheduler { ..was, queue: @queue })
  }

  every index, cue in was.queue.cues {
    not was.serves_alone(index)
      or @has_obeyed(was, cue.command, course.left_after(was.queue.cues, index))
  }
}

// Whether no older command is due, and none that this one leaves waiting could happen along with
// it.
spec fn Scheduler.serves_alone(self, index: Int) -> Bool {
  0 <= index < @queue.cues.size
    and every at in 0..=index {
      grid.is_due(@queue.cues[at].when, @map, @position) == (at == index)
    }
    and @is_clear_for(@queue.cues[index].command, course.left_after(@queue.cues, index))
}

// Whether the playhead has played straight on from where it was. Each event that it has passed has
// been started once, nothing else has, and the rest are still to come at the same times.
spec fn Scheduler.has_played(self, was: Scheduler<Value>) -> Bool {
  @is_playing
    and @position >= was.position
    and @position_heard_at == was.time_at(Int(@position))
    and identical(@queue.cues, was.queue.cues)
    and @held_tempo == was.held_tempo
    and every origin: Origin<Value> {
      is_passed = origin.position < Int(@position)
      @origins.count_of(origin)
          == was.origins.count_of(origin) + (if is_passed { was.to_come(origin) } else { 0 })
        and (is_passed or @to_come(origin) == was.to_come(origin))
    }
}

// How many times an event is to be started just there and then, if nothing interrupts the song.
spec fn Scheduler.to_come(self, origin: Origin<Value>) -> Int {
  is_ahead = Int(@position) <= origin.position <= Int(end_of_timeline)
  if not is_ahead or origin.heard_at != @microsecond_at(origin.position) { return 0 }
  sources(@parts, origin, origin.position - Int(@position))
}

// Whether it's playing, and nothing interrupts it up to a position that's heard no sooner than a
// time.
spec fn Scheduler.plays_on_to(self, until: Position, heard_at: Int) -> Bool {
  @is_playing
    and @position <= until < end_of_timeline
    and @microsecond_at(Int(until)) >= heard_at
    and every at: Position { not (@position < at <= until and @is_interrupted_at(at)) }
}

spec fn Scheduler.is_interrupted_at(self, at: Position) -> Bool {
  (@loop_region is some(region) and at == region.end)
    or @queue.cues.any(cue => grid.is_due(cue.when, @map, at))
}

// When a tick ahead will be heard, if nothing interrupts the song.
spec fn Scheduler.time_at(self, position: Int) -> Int {
  @position_heard_at + time_between(@map, @held_tempo, Int(@position), position)
}

spec fn Scheduler.microsecond_at(self, position: Int) -> Int {
  nearest_microsecond(@time_at(position))
}

proof fn plays_on<Value: Owned + Copy>(
  first: Scheduler<Value>,
  second: Scheduler<Value>,
  third: Scheduler<Value>,
) {
  require second.has_played(first) and third.has_played(second)
  require identical(first.map, second.map)
  claim third.has_played(first)
}
