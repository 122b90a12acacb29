// The terms that the scheduler's claims are stated in. None of this is built.

part of scheduler

spec fn Scheduler.lacks_output(self, pattern: Pattern<Value>) -> Bool {
  pattern.events.any(event => event.output >= @outbox.delays.size)
}

// Whether no waiting command is due.
spec fn Scheduler.is_settled(self) -> Bool {
  every cue in @cues { not grid.is_due(cue.when, @map, @position) }
}

// Whether no waiting command could run along with this one, as it might where a jump lands.
spec fn Scheduler.is_clear_for(self, command: Command<Value>) -> Bool {
  @is_settled() and (command is not :jump(_) or @cues.is_empty())
}

spec fn Scheduler.has_tempo_cue(self) -> Bool { @cues.any(cue => cue.command is :hold_tempo(_)) }

// Whether the held tempo is the same, unless a change to it was waiting.
spec fn Scheduler.keeps_tempo(self, was: Scheduler<Value>) -> Bool {
  was.has_tempo_cue() or (@held_tempo == was.held_tempo and not @has_tempo_cue())
}

// Whether a command has been carried out, and has changed no setting or part that it isn't about.
spec fn Scheduler.has_obeyed(self, was: Scheduler<Value>, command: Command<Value>) -> Bool {
  @position == (if command is :jump(to) { to } else { was.position })
    and @held_tempo == (if command is :hold_tempo(tempo) { tempo } else { was.held_tempo })
    and @is_playing == (was.is_playing and command is not :pause)
    and identical(
      @cues,
      if command is :stop(id) {
        was.cues.filter(cue => not (cue.command is :launch(part) and part.id == id))
      } else {
        was.cues
      },
    )
    and match command {
      :launch(part) => identical(@parts, was.parts + [part])
      :stop(id) =>
        identical(@parts, was.parts.filter(part => part.id != id)) and not @outbox.is_sounding(id)
      :jump(to) => @parts.size == was.parts.size and every index, part in @parts {
        part.has_followed(was.parts[index], Int(to) - Int(was.position))
      }
      :pause | :hold_tempo(_) => identical(@parts, was.parts)
    }
}

// Whether a command that was just given is waiting for its line, or was on it and has been obeyed.
spec fn Scheduler.has_taken(
  self,
  was: Scheduler<Value>,
  command: Command<Value>,
  when: When,
) -> Bool {
  if not was.is_settled() { return true }
  if grid.is_due(when, was.map, was.position) {
    not was.is_clear_for(command) or @has_obeyed(was, command)
  } else {
    cues = was.cues + [Cue { command, when }]
    identical(@cues, cues)
      and identical(self, Scheduler { ..was, cues: @cues, next_part_id: @next_part_id })
  }
}

// Whether nothing has changed if no command was due, and one that was due by itself has been
// obeyed.
spec fn Scheduler.has_served(self, was: Scheduler<Value>) -> Bool {
  if was.is_settled() { return identical(self, was) }
  every index, cue in was.cues {
    rest = Scheduler { ..was, cues: was.cues.without(index) }
    not rest.is_clear_for(cue.command) or @has_obeyed(rest, cue.command)
  }
}
