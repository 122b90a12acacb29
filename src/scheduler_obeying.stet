// Takes commands in, and carries them out on the parts and the notes.

part of scheduler

fn Scheduler.admit(edit self, pattern: Pattern<Value>) -> PartId {
  if pattern.events.first_where(event => event.output >= @outbox.delays.size) is some(event) {
    fail UnknownOutput { output: event.output }
  }

  replace(edit @next_part_id, @next_part_id + 1)
}

fn Scheduler.cue(edit self, take command: Command<Value>, when: When) {
  claim @is_settled() and @has_taken(old self, old command, when)
  claim @keeps_order_with(old self, old command, when)
  claim old command is :jump(_) | :hold_tempo(_) or @keeps_order(old self)

  proof course.order_ignores_others(@queue.cues, [Cue { command, when }])
  @queue.push(Cue { command, when })
  @obey_due_cues()
}

// This isn't done sooner than play, since another jump or map may put the playhead back on a line.
fn Scheduler.relaunch_missed_parts(edit self) {
  proved require not @is_playing
  claim identical(@parts, (old @parts).filter(part => (old self).relaunch_of(part) is none))
  claim identical(
    @queue.cues,
    old @queue.cues + (old @parts).filter_map(part => (old self).relaunch_of(part)),
  )
  claim course.has_same_jumps_and_tempos(@queue.cues, old @queue.cues)

  spec parts = @parts
  proof course.order_ignores_others(
    @queue.cues,
    parts.filter_map(part => (old self).relaunch_of(part)),
  )
  for done, part in take @parts.take() {
    // Each part that's done has gone to just one of the two lists.
    invariant identical(@parts, parts[..done].filter(each => (old self).relaunch_of(each) is none))
    invariant identical(
      @queue.cues,
      old @queue.cues + parts[..done].filter_map(each => (old self).relaunch_of(each)),
    )

    if part.must_wait_for(@map, @position) is some(when) {
      @queue.push(Cue { command: :launch(part), when })
    } else {
      @parts.push(part)
    }
  }
}

// Obeys all that happens where the playhead stands. Pass the loop if it has just played to there.
fn Scheduler.obey_due_cues(edit self, take loop_region: Loop? = none) {
  claim @is_settled() and @keeps_order(old self) and @has_arrived(old self, old loop_region)
  claim @position_heard_at == old @position_heard_at

  while @queue.next_command(@map, edit loop_region, @position) is some(command) {
    decreases @queue.cues.size + if loop_region is none { 0 } else { 1 }
    invariant @keeps_order(old self)

    // Either nothing has happened yet, or whatever had to happen by itself has, and was the last.
    invariant (identical(self, old self) and loop_region == old loop_region)
      or (loop_region is none
        and @has_arrived(old self, old loop_region)
        and (@is_settled() or not (old self).has_at_most_one_step(old loop_region)))

    @obey(command)
  }
}

fn Scheduler.obey(edit self, take command: Command<Value>) {
  claim @has_obeyed(old self, old command, left: old @queue.cues)

  from = @position
  command.steer(edit @position, edit @held_tempo, edit @is_playing)
  match take command {
    :launch(part) => {
      var launched = part
      launched.line_up(@map, @position)
      @parts.push(launched)
    }
    :stop(id) => {
      @parts.retain(part => part.id != id)
      @outbox.cut(Set.of([id]), @playhead_time())
    }
    :pause => @outbox.cut(@outbox.sounding_parts(), stamp(@position_heard_at))
    :jump(_) => @follow_jump(from)
    :hold_tempo(_) => {}
  }
}

// Brings the parts to where the playhead has just jumped, and ends the notes of those that move.
fn Scheduler.follow_jump(edit self, from: Position) {
  claim @has_obeyed(
    Scheduler { ..old self, position: from },
    :jump(@position),
    left: old @queue.cues,
  )

  in_song = @position - from
  in_bar = (@position - @map.bar_at(@position).start) - (from - @map.bar_at(from).start)

  var moved = Set<PartId>()
  for index, edit part in @parts {
    invariant every id: PartId { moved.has(id) == has_moved(@parts, old @parts, index, id) }

    if part.follow_jump(in_song, in_bar) { moved.add(part.id) }
    part.line_up(@map, @position)
  }

  if not moved.is_empty() { @outbox.cut(moved, @playhead_time()) }
}
