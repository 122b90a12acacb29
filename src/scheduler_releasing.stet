// Plays the song a stretch at a time, as far as a release needs.

part of scheduler

// Returns the messages that are to be sent before now + lookahead, and that no earlier call has
// returned, in the order to send them. Keep calling it while paused, to get the last endings.
pub fn Scheduler.release(edit self, now: ClockTime) -> List<Message<Value>> {
  claim terminates
  claim identical(@outbox.released, old @outbox.released + result)
  claim @history.earliest == max(old @history.earliest, now - 10s)

  // No message is too early, or belongs to an earlier call's window, whatever has been done since.
  claim @outbox.released_until == max(old @outbox.released_until, now + @lookahead)
  claim every message in result {
    old @outbox.released_until <= message.send_at < now + @lookahead
  }

  claim every message in result {
    is_compensated(message, @outbox.delays, old @outbox.released_until)
  }

  // No device plays a message early, or later than its delay has grown since the last window.
  claim every message in result {
    delay = @outbox.delays[message.output].micros()
    growth = delay - (old @outbox).released_delays[message.output].micros()
    0 <= message.send_at.micros() + delay - message.heard_at.micros() <= max(growth, 0)
  }

  claim @outbox.released_delays
    == if now + @lookahead > old @outbox.released_until {
      @outbox.delays
    } else {
      old @outbox.released_delays
    }

  // Over all the calls, messages come in order. Each ending comes after its start, is heard no
  // sooner, and has the same part, output and value.
  claim is_in_order(@outbox.released) and is_paired(@outbox.released)

  // The playhead gets as far as any output needs, and each start is released with its window.
  spec horizon = max(now + old @lookahead, old @outbox.released_until)
  spec needed = (horizon + old @outbox.longest_delay).micros()
  claim nearest_microsecond(@position_heard_at) >= needed
  claim every start in @outbox.starts {
    @outbox.released.any(message => identical(message, start))
      == (start.send_at < @outbox.released_until)
  }

  // Unless something interrupts the song on the way there, it starts just the events that it
  // passes.
  claim every until: Position {
    if (old self).plays_on_to(until, needed) { @position <= until and @has_played(old self) }
  }

  // While it's paused, the playhead's time goes no further than that, so play isn't held up.
  claim if not old @is_playing {
    nearest_microsecond(@position_heard_at)
      == max(nearest_microsecond(old @position_heard_at), needed)
  }

  // While it's paused, nothing later is added, and it's idle once the window passes what was left.
  claim every last: Int {
    if not old @is_playing and (old @outbox).is_behind(last) {
      @outbox.is_behind(last) and (@is_idle() or (now + @lookahead).micros() <= last)
    }
  }

  frontier = @frontier(now)
  while @is_playing and @playhead_time() < frontier {
    decreases if @is_playing { max(to_fine(frontier) - @position_heard_at, 0) + 1 } else { 0 }
    invariant old @is_playing or identical(self, old self)

    // Each stretch serves jumps and tempos in order, so the whole call does.
    invariant @keeps_order(old self)

    // The stretches so far add up to playing straight on from where the call began.
    invariant every until: Position {
      if (old self).plays_on_to(until, needed) { @position <= until and @has_played(old self) }
    }

    spec before = self
    @play_stretch(frontier)

    // This repeats the invariant, because the prover needs a place to be given the lemmas.
    prove every until: Position {
      if (old self).plays_on_to(until, needed) { @position <= until and @has_played(old self) }
    } by {
      times_add(@map, before.held_tempo, Int(old @position), Int(before.position), Int(until))

      // This stretch played straight on too, so it joins up with those before it.
      prove before.plays_on_to(until, needed)
      plays_on(old self, before, self)
    }
  }

  @rest_until(frontier)
  @history.forget(now)
  @outbox.release(now + @lookahead)
}

// What's heard before this time may already be needed by some output, even if the clock has gone
// back since the last release.
fn Scheduler.frontier(self, now: ClockTime) -> Duration {
  max(now + @lookahead, @outbox.released_until) + @outbox.longest_delay
}

// Lets the clock run on while the playhead stands still.
fn Scheduler.rest_until(edit self, time: Duration) {
  if @playhead_time() < time {
    @record(@position, to_fine(time))
    @position_heard_at = to_fine(time)
  }
}

// Call this whenever the playhead's time is about to move, so that the history has no gaps.
fn Scheduler.record(edit self, to: Position, ends: FineTime) {
  starts = @position_heard_at
  @history.record(Span {
    starts,
    ends,
    from: @position,
    to,
    held_tempo: @held_tempo,
    times: @times,
  })
}

fn Scheduler.play_stretch(edit self, frontier: Duration) {
  proved require @is_playing
  claim @position_heard_at > old @position_heard_at or not @is_playing
  claim @is_settled() or not (old self).is_settled()
  claim @keeps_order(old self)
  claim every until: Position {
    if (old self).plays_on_to(until, frontier.micros()) {
      @position <= until and @has_played(old self)
    }
  }

  if @position < end_of_timeline {
    @advance(frontier)
    @obey_due_cues(@loop_region)
  }

  if @position == end_of_timeline { @obey(:pause) }
}

// Plays up to the frontier, or to the first place before it where something changes.
fn Scheduler.advance(edit self, frontier: Duration) {
  proved require @is_playing and @position < end_of_timeline
  claim @position > old @position and @has_played(old self)

  // It passes no command's line and no loop's end, and no tick that isn't needed yet.
  claim every at: Position {
    if old @position < at < @position { not (old self).is_interrupted_at(at) }
  }

  claim every at: Position {
    if old @position <= at < @position { (old self).microsecond_at(Int(at)) < frontier.micros() }
  }

  limit = @next_change() - @position
  stretch = Stretch.new(@position_heard_at, @tempo(), limit, frontier)
  @record(@position + stretch.length, stretch.ends())
  spec was = self

  // A stretch has one tempo, so adding up its ticks is the same as multiplying.
  prove every at in Int(@position)..=Int(@position + stretch.length) {
    @time_at(at) == stretch.starts + stretch.tick_length * (at - Int(@position))
  }

  onsets = find_onsets(@parts, stretch.length)
  spec origins = onsets.map(onset => origin_of(onset, @parts, @position, stretch))
  proof origins_are_exact(@parts, @position, onsets, stretch)
  start_events(@parts, onsets, stretch, edit @outbox)
  @origins = proof_only(@origins + origins)
  @outbox.pass(stretch)

  advance_parts(edit @parts, stretch.length)
  @position += stretch.length
  @position_heard_at = stretch.ends()

  // The ticks ahead keep their times, wherever the stretch ended.
  prove every at in Int(@position)..=Int(end_of_timeline) { @time_at(at) == was.time_at(at) }
}

fn Scheduler.next_change(self) -> Beats {
  claim result <= @map.next_tempo_change(@position)
  claim result > @position or @position == end_of_timeline
  claim every at: Position {
    if @position < at < result { not @is_interrupted_at(at) }
  }

  interruption = course.next_interruption(@queue.cues, @map, @loop_region, @position)
  min(interruption, @map.next_tempo_change(@position))
}
