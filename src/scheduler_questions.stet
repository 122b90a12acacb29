// The three questions about what's heard. The history answers for the time before the playhead's,
// and a forecast answers for the rest.

part of scheduler

// Returns where the song is at a time of hearing. While it plays, that's the last tick that's heard
// at or before the time. Each question can go back to ten seconds before the greatest time that
// release has been given.
pub fn Scheduler.what_is_heard(self, time: ClockTime) -> Heard fails TooLongAgo {
  claim fails == (time < @history.earliest)
  claim if succeeds and time < @playhead_time() { result == spans.heard_in(@history.spans, time) }

  @check_remembered(time)
  if time < @playhead_time() { return spans.heard_in(@history.spans, time) }
  spans.heard_in(@forecast(), time)
}

// Returns the heard_at that an event placed at a position would next have, at or after a time, or
// none if that's never within the clock's range. A position that the song only reaches in order to
// jump, turn or pause isn't played.
pub fn Scheduler.when_played(self, position: Position, from: ClockTime) -> Duration?
    fails TooLongAgo {
  claim fails == (from < @history.earliest)
  claim if succeeds and result is some(time) { from <= time <= units.longest_time }

  @check_remembered(from)
  @first_played(@forecast(), :at(position), from)?.heard_at
}

// Returns the line that's played nearest to a time, or the first to be played if several are as
// near. Lines fall at each bar's start and at every step from there within the bar, so a long step
// gives bar lines. One that's too long ago to ask about doesn't count.
pub fn Scheduler.nearest_line(self, time: ClockTime, step: Length) -> Line? fails TooLongAgo {
  claim fails == (time < @history.earliest)
  claim if succeeds and result is some(line) {
    @history.earliest <= line.heard_at <= units.longest_time
  }

  @check_remembered(time)
  forecast = @forecast()
  next = @first_played(forecast, :lines(step), time)
  last =
    spans.last_line_time(forecast, step, time) else spans.last_line_time(@history.spans, step, time)
  last_at = last else return next
  if last_at < @history.earliest { return next }
  if next is some(line) and line.heard_at - time < time - last_at { return next }

  // Several lines may be heard in that microsecond.
  @first_played(forecast, :lines(step), last_at)
}

fn Scheduler.check_remembered(self, time: ClockTime) {
  if time < @history.earliest { fail TooLongAgo { earliest: @history.earliest } }
}

fn Scheduler.first_played(self, forecast: [Span], target: Target, time: Duration) -> Line? {
  spans.first_in(@history.spans, target, time) else spans.first_in(forecast, target, time)
}

// Returns the spans from the playhead's time to the end of the clock's range, if no more commands
// are given. No command waits through a whole lap, so there are only a few for each.
fn Scheduler.forecast(self) -> List<Span> {
  var position: Position = @position, held_tempo: Tempo? = @held_tempo, is_playing = @is_playing
  var cues = @queue.steering(), ahead = List<Span>(), starts = @position_heard_at
  while starts < end_of_clock {
    from = position
    if is_playing {
      position = course.next_interruption(cues, @map, @loop_region, from)
    }

    goes_round = cues.is_empty() and @loop_region?.start == from
    var span = Span {
      starts,
      ends: end_of_clock,
      from,
      to: position,
      goes_round,
      held_tempo,
      times: @times,
    }

    if from < position and not goes_round {
      span.ends = starts + span.time_to(position)

      var loop_region = @loop_region
      while course.next_command(edit cues, @map, edit loop_region, position) is some(command) {
        command.steer(edit position, edit held_tempo, edit is_playing)
      }
    }

    starts = span.ends
    ahead.push(span)
  }

  ahead
}
