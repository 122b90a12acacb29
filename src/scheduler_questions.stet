// The three questions about what's heard. The history answers for the time before the playhead's,
// and a forecast answers for the rest.

part of scheduler

// Returns where the song is at a time of hearing. While it plays, that's the last tick that's heard
// at or before the time. Each question can go back to ten seconds before the greatest time that
// release has been given.
pub fn Scheduler.what_is_heard(self, time: ClockTime) -> Heard fails TooLongAgo {
  claim fails == (time < @history.earliest)
  claim if succeeds and time < @playhead_time() { result == runs.heard_in(@history.runs, time) }

  @check_remembered(time)
  if time < @playhead_time() { return runs.heard_in(@history.runs, time) }
  runs.heard_in(@forecast(), time)
}

// Returns the heard_at that an event placed at a position would next have, at or after a time, or
// none if that's never within the clock's range. A position that the song only reaches in order to
// jump, turn or pause isn't played.
pub fn Scheduler.when_played(self, position: Position, from: ClockTime) -> Duration?
    fails TooLongAgo {
  claim fails == (from < @history.earliest)
  claim if succeeds and result is some(time) { from <= time <= units.longest_time }

  @check_remembered(from)
  @first_played(@forecast(), :at(position), from)?.heard_at
}

// Returns the line that's played nearest to a time, or the first to be played if several are as
// near. Lines fall at each bar's start and at every step from there within the bar, so a long step
// gives bar lines. One that's too long ago to ask about doesn't count.
pub fn Scheduler.nearest_line(self, time: ClockTime, step: Length) -> Line? fails TooLongAgo {
  claim fails == (time < @history.earliest)
  claim if succeeds and result is some(line) {
    @history.earliest <= line.heard_at <= units.longest_time
  }

  @check_remembered(time)
  forecast = @forecast()
  next = @first_played(forecast, :lines(step), time)
  last = runs.last_line_in(forecast, step, time) else runs.last_line_in(@history.runs, step, time)
  last_at = last else return next
  if last_at < @history.earliest { return next }
  if next is some(line) and line.heard_at - time < time - last_at { return next }

  // Several lines may be heard in that microsecond.
  @first_played(forecast, :lines(step), last_at)
}

fn Scheduler.check_remembered(self, time: ClockTime) {
  if time < @history.earliest { fail TooLongAgo { earliest: @history.earliest } }
}

fn Scheduler.first_played(self, forecast: [Run], target: Target, time: Duration) -> Line? {
  runs.first_in(@history.runs, target, time) else runs.first_in(forecast, target, time)
}

// What the waiting commands and the loop can change about the playhead.
type Course<Value> {
  position: Position,
  held_tempo: Tempo?,
  is_playing: Bool,
  cues: List<Cue<Value>>,
}

// Returns the runs from the playhead's time to the end of the clock's range. No command waits
// through a whole lap, so there are only a few for each.
fn Scheduler.forecast(self) -> List<Run> {
  var ahead = Course {
    position: @position,
    held_tempo: @held_tempo,
    is_playing: @is_playing,
    cues: @steering_cues,
  }

  var runs = List<Run>(), starts = @position_heard_at
  while starts < end_of_clock {
    from = ahead.position
    to = ahead.next_stop(@map, @loop_region)
    var run = Run {
      starts,
      ends: end_of_clock,
      from,
      to,
      goes_round: ahead.cues.is_empty() and @loop_region?.start == from,
      held_tempo: ahead.held_tempo,
      times: @times,
    }

    if from < to and not run.goes_round {
      run.ends = starts + run.time_to(to)
      ahead.arrive(to, @map, @loop_region)
    }

    starts = run.ends
    runs.push(run)
  }

  runs
}

// Returns how far it plays straight on, which is nowhere if it's paused or out of timeline.
fn Course.next_stop(self, map: SongMap, loop_region: Loop?) -> Position {
  if not @is_playing { return @position }
  course.next_interruption(@cues, map, loop_region, @position, limit: end_of_timeline)
}

// Does to the playhead what Scheduler.arrive does.
fn Course.arrive(edit self, position: Position, map: SongMap, loop_region: Loop?) {
  @position = position
  if loop_region is some(region) and position == region.end {
    @position = region.start
    course.free_at_turn(edit @cues, map, region)
  }

  while course.first_due(@cues, map, @position) is some(index) {
    match course.take_command(edit @cues, index) {
      :pause => @is_playing = false
      :jump(to) => @position = to
      :hold_tempo(tempo) => @held_tempo = tempo
      :launch(_) | :stop(_) => {}
    }
  }
}
