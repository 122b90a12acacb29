// Works out where the playhead will go if no more commands are given, without playing anything.

part of scheduler

// What the waiting commands and the loop can change about the playhead.
type Course<Value> {
  position: Position,
  held_tempo: Tempo?,
  is_playing: Bool,
  cues: List<Cue<Value>>,
}

// Returns the runs from the playhead's time to the end of the clock's range. No command waits
// through a whole lap, so there are only a few for each.
fn Scheduler.forecast(self) -> List<Run> {
  var course = Course {
    position: @position,
    held_tempo: @held_tempo,
    is_playing: @is_playing,
    cues: @steering_cues,
  }

  var runs = List<Run>(), starts = @position_heard_at
  while starts < end_of_clock {
    from = course.position
    to = course.next_stop(@map, @loop_region)
    var run = Run {
      starts,
      ends: end_of_clock,
      from,
      to,
      goes_round: course.cues.is_empty() and @loop_region?.start == from,
      held_tempo: course.held_tempo,
      times: @times,
    }

    if from < to and not run.goes_round {
      run.ends = starts + run.time_to(to)
      course.arrive(to, @map, @loop_region)
    }

    starts = run.ends
    runs.push(run)
  }

  runs
}

// Returns how far it plays straight on, which is nowhere if it's paused or out of timeline.
fn Course.next_stop(self, map: SongMap, loop_region: Loop?) -> Position {
  if not @is_playing { return @position }
  next_interruption(@cues, map, loop_region, @position, limit: end_of_timeline)
}

// Does to the playhead what Scheduler.arrive does.
fn Course.arrive(edit self, position: Position, map: SongMap, loop_region: Loop?) {
  @position = position
  if loop_region is some(region) and position == region.end {
    @position = region.start
    free_at_turn(edit @cues, map, region)
  }

  while first_due(@cues, map, @position) is some(index) {
    match take_command(edit @cues, index) {
      :pause => @is_playing = false
      :jump(to) => @position = to
      :hold_tempo(tempo) => @held_tempo = tempo
      :launch(_) | :stop(_) => {}
    }
  }
}
