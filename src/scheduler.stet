// Moves a playhead through the song, just ahead of what the slowest output needs.
//
// All that's behind the playhead has been given a clock time and put in the outbox. All that's
// ahead of it is still in beats. Commands only act at the playhead, so they can't contradict what
// has been released, and every output hears them at the same point in the music.

part scheduler_obeying, scheduler_proofs, scheduler_questions, scheduler_releasing

import ./course { Command, Cue }
import ./errors { DelayTooLong, EmptyLoop, NoSuchOutput, TooLongAgo, UnknownOutput }
import ./grid { Loop, When }
import ./history { History }
import ./onset {
  Origin, advance_parts, find_onsets, origin_of, origins_are_exact, sources, start_events,
}
import ./outbox {
  Message, Outbox, PartId, is_compensated, is_in_order, is_paired, is_start_of, tally,
}
import ./part { Part }
import ./pattern { Pattern }
import ./queue { Queue }
import ./song_map { SongMap, Timetable, time_between, times_add }
import ./span as spans { Heard, Line, Span, Target, end_of_clock }
import ./stretch { Stretch }
import ./units {
  Beats, ClockTime, Delay, FineTime, Length, Position, Tempo, end_of_timeline, nearest_microsecond,
  stamp, to_fine,
}

// A longer delay sends the playhead further ahead, and what it passes can't be taken back.
const delay_headroom = 5s

pub type Scheduler<Value: Owned + Copy> {
  pub readonly map: SongMap,
  times: Frozen<Timetable>,
  held_tempo: Tempo? = none,
  pub readonly loop_region: Loop? = none,
  lookahead: Delay,
  delay_limit: Duration,

  // The playhead. It leads what's being heard by the lookahead plus the longest delay.
  pub readonly position: Position = 0,
  position_heard_at: FineTime = to_fine(-units.longest_time),
  pub readonly is_playing: Bool = false,
  history: History = History.new(),

  parts: List<Part<Value>> = [],
  next_part_id: PartId = 0,
  queue: Queue<Value> = Queue.new(),
  outbox: Outbox<Value>,

  // What each of the outbox's starts was made from.
  origins: ProofOnly<List<Origin<Value>>> = proof_only([]),
}
  claim @origins.size == @outbox.starts.size and every occurrence, origin in @origins {
    is_start_of(@outbox.starts[occurrence], origin.part, origin.event, origin.heard_at)
  }

  claim every pub method {
    @lookahead == old @lookahead and @outbox.delays.size == old @outbox.delays.size
  }
  claim @is_playing or @outbox.is_silent()

  // No series of changes takes a delay past the limit that it was made with.
  claim every delay in @outbox.delays { delay <= @delay_limit }
  claim every pub method { @delay_limit == old @delay_limit }

  // Commands act at the playhead, which is beyond all that has been released to any output.
  claim @outbox.is_open(nearest_microsecond(@position_heard_at))
  claim @outbox.is_behind(nearest_microsecond(@position_heard_at))
  claim every pub method except [release] {
    identical(@outbox.released, old @outbox.released)
      and @outbox.released_until == old @outbox.released_until
      and @outbox.released_delays == old @outbox.released_delays
      and identical(@origins, old @origins)
  }

  // Only time passing moves the playhead's time, so no command can make the music drift.
  claim every pub method except [play, release] { @position_heard_at == old @position_heard_at }

  // Each setting is changed only by its own calls.
  claim every pub method except [set_delay] { @outbox.delays == old @outbox.delays }
  claim every pub method except [set_map] { identical(@map, old @map) }
  claim every pub method except [set_loop, clear_loop] { @loop_region == old @loop_region }

  // No id is given out twice, so a stop can't reach a later pattern.
  claim every pub method { @next_part_id >= old @next_part_id }

  // No command is left waiting while the playhead is on its line.
  claim every pub method {
    if (old self).is_settled() { @is_settled() }
  }

  // Jumps stop waiting oldest first, and so do tempos, so none is left to undo a newer one.
  // So the held tempo only changes if a tempo was waiting, as course.order_keeps_tempo shows.
  claim every pub method except [jump, set_tempo, follow_map] { @keeps_order(old self) }

  // A question is never answered from an old map.
  claim identical(@times.map, @map)

  // Commands leave the past alone, and only a release moves the limit on asking about it.
  claim every pub method except [play, release, set_map] { identical(@history, old @history) }
  claim every pub method except [release] { @history.earliest == old @history.earliest }

// Makes a scheduler that's paused at beat 0. Output n takes delays[n] from being sent a message to
// making it heard. If calls of release are at most the lookahead apart, no message is released
// after its send_at.
pub fn Scheduler.new(
  take map: SongMap,
  take delays: List<Delay>,
  lookahead: Delay,
) -> Scheduler<Value> {
  claim result.outbox.released.is_empty() and result.is_settled()
  claim every time: ClockTime { time >= result.history.earliest }
  claim identical(result.map, old map) and result.position == 0 and not result.is_playing
  claim result.lookahead == lookahead and result.outbox.delays == old delays
  claim result.outbox.released_delays == old delays
  claim result.delay_limit == ((old delays).max() else 0s) + 5s

  outbox = Outbox<Value>.new(delays)
  delay_limit = outbox.longest_delay + delay_headroom
  Scheduler { times: Frozen.of(Timetable.new(map)), map, lookahead, delay_limit, outbox }
}

// Puts a pattern on the song's timeline, where it plays whenever the playhead passes over it. With
// a length, it's repeated or shortened to fill that.
pub fn Scheduler.place(
  edit self,
  take pattern: Pattern<Value>,
  at: Position,
  length: Length? = none,
) -> ignorable PartId fails UnknownOutput {
  claim fails == @lacks_output(old pattern)
  claim if fails { identical(self, old self) } else { old @next_part_id <= result < @next_part_id }
  claim if succeeds {
    part = Part.new(result, old pattern, :placed(length else (old pattern).length), @position - at)
    @has_obeyed(old self, :launch(part), left: old @queue.cues)
  }

  id = @admit(pattern)
  filled = length else pattern.length
  @parts.push(Part.new(id, pattern, :placed(filled), @position - at))
  id
}

// Starts a pattern from its beginning, and repeats it until it's stopped. If a jump, a loop's turn
// or a new map makes it start off the beat or bar that it's for, it comes in partway through, in
// step with that.
pub fn Scheduler.launch(edit self, take pattern: Pattern<Value>, when: When) -> ignorable PartId
    fails UnknownOutput {
  claim fails == @lacks_output(old pattern)
  claim if fails { identical(self, old self) } else { old @next_part_id <= result < @next_part_id }
  claim if succeeds {
    @has_taken(old self, :launch(Part.new(result, old pattern, :repeating(when))), when)
  }

  id = @admit(pattern)
  @cue(:launch(Part.new(id, pattern, :repeating(when))), when)
  id
}

// Plays a pattern once, straight through, whatever loops or jumps happen meanwhile. If the song
// starts or resumes off the beat or bar that it's for, before it has begun, it waits for the next.
pub fn Scheduler.launch_once(
  edit self,
  take pattern: Pattern<Value>,
  when: When,
) -> ignorable PartId fails UnknownOutput {
  claim fails == @lacks_output(old pattern)
  claim if fails { identical(self, old self) } else { old @next_part_id <= result < @next_part_id }
  claim if succeeds {
    @has_taken(old self, :launch(Part.new(result, old pattern, :once(when))), when)
  }

  id = @admit(pattern)
  @cue(:launch(Part.new(id, pattern, :once(when))), when)
  id
}

// Removes a part that was placed or launched, and ends its notes. If it's still waiting to be
// launched by then, it never plays. If it has already gone, nothing happens.
pub fn Scheduler.stop(edit self, part: PartId, when: When) {
  claim @has_taken(old self, :stop(part), when)

  @cue(:stop(part), when)
}

// Starts or resumes as soon as every output can be given its full lookahead. Returns when the
// playhead's position will be heard, which is the time to start a backing track. It calls off a
// pause that's still waiting. A pattern that was launched once, and would now start off its line,
// waits as if it had been launched at this call.
pub fn Scheduler.play(edit self, now: ClockTime) -> ignorable Duration {
  claim @is_playing and @position == old @position

  // Each part either stays as it is, or waits behind the other commands. None is lost or doubled.
  // If the song is already playing, they all stay.
  claim identical(@parts, (old @parts).filter(part => (old self).relaunch_of(part) is none))
  claim identical(
    @queue.cues,
    (old @queue.cues).filter(cue => cue.command is not :pause)
      + (old @parts).filter_map(part => (old self).relaunch_of(part)),
  )

  claim result.micros() == nearest_microsecond(@position_heard_at)
  claim if old @is_playing { @position_heard_at == old @position_heard_at }
  claim if not old @is_playing {
    result.micros() == max(
      nearest_microsecond(old @position_heard_at),
      (max(now + @lookahead, @outbox.released_until) + @outbox.longest_delay).micros(),
    )
  }

  // The song never sets off with a pattern that was launched once about to start off its line.
  claim old @is_playing or every part in @parts {
    if part.mode is :once(when) and not part.has_begun { grid.is_due(when, @map, @position) }
  }

  proof course.order_ignores_pauses(@queue.cues)
  @queue.call_off_pauses()
  if not @is_playing {
    @relaunch_missed_parts()
    @rest_until(@frontier(now))
  }

  @is_playing = true
  @playhead_time()
}

// Halts the playhead, and ends every note. Parts and waiting commands keep their places.
pub fn Scheduler.pause(edit self, when: When) {
  claim @has_taken(old self, :pause, when)

  @cue(:pause, when)
}

// Moves the playhead. Placed patterns go with it, and repeating ones keep their place in the bar.
// Any part that's moved has its notes ended. When it happens, it calls off any older jump that's
// still waiting.
pub fn Scheduler.jump(edit self, to: Position, when: When) {
  claim @has_taken(old self, :jump(to), when)
  claim @keeps_order_with(old self, :jump(to), when)

  @cue(:jump(to), when)
}

// Makes the playhead jump to the start whenever it plays up to the end. If it's already at the end
// or past it, it carries on until you jump back.
pub fn Scheduler.set_loop(edit self, start: Position, end: Position) fails EmptyLoop {
  claim fails == (end <= start)
  claim if succeeds {
    identical(self, Scheduler { ..old self, loop_region: Loop { start, end } })
  }

  claim if fails { identical(self, old self) }

  if end <= start { fail EmptyLoop {} }
  @loop_region = Loop { start, end }
}

pub fn Scheduler.clear_loop(edit self) {
  claim identical(self, Scheduler { ..old self, loop_region: none })

  @loop_region = none
}

// Holds one tempo in place of the map's, through loops and jumps, until follow_map. When either
// happens, it calls off any older set_tempo or follow_map that's still waiting.
pub fn Scheduler.set_tempo(edit self, tempo: Tempo, when: When) {
  claim @has_taken(old self, :hold_tempo(tempo), when)
  claim @keeps_order_with(old self, :hold_tempo(tempo), when)

  @cue(:hold_tempo(tempo), when)
}

pub fn Scheduler.follow_map(edit self, when: When) {
  claim @has_taken(old self, :hold_tempo(none), when)
  claim @keeps_order_with(old self, :hold_tempo(none), when)

  @cue(:hold_tempo(none), when)
}

// Replaces the tempos and bar lengths. The playhead keeps its position and its time, so changing
// what's behind it shifts nothing. A repeating pattern that hasn't begun is put in step with the
// new map's lines.
pub fn Scheduler.set_map(edit self, take map: SongMap) {
  claim identical(@map, old map) and @is_settled()

  // It changes nothing else, except to line up the parts and obey a command that's now due.
  spec parts = (old @parts).map(part => part.lined_up(old map, old @position))
  spec remapped = Scheduler { ..old self, map: old map, parts }
  claim @has_served(Scheduler { ..remapped, times: @times, history: @history })

  @history.leave_map()
  @times = Frozen.of(Timetable.new(map))
  @map = map
  for edit part in @parts { part.line_up(@map, @position) }
  @obey_due_cues()
}

// Changes an output's delay at once, for each of its messages that hasn't been released. The song
// carries on, and every heard_at stays as it is. If a longer delay would put a message in a window
// that has been released, it's sent just as that window ends. A new delay can be at most five
// seconds longer than the longest that the scheduler was made with.
pub fn Scheduler.set_delay(edit self, output: Int, delay: Delay) fails NoSuchOutput | DelayTooLong {
  claim if output < 0 or output >= (old self).delays().size {
    fails NoSuchOutput
  } else if delay > @delay_limit {
    fails DelayTooLong
  } else {
    succeeds
  }

  claim if fails or (old self).delays()[output] == delay { identical(self, old self) }

  // Only that output's sending times change. No note is lost, cut short, restarted or moved.
  claim identical(self, Scheduler { ..old self, outbox: @outbox })
  claim if succeeds {
    @outbox.has_new_delay(old @outbox, output, delay) and @delays()[output] == delay
  }

  if not (0 <= output < @outbox.delays.size) { fail NoSuchOutput { output } }
  if delay > @delay_limit { fail DelayTooLong { delay, limit: @delay_limit } }
  @outbox.set_delay(output, delay)
}

// Returns each output's present delay, by its number.
pub fn Scheduler.delays(self) -> [Delay] { @outbox.delays }

// Returns the tempo at the playhead.
pub fn Scheduler.tempo(self) -> Tempo { @held_tempo else @map.tempo_at(@position) }

// Returns when the playhead's position is heard. What's heard before this time is final. From it
// on, each question is answered by what will happen if no more commands are given.
pub fn Scheduler.playhead_time(self) -> Duration { stamp(@position_heard_at) }

// Whether it's paused and has released every ending, so that it's safe to stop calling release.
pub fn Scheduler.is_idle(self) -> Bool {
  // No start or ending has been released twice, and once it's idle, no note is left hanging.
  claim every occurrence: Int {
    starts = tally(@outbox.released, :start, occurrence)
    endings = tally(@outbox.released, :end, occurrence)
    starts <= 1 and endings <= 1 and (starts == endings or not result)
  }

  claim not (result and @is_playing)

  not @is_playing and @outbox.is_empty()
}
