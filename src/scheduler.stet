// Moves a playhead through the song, just ahead of what the slowest output needs.
//
// All that's behind the playhead has been given a clock time and put in the outbox. All that's
// ahead of it is still in beats. Commands only act at the playhead, so they can't contradict what
// has been released, and every output hears them at the same point in the music.

import ./outbox { Message, Outbox, PartId }
import ./part { Part }
import ./pattern { Pattern }
import ./song_map { SongMap }
import ./stretch { Stretch }
import ./units {
  Beats, ClockTime, Delay, FineTime, Length, Position, end_of_timeline, stamp, to_fine,
}

pub type Scheduler<Value: Owned + Copy> {
  pub readonly map: SongMap,
  lookahead: Delay,
  longest_delay: Delay,

  // The playhead. It leads what's being heard by the lookahead plus the longest delay.
  pub readonly position: Position = 0,
  position_heard_at: FineTime = to_fine(-units.longest_time),
  pub readonly is_playing: Bool = false,

  parts: List<Part<Value>> = [],
  next_part_id: PartId = 0,
  outbox: Outbox<Value>,
}

pub data UnknownOutput { output: Size }

pub UnknownOutput is Shown {
  fn text(self) -> Text {
    "an event is for output {@output}, which wasn't given a delay"
  }
}

// Makes a scheduler that's paused at beat 0. Output n takes delays[n] from being sent a message to
// making it heard. If calls of release are at most the lookahead apart, no message is late.
pub fn Scheduler.new(
  take map: SongMap,
  take delays: List<Delay>,
  lookahead: Delay,
) -> Scheduler<Value> {
  Scheduler { map, lookahead, longest_delay: delays.max() else 0s, outbox: Outbox.new(delays) }
}

// Puts a pattern on the song's timeline, where it plays whenever the playhead passes over it. With
// a length, it's repeated or shortened to fill that.
pub fn Scheduler.place(
  edit self,
  take pattern: Pattern<Value>,
  at: Position,
  length: Length? = none,
) -> ignorable PartId fails UnknownOutput {
  id = @admit(pattern)
  filled = length else pattern.length
  @parts.push(Part.new(id, pattern, filled, @position - at))
  id
}

// Starts or resumes as soon as every output can be given its full lookahead. Returns when the
// playhead's position will be heard, which is the time to start a backing track.
pub fn Scheduler.play(edit self, now: ClockTime) -> ignorable Duration {
  if not @is_playing { @rest_until(@frontier(now)) }
  @is_playing = true
  @playhead_time()
}

// Returns the messages that are to be sent before now + lookahead, and that no earlier call has
// returned, in the order to send them. Keep calling it while paused, to get the last endings.
pub fn Scheduler.release(edit self, now: ClockTime) -> List<Message<Value>> {
  frontier = @frontier(now)
  while @is_playing and @playhead_time() < frontier { @play_stretch(frontier) }

  @rest_until(frontier)
  @outbox.release(now + @lookahead)
}

fn Scheduler.admit(edit self, pattern: Pattern<Value>) -> PartId {
  if pattern.events.first_where(event => event.output >= @outbox.delays.size) is some(event) {
    fail UnknownOutput { output: event.output }
  }

  replace(edit @next_part_id, @next_part_id + 1)
}

// What's heard before this time may already be needed by some output.
fn Scheduler.frontier(self, now: ClockTime) -> Duration { now + @lookahead + @longest_delay }

fn Scheduler.playhead_time(self) -> Duration { stamp(@position_heard_at) }

// Lets the clock run on while the playhead stands still.
fn Scheduler.rest_until(edit self, time: Duration) {
  if @playhead_time() < time { @position_heard_at = to_fine(time) }
}

// Plays up to the frontier, or to the first place before it where something changes.
fn Scheduler.play_stretch(edit self, frontier: Duration) {
  limit = @map.next_tempo_change(@position) - @position
  stretch = Stretch.new(@position_heard_at, @map.tempo_at(@position), limit, frontier)
  start_events(@parts, stretch, edit @outbox)
  @outbox.pass(stretch)

  for edit part in @parts { part.advance(stretch.length) }
  @position += stretch.length
  @position_heard_at = stretch.ends()

  if @position == end_of_timeline { @is_playing = false }
}

// Events start in order of time, so that they're numbered the same way wherever stretches divide.
fn start_events<Value: Owned + Copy>(
  parts: [Part<Value>],
  stretch: Stretch,
  edit outbox: Outbox<Value>,
) {
  var starts = List<(Beats, Int, Int)>()
  for part_index, part in parts {
    for found in part.upcoming(stretch.length) {
      starts.push((found.at, part_index, found.event_index))
    }
  }

  starts.sort()
  for (offset, part_index, event_index) in starts {
    part = parts[part_index]
    outbox.start(part.id, part.pattern.events[event_index], stretch, offset)
  }
}
