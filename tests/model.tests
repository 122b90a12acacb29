// Compares the scheduler with a plain step sequencer. That plays what's under its playhead, and
// then steps to the next tick at which anything could happen. It answers a question by playing on,
// and then reading through its diary of every step.

import downbeat {
  Beats, BeatsPerMinute, Event, Heard, Line, Message, PartId, TooLongAgo, When, beats,
}
import random
import ./session as sessions { Chart, Driver, Riff, Session, Step }

test "each call releases just what a step sequencer would" (seed: u64) {
  session = Session.new(seed, is_on_grid: each(true, false))
  var driver = Driver.new(session), model = Model.new(session)
  for step in session.steps {
    expect driver.run(step) == model.run(step)
    expect driver.resumed_at == model.resumed_at
    expect driver.song.position == model.position
    expect driver.song.delays() == model.delays
    expect driver.song.tempo() == model.tempo()
    expect driver.song.is_playing == model.is_playing
    expect driver.song.is_idle() == (not model.is_playing and model.unsent.is_empty())
  }
}

test "each question is answered as a step sequencer's diary would" (seed: u64) {
  session = Session.new(seed, is_on_grid: each(true, false))
  var driver = Driver.new(session), model = Model.new(session)
  var rng = random.new(seed)
  for step in session.steps {
    _ = driver.run(step)
    _ = model.run(step)
    if rng.below(4) > 0 or model.clock == to_clock(-1h) { continue }
    expect driver.song.playhead_time() == to_time(model.clock)

    var played = copy model
    _ = played.wait(20s)
    for _ in 0..6 {
      entry = rng.choice(played.diary.last_items(60)) else panic("time has passed")
      time = match rng.below(4) {
        0 => model.now + (rng.below(200) - 100) * 125ms
        1 => to_time(model.clock) + (rng.below(3) - 1) * 1us
        2 => min(to_time(entry.clock) + (rng.below(3) - 1) * 1us, model.now + 15s)
        else => model.now + (rng.below(25_000_000) - 11_000_000) * 1us
      }

      position = entry.position + [Beats(0), 1, entry.length / 2, entry.length][rng.below(4)]
      spacing = [beats(1), beats(1, 3), beats(3, 2), beats(100)][rng.below(4)]
      if model.earliest is some(earliest) and time < earliest {
        expect driver.song.what_is_heard(time) fails TooLongAgo { earliest }
        expect driver.song.when_played(position, time) fails TooLongAgo { earliest }
        expect driver.song.nearest_line(time, spacing) fails TooLongAgo { earliest }
      } else if time > -1h {
        expect driver.song.what_is_heard(time) == played.heard(time)

        // The diary can't confirm a time beyond its end, but it can show that nothing's sooner.
        ends = to_time(played.clock)
        answer = driver.song.when_played(position, time)
        expected = played.times_of(position).first_where(at => at >= time)
        expect answer == expected or (expected is none and answer is some(at) and at >= ends)

        line = driver.song.nearest_line(time, spacing)
        var lines = played.lines(spacing).filter(each => each.heard_at >= (model.earliest else -1h))
        if line is some(far) and far.heard_at >= ends { lines.push(far) }
        expect line == lines.min_by(each => max(each.heard_at - time, time - each.heard_at))
      }
    }
  }
}

type Kind = placed(Beats, Beats) | repeating(When) | once(When)
data Track { id: Int, riff: Riff, kind: Kind, played: Beats = 0, skipped: Beats = 0 }
data Held { start: Message<Int>, left: Beats }
data Request { step: Step, when: When, track: Int, number: Int }

// A step that was played, or a rest if it has no length.
data Entry { clock: i128, position: Beats, length: Beats, tempo: BeatsPerMinute, chart: Chart }

data Model {
  session: Session,
  chart: Chart,
  delays: List<Duration>,
  now: Duration = 0s,
  window_end: Duration = -1h,
  is_playing: Bool = false,
  resumed_at: Duration? = none,

  // The next tick to be played, and when that will be heard.
  position: Beats = 0,
  clock: i128 = to_clock(-1h),

  region: (Beats, Beats)? = none,
  held_tempo: BeatsPerMinute? = none,
  track_count: Int = 0,
  tracks: List<Track> = [],
  request_count: Int = 0,
  requests: List<Request> = [],
  start_count: Int = 0,
  held: List<Held> = [],
  unsent: List<Message<Int>> = [],  // Each gets its send_at only when it's sent.
  diary: List<Entry> = [],
  earliest: Duration? = none,
}

fn Model.new(session: Session) -> Model {
  Model { session, chart: session.chart, delays: session.delays }
}

const clock_per_microsecond = 1_000_000_000_000_000

fn to_clock(time: Duration) -> i128 { i128(time.micros()) * clock_per_microsecond }

// The nearest microsecond, or the earlier of two that are as near.
fn to_time(clock: i128) -> Duration {
  Int((clock + clock_per_microsecond / 2 - 1).floor_div(clock_per_microsecond)) * 1us
}

fn Model.run(edit self, step: Step) -> List<Message<Int>> {
  match step {
    :wait(time) => return @wait(time)
    :play => {
      if not @is_playing { @resume() }
      @is_playing = true
      @resumed_at = to_time(@clock)
      @requests.retain(request => request.step is not :pause(_))
    }
    :place(_, _, _) => @ask(step, :now, replace(edit @track_count, @track_count + 1))
    :launch(_, when) | :launch_once(_, when) =>
      @ask(step, when, replace(edit @track_count, @track_count + 1))
    :stop(age, when) => @ask(step, when, @track_count - 1 - age)
    :pause(when) | :jump(_, when) | :set_tempo(_, when) | :follow_map(when) => @ask(step, when, 0)
    :set_loop(start, end) => @region = (start, end)
    :clear_loop => @region = none
    :set_delay(output, delay) => @delays[output] = delay
    :set_map(chart) => {
      @chart = chart
      @line_up(@position)
      @grant_requests()
    }
  }

  []
}

fn Model.frontier(self) -> Duration {
  max(@now + @session.lookahead, @window_end) + (@delays.max() else 0s)
}

fn Model.rest(edit self) {
  if to_time(@clock) < @frontier() {
    @diary.push(@entry(0))
    @clock = to_clock(@frontier())
  }
}

fn Model.entry(self, length: Beats) -> Entry {
  Entry { clock: @clock, position: @position, length, tempo: @tempo(), chart: @chart }
}

fn Entry.time_of(self, position: Beats) -> Duration {
  to_time(@clock + clock_for(position - @position, @tempo))
}

fn Model.heard(self, time: Duration) -> Heard {
  entry = @diary.last_where(each => to_time(each.clock) <= time) else panic("it's in the diary")
  ticks = Int(entry.length).partition_point(n => entry.time_of(entry.position + Beats(n)) <= time)
  position = entry.position + Beats(max(ticks - 1, 0))
  (start, _, bar) = bar_around(entry.chart, position)
  Heard { position, is_playing: ticks > 0, tempo: entry.tempo, bar, into_bar: position - start }
}

fn Model.times_of(self, position: Beats) -> List<Duration> {
  @diary
    .filter(entry => entry.position <= position < entry.position + entry.length)
    .map(entry => entry.time_of(position))
}

// Lists every line that was played, in order.
fn Model.lines(self, spacing: Beats) -> List<Line> {
  var lines = List<Line>()
  for entry in @diary {
    var (position, bar_end, _) = bar_around(entry.chart, entry.position)
    while position < entry.position + entry.length {
      if position >= entry.position {
        lines.push(Line { position, heard_at: entry.time_of(position) })
      }

      position = min(position + spacing, bar_end)
      bar_end = bar_around(entry.chart, position).1
    }
  }

  lines
}

fn Model.resume(edit self) {
  @rest()
  for track in copy @tracks {
    if track.kind is :once(when) and track.played == 0 and not @is_on(when, @position) {
      @tracks.retain(other => other.id != track.id)
      @ask(:launch_once(track.riff, when), when, track.id)
    }
  }
}

fn Model.wait(edit self, time: Duration) -> List<Message<Int>> {
  @now += time
  @earliest = max(@earliest else -1h, @now - 10s)
  while @is_playing and to_time(@clock) < @frontier() {
    @play_tick()
    @move_on(@step_size())
    @arrive()
  }

  @rest()
  var due = List<Message<Int>>()
  for message in @unsent.take() {
    send_at = max(message.heard_at - @delays[message.output], @window_end)
    is_due = send_at < @now + @session.lookahead
    if is_due { due.push(Message { ..message, send_at }) } else { @unsent.push(message) }
  }

  @window_end = max(@window_end, @now + @session.lookahead)

  // The sort is stable, and a start was made before its ending.
  due.sorted_by(message => (message.send_at, message.occurrence))
}

fn Model.play_tick(edit self) {
  for track in copy @tracks {
    for event in track.riff.events {
      if @distance_to(track, event, at_least: 0) == 0 { @start_note(track, event) }
    }
  }

  @end_notes(held => held.left == 0)
}

// Returns how far it is to where an event next comes round, unless it never does.
fn Model.distance_to(self, track: Track, event: Event<Int>, at_least: Beats) -> Beats? {
  (here, end): (Beats, Beats?) = match track.kind {
    :placed(from, length) => (@position - from, length)
    :repeating(_) =>
      (Beats(Int(track.played + track.skipped).floor_mod(Int(track.riff.length))), none)
    :once(_) => (track.played, track.riff.length)
  }

  var at: Beats = event.at
  while at < here + at_least {
    at += track.riff.length
    if end is some(limit) and at >= limit { break }
  }

  if end is some(limit) and at >= limit { none } else { at - here }
}

fn Model.step_size(self) -> Beats {
  var distances = @held.map(held => held.left) + @chart.tempos.map(change => change.0 - @position)
  for track in @tracks {
    distances += track.riff.events.filter_map(event => @distance_to(track, event, at_least: 1))
  }

  if @region is some((_, end)) { distances.push(end - @position) }
  if not @requests.is_empty() { distances.push(@beat_after(@position) - @position) }

  // It stops early at the first tick that no output needs yet.
  var needed = Beats(0), size = beats(1)
  for distance in distances {
    if 0 < distance < size { size = distance }
  }

  if to_time(@clock_after(size)) < @frontier() { return size }
  while size - needed > 1 {
    middle = (needed + size) / 2
    if to_time(@clock_after(middle)) < @frontier() { needed = middle } else { size = middle }
  }

  size
}

fn Model.clock_after(self, distance: Beats) -> i128 { @clock + clock_for(distance, @tempo()) }

fn clock_for(distance: Beats, tempo: BeatsPerMinute) -> i128 {
  to_clock(1m) * 1_000_000 * Int(distance) / (tempo.units * Int(beats(1)))
}

fn Model.tempo(self) -> BeatsPerMinute { @held_tempo else setting_at(@chart.tempos, @position) }

fn Model.move_on(edit self, distance: Beats) {
  @diary.push(@entry(distance))
  @clock = @clock_after(distance)
  @position += distance
  for edit track in @tracks { track.played += distance }
  for edit held in @held { held.left -= distance }
}

fn Model.arrive(edit self) {
  if @region is some((start, end)) and @position == end {
    @jump(start)

    var points = [start] + List<Beats>()
    while points.last() is some(last) and @beat_after(last) < end { points.push(@beat_after(last)) }
    for index in 0..@requests.size {
      if not points.any(point => @is_on(@requests[index].when, point)) {
        @requests[index].when = :now
      }

      if @requests[index].step is :jump(_, _) and @is_on(@requests[index].when, start) { break }
    }
  }

  @grant_requests()
}

fn Model.ask(edit self, step: Step, when: When, track: Int) {
  @request_count += 1
  @requests.push(Request { step, when, track, number: @request_count })
  @grant_requests()
}

fn Model.grant_requests(edit self) {
  while @requests.find_where(request => @is_on(request.when, @position)) is some(index) {
    Request { step, track: id, number, .. } = @requests.remove(index)
    if step is :jump(_, _) {
      @requests.retain(other => other.number > number or other.step is not :jump(_, _))
    } else if step is :set_tempo(_, _) | :follow_map(_) {
      @requests.retain(
        other => other.number > number or other.step is not :set_tempo(_, _) | :follow_map(_)
      )
    }

    match step {
      :place(riff, at, length) =>
        @tracks.push(Track { id, riff, kind: :placed(at, length else riff.length) })
      :launch(riff, when) => {
        skipped = @past_line(when, @position)
        @tracks.push(Track { id, riff, kind: :repeating(when), skipped })
      }
      :launch_once(riff, when) => @tracks.push(Track { id, riff, kind: :once(when) })
      :stop(_, _) => {
        @tracks.retain(track => track.id != id)
        @requests.retain(
          other => other.track != id or other.step is not :launch(_, _) | :launch_once(_, _)
        )
        @end_notes(held => held.start.part == PartId(id))
      }
      :pause(_) => {
        @is_playing = false
        @end_notes(_ => true)
      }
      :jump(to, _) => @jump(to)
      :set_tempo(tempo, _) => @held_tempo = tempo
      :follow_map(_) => @held_tempo = none
      else => panic("that step never waits")
    }
  }
}

fn Model.line_up(edit self, position: Beats) {
  for index in 0..@tracks.size {
    if @tracks[index].kind is :repeating(when) and @tracks[index].played == 0 {
      @tracks[index].skipped = @past_line(when, position)
    }
  }
}

fn Model.jump(edit self, to: Beats) {
  skipped = @place_in_bar(to) - @place_in_bar(@position)
  var broken = List<PartId>()
  @line_up(to)
  for edit track in @tracks {
    if track.kind is :placed(_, _) and to != @position { broken.push(PartId(track.id)) }
    if track.kind is :repeating(_) and track.played > 0 and skipped % track.riff.length != 0 {
      track.skipped += skipped
      broken.push(PartId(track.id))
    }
  }

  @end_notes(held => broken.has(held.start.part))
  @position = to
}

fn Model.start_note(edit self, track: Track, event: Event<Int>) {
  heard_at = to_time(@clock)
  start = Message {
    edge: :start,
    occurrence: replace(edit @start_count, @start_count + 1),
    part: PartId(track.id),
    output: event.output,
    value: event.value,
    send_at: 0s,
    heard_at,
  }

  @unsent.push(start)
  @held.push(Held { start, left: event.duration })
}

fn Model.end_notes(edit self, should_end: fn(Held) -> Bool) {
  heard_at = to_time(@clock)
  for held in @held.filter(should_end) {
    @unsent.push(Message { ..held.start, edge: :end, heard_at })
  }

  @held.retain(held => not should_end(held))
}

fn Model.is_on(self, when: When, position: Beats) -> Bool { @past_line(when, position) == 0 }

fn Model.past_line(self, when: When, position: Beats) -> Beats {
  match when {
    :now => 0
    :next_beat => @place_in_bar(position) % beats(1)
    :next_bar => @place_in_bar(position)
  }
}

fn Model.place_in_bar(self, position: Beats) -> Beats { position - bar_around(@chart, position).0 }

fn Model.beat_after(self, position: Beats) -> Beats {
  (start, end, _) = bar_around(@chart, position)
  var beat = start
  while beat <= position { beat += beats(1) }
  min(beat, end)
}

// Counts the bars from the top of the song, as a player would. Returns a start, end and number.
fn bar_around(chart: Chart, position: Beats) -> (Beats, Beats, Int) {
  var start = Beats(0), number = 1
  loop {
    var end = start + setting_at(chart.bar_lengths, start)
    for (change, _) in chart.bar_lengths {
      if start < change < end { end = change }
    }

    if position < end { return (start, end, number) }
    start = end
    number += 1
  }
}

fn setting_at<Setting: Plain>(changes: [(Beats, Setting)], position: Beats) -> Setting {
  var latest = changes[0]
  for change in changes {
    if latest.0 <= change.0 <= position { latest = change }
  }

  latest.1
}
