// Checks the rules in NOTES.md from the caller's side, in sessions where anything can happen. Each
// test says which it's for.
//
// model.tests checks the rest of rule 1, and compares every time for rules 4, 7 and 10. Rule 7 also
// has the long shows in jumping.tests and looping.tests, whose names end in "don't drift".

import downbeat {
  Beats, Event, Heard, Line, Message, NoSuchOutput, PartId, Pattern, Scheduler, SongMap, Tempo,
  When, beats,
}
import random
import ./helpers { plain_scheduler }
import ./session as sessions { Chart, Driver, Riff, Session, Step }

// Rule 2, for messages.
test "extra calls change nothing about what's released" (seed: u64) {
  session = Session.new(seed, is_on_grid: false)
  var sparse = Driver.new(session), busy = Driver.new(session), rng = random.new(seed)
  for step in session.steps {
    var released = List<Message<Int>>()
    if step is :wait(time) and time > 0s {
      for _ in 0..8 {
        released += busy.song.release(busy.now + rng.below(time.micros()) * 1us)
      }
    }

    released += busy.run(step)
    expect released == sparse.run(step)
  }
}

// Rule 3.
test "every start is followed by exactly one ending" (seed: u64) {
  session = Session.new(seed, is_on_grid: false)
  var driver = Driver.new(session), sounding = Map<Int, Message<Int>>(), started = Set<Int>()
  for step in session.steps + [:pause(:now), :wait(1m)] {
    for message in driver.run(step) {
      if message.edge is :start {
        expect not started.has(message.occurrence)
        started.add(message.occurrence)
        sounding[message.occurrence] = message
      } else {
        start = sounding.swap_remove(message.occurrence) else panic("an ending has no start")
        expect (start.part, start.output, start.value)
          == (message.part, message.output, message.value)
        expect start.heard_at <= message.heard_at
      }
    }

    if driver.song.is_idle() { expect sounding.is_empty() }
  }

  expect driver.song.is_idle()
}

// Rules 5 and 6.
test "messages come in order, in their own window, and early by their output's delay" (seed: u64) {
  session = Session.new(seed, is_on_grid: false)
  var driver = Driver.new(session), released_until = -1h, last_sent = -1h
  var delays = copy session.delays, last_delays = copy session.delays
  for step in session.steps {
    if step is :set_delay(output, delay) { delays[output] = delay }
    for message in driver.run(step) {
      expect max(released_until, last_sent) <= message.send_at < driver.now + session.lookahead
      last_sent = message.send_at

      // It's only late if its delay has grown since the last window, and by no more than that.
      late = message.send_at + delays[message.output] - message.heard_at
      if late != 0s {
        expect 0s < late <= delays[message.output] - last_delays[message.output]
        expect message.send_at == released_until
      }
    }

    if step is :wait(_) and driver.now + session.lookahead > released_until {
      released_until = driver.now + session.lookahead
      last_delays = delays
    }
  }
}

// Rule 12.
test "notes that are written to touch never overlap, in any fraction of a beat" (seed: u64) {
  var rng = random.new(seed), events = List<Event<Int>>(), units = 0
  per = [256, 1000, 1024, 1 + rng.below(100_000)][rng.below(4)]
  for value in 0..40 {
    count = 1 + rng.below(per)
    events.push(Event { at: beats(units, per), duration: beats(count, per), output: 0, value })
    units += count
  }

  var song = Scheduler<Int>.new(SongMap.new(Tempo(60 + rng.below(300)), beats(4)), [0s], 0s)
  song.launch(Pattern.new(beats(units, per), events.reversed()), :now)
  song.play(0s)

  // This is at least two repeats.
  messages = song.release(81s)
  expect messages.size > 4 * events.size
  for index, message in messages {
    expect message.value == index / 2 % events.size and (message.edge is :start) == (index % 2 == 0)
  }
}

// Has one event, at its beginning. Its value is its length, negated to tell it from a random
// riff's.
fn click(length: Beats) -> Riff {
  Riff { length, events: [Event { at: 0, duration: 0, output: 0, value: -Int(length) }] }
}

// Runs a session with bars of one length, beside a metronome that's placed on the timeline.
fn expect_clicks_on_their_lines(take session: Session, bar: Beats) {
  session.chart.bar_lengths = [(0, bar)]

  var driver = Driver.new(session), starts = List<Message<Int>>()
  metronomes = [click(beats(1)), click(bar)].map(riff => {
    driver.song.place(Pattern.new(riff.length, riff.events), at: 0, length: beats(1_000_000))
  })

  for drawn in session.steps {
    step: Step = match drawn {
      :set_map(chart) => :set_map(Chart { ..chart, bar_lengths: [(0, bar)] })
      else => drawn
    }

    starts += driver.run(step).filter(message => message.edge is :start and message.value < 0)
  }

  lines = Set.of(
    starts.filter(start => metronomes.has(start.part)).map(start => (start.value, start.heard_at))
  )
  for start in starts { expect lines.has((start.value, start.heard_at)) }
}

// Rule 8, for repeating patterns.
test "a click that's launched for the beat or the bar only sounds with the song's own" (seed: u64) {
  bar = beats(each(3, 4))
  session = Session.new(seed, is_on_grid: each(true, false))
  steps = session.steps.map(drawn => match drawn {
    :launch(_, :next_beat) => Step.launch(click(beats(1)), :next_beat)
    :launch(_, :next_bar) => Step.launch(click(bar), :next_bar)
    else => drawn
  })

  expect_clicks_on_their_lines(Session { ..session, steps }, bar)
}

// Rule 8, for patterns that are launched once.
test "a click that's launched once is on its line, however a paused song is moved" (seed: u64) {
  bar = beats(each(3, 4))
  session = Session.new(seed, is_on_grid: each(true, false))

  // A jump while playing, or a loop with no line, may rightly take a click off its line.
  var steps = List<Step>()
  for drawn in session.steps {
    match drawn {
      :launch_once(_, :next_beat) => steps.push(:launch_once(click(beats(1)), :next_beat))
      :launch_once(_, :next_bar) => steps.push(:launch_once(click(bar), :next_bar))
      :jump(to, _) => steps += [:pause(:now), :jump(to, :now)]
      :set_loop(start, end) => steps.push(:set_loop(start - start % bar, end))
      else => steps.push(drawn)
    }
  }

  expect_clicks_on_their_lines(Session { ..session, steps }, bar)
}

// Rule 1, for patterns that may be made to wait.
test "a pattern that's launched once, and isn't stopped, gives each event once" (seed: u64) {
  session = Session.new(seed, is_on_grid: each(true, false))
  var steps = session.steps.filter(step => step is not :stop(_, _))

  // The tempo may be very slow, and each pattern may have to wait for a line.
  for _ in session.steps { steps += [:play, :set_tempo(60, :now), :wait(1s)] }

  var driver = Driver.new(session), released = List<Message<Int>>(), riffs = Map<PartId, Riff>()
  for step in steps {
    released += driver.run(step)
    if step is :launch_once(riff, _) { riffs[driver.parts[driver.parts.size - 1]] = riff }
  }

  for id, riff in riffs {
    starts = released.filter(message => message.part == id and message.edge is :start)
    expect starts.sorted_by(start => start.occurrence).map(start => start.value)
      == riff.events.sorted_by(event => event.at).map(event => event.value)
  }
}

// Rule 8, for its exception in a loop.
test "a command misses its line only at the turn of a loop that has none" {
  half_beat = beats(1, 2)
  start = half_beat * each(0..8)
  end = start + half_beat * each(1, 2, 5)
  (when, spacing) = each((When.next_beat, beats(1)), (When.next_bar, beats(4)))

  var song = plain_scheduler()
  song.set_loop(start, end)
  song.jump(end - beats(1, 4), :now)
  song.play(0s)
  song.jump(half_beat * each(0, 3, 16, 18, 19), each(When.all))
  song.pause(when)
  _ = song.release(1m)

  has_line = start % spacing == 0 or start - start % spacing + spacing < end
  expect not song.is_playing
  expect song.position % spacing == 0 or (song.position == start and not has_line)
}

// Rule 9.
test "no jump or tempo command takes effect after a newer one of its kind" (seed: u64) {
  session = Session.new(seed, is_on_grid: each(true, false))

  // Each jump has a section of the song to itself, and each held tempo is its own, above any map's.
  section = beats(100_000)
  var driver = Driver.new(session), jumps = 0, last_jump = 0
  var tempos: List<Tempo?> = [none]  // The one in effect, and then those that were given after it.
  for index, drawn in session.steps {
    step: Step = match drawn {
      :jump(to, when) => :jump(section * (jumps + 1) + to, when)
      :set_loop(start, end) => :set_loop(section * last_jump + start, section * last_jump + end)
      :set_tempo(_, when) => :set_tempo(Tempo(400 + index), when)
      else => drawn
    }

    if step is :jump(_, _) { jumps += 1 }
    if step is :set_tempo(tempo, _) { tempos.push(tempo) }
    if step is :follow_map(_) { tempos.push(none) }
    _ = driver.run(step)

    jump = Int(driver.song.position) / Int(section)
    expect jump >= last_jump
    last_jump = jump

    held: Tempo? = if driver.song.tempo() >= 400 { driver.song.tempo() } else { none }
    expect tempos.has(held)
    tempos.remove_range(0, tempos.find(held) else panic("it's there"))
  }
}

// Rule 10.
test "an event is released with the time that was foretold, and is heard then" (seed: u64) {
  session = Session.new(seed, is_on_grid: each(true, false))
  var driver = Driver.new(session), rng = random.new(seed)
  for step in session.steps {
    _ = driver.run(step)
    position = beats(rng.below(48), 3)

    // Ticks behind the playhead can share its microsecond, and are too late for the click.
    from = driver.song.playhead_time() + 1us
    foretold = driver.song.when_played(position, from)

    var song = copy driver.song
    id = song.place(Pattern.new(1, click(1).events), at: position)
    until = max(from, driver.now) + 20s
    start = song.release(until)
      .first_where(message => message.part == id and from <= message.heard_at < until)
    expect start?.heard_at == if foretold is some(time) and time < until { time } else { none }
    if start is some(message) {
      line = driver.song.nearest_line(message.heard_at, step: 1) else panic("a tick is played")
      expect line.heard_at == message.heard_at
    }
  }
}

fn answers(song: Scheduler<Int>, time: Duration) -> (Heard, Duration?, Line?) {
  (song.what_is_heard(time), song.when_played(beats(3), time), song.nearest_line(time, beats(1, 2)))
}

// Rule 2, for answers.
test "no release changes an answer, except by the ten-second limit" (seed: u64) {
  session = Session.new(seed, is_on_grid: each(true, false))
  var driver = Driver.new(session), rng = random.new(seed), latest = 0s
  for step in session.steps {
    _ = driver.run(step)
    latest = max(latest, driver.now)

    var song = copy driver.song
    now = latest + rng.below(60_000_000) * 1us
    for _ in 0..rng.below(4) { _ = song.release(now - rng.below(60_000_000) * 1us) }
    _ = song.release(now)

    time = now + (rng.below(20_000_000) - 10_000_000) * 1us
    (before, after) = (answers(driver.song, time), answers(song, time))
    expect (before.0, before.1) == (after.0, after.1)
    expect before.2 == after.2 or (before.2 is some(line) and line.heard_at < now - 10s)
  }
}

// Rule 4.
test "what's heard before the playhead's time never changes" (seed: u64) {
  session = Session.new(seed, is_on_grid: each(true, false))
  var driver = Driver.new(session), told = Map<Duration, Heard>(), latest = 0s
  for step in [Step.wait(0s)] + session.steps {
    _ = driver.run(step)
    latest = max(latest, driver.now)
    told.retain((time, _) => time >= latest - 10s)
    for time, heard in told { expect driver.song.what_is_heard(time) == heard }

    time = driver.song.playhead_time() - 1us
    told[time] = driver.song.what_is_heard(time)
  }
}

// What's heard before a time, whenever it was sent.
fn as_heard(messages: [Message<Int>], until: Duration) -> List<Message<Int>> {
  messages
    .filter(message => message.heard_at < until)
    .map(message => Message { ..message, send_at: 0s })
    .sorted_by(message => message.occurrence)
}

// Rule 11, for a delay that changes.
test "new delays change nothing that's heard, and no other output's messages" (seed: u64) {
  session = Session.new(seed, is_on_grid: each(true, false))
  var steady = Driver.new(session), rng = random.new(seed)
  for step in session.steps[..rng.below(session.steps.size)] { _ = steady.run(step) }

  output = rng.below(3)
  var nudged = copy steady, expected = List<Message<Int>>(), released = List<Message<Int>>()
  for wait in List.filled_by(20, _ => (rng.below(8) - 1) * 125ms) + [10s] {
    nudged.song.set_delay(output, rng.below(3_000_000) * 1us)
    (plain, changed) = (steady.run(:wait(wait)), nudged.run(:wait(wait)))
    expect changed.filter(message => message.output != output)
      == plain.filter(message => message.output != output)
    expected += plain
    released += changed

    time = steady.now + (rng.below(10_000_000) - 3_000_000) * 1us
    expect answers(nudged.song, time) == answers(steady.song, time)
  }

  expect as_heard(released, until: steady.now) == as_heard(expected, until: steady.now)
}

// Rule 11, for one that doesn't.
test "a delay that's refused, the same or changed straight back changes nothing" (seed: u64) {
  session = Session.new(seed, is_on_grid: each(true, false))
  var steady = Driver.new(session), nudged = Driver.new(session), rng = random.new(seed)
  for step in session.steps {
    output = rng.below(3)
    delay = nudged.song.delays()[output]
    if rng.below(2) == 0 { nudged.song.set_delay(output, rng.below(24) * 125ms) }
    nudged.song.set_delay(output, delay)
    expect nudged.song.set_delay(3, 1h) fails NoSuchOutput { output: 3 }

    expect nudged.run(step) == steady.run(step)
    expect nudged.song.delays() == steady.song.delays()
    expect nudged.song.playhead_time() == steady.song.playhead_time()
  }
}

// This is for README.md's limit on a new delay, which isn't a numbered rule.
test "no delay that's asked for holds a pause up by more than five seconds" (seed: u64) {
  session = Session.new(seed, is_on_grid: each(true, false))
  lead = session.lookahead + (session.delays.max() else 0s) + 5s
  var driver = Driver.new(session), rng = random.new(seed), latest = 0s
  for step in session.steps {
    // Small steps mustn't add up to a large one either.
    output = rng.below(3)
    delay = [driver.song.delays()[output] + 1s, rng.below(300) * 1s, 0s][rng.below(3)]
    driver.song.set_delay(output, delay) catch _ {}
    _ = driver.run(step)
    latest = max(latest, driver.now)

    // The playhead stops on a tick, which at the slowest tempo lasts 105us.
    var song = copy driver.song
    song.pause(:now)
    _ = song.release(latest + lead + 106us)
    expect song.is_idle() and not song.what_is_heard(latest + lead + 105us).is_playing
  }
}
