// Pairs each start with an ending, and holds both until their output needs them.

import ./pattern { Event }
import ./stretch { Stretch }
import ./units { Beats, Delay, longest_time, nearest_microsecond }

// Names one placing or launching of a pattern.
pub type PartId = distinct Int

pub type Edge = start | end

// An event's start and its ending share a serial number, the occurrence, which no other message
// has. A message that's sent to its output at send_at is heard at heard_at, except where a delay
// that has just been lengthened leaves too little time for that.
pub data Message<Value> {
  edge: Edge,
  occurrence: Int,
  part: PartId,
  output: Size,
  value: Value,
  send_at: Duration,
  heard_at: Duration,
}

// An event that has started and not yet ended. Its ending is kept in beats for as long as possible,
// so that it follows a change of tempo.
data Note<Value> {
  occurrence: Int,
  part: PartId,
  output: Size,
  value: Value,
  start_heard_at: ProofOnly<Duration>,
  remaining: Beats,
}

fn Note.new<Value: Owned + Copy>(start: Message<Value>, remaining: Beats) -> Note<Value> {
  Message { occurrence, part, output, value, heard_at, .. } = start
  Note { occurrence, part, output, value, start_heard_at: proof_only(heard_at), remaining }
}

pub type Outbox<Value: Owned + Copy> {
  pub readonly delays: List<Delay>,
  pub readonly longest_delay: Delay,
  next_occurrence: Int = 0,
  sounding: List<Note<Value>> = [],
  waiting: List<Message<Value>> = [],

  // The latest horizon that release was given.
  pub readonly released_until: Duration = longest_time * -2,

  // Every start that has been made, by its occurrence.
  pub readonly starts: ProofOnly<List<Message<Value>>> = proof_only([]),

  // All that release has returned.
  pub readonly released: ProofOnly<List<Message<Value>>> = proof_only([]),

  // The delays as they were when released_until last moved.
  pub readonly released_delays: ProofOnly<List<Delay>>,
}
  // Each occurrence has exactly one start. It has exactly one ending too, unless it's sounding.
  claim @next_occurrence == @starts.size
  claim every occurrence: Int {
    tally(@released, :start, occurrence) + tally(@waiting, :start, occurrence)
      == if 0 <= occurrence < @next_occurrence { 1 } else { 0 }
  }
  claim every occurrence: Int {
    tally(@released, :end, occurrence)
        + tally(@waiting, :end, occurrence)
        + notes_of(@sounding, occurrence)
      == if 0 <= occurrence < @next_occurrence { 1 } else { 0 }
  }

  // Each message agrees with its occurrence's start.
  claim every occurrence, start in @starts { start.occurrence == occurrence }
  claim every message in @released { agrees(message, @starts) }
  claim every message in @waiting { agrees(message, @starts) }
  claim every note in @sounding {
    @starts.get(note.occurrence) is some(start)
      and start.edge is :start
      and identical(note, Note.new(start, note.remaining))
  }

  // No ending is sent before its start, though they may be sent with different delays.
  claim every message in @released { @starts[message.occurrence].send_at <= message.send_at }
  claim every start in @starts {
    start.send_at < @released_until or is_compensated(start, @delays, @released_until)
  }

  // What has been released is in the order to send it.
  claim is_in_order(@released)
  claim every message in @released { message.send_at < @released_until }

  // Nothing waits for a time that has been released, and each message allows for its own delay.
  claim every message in @waiting { message.send_at >= @released_until }
  claim every message in @waiting { is_compensated(message, @delays, @released_until) }
  claim @released_delays.size == @delays.size
  claim every message in @waiting { has_room(message, @released_delays, @released_until) }
  claim every note in @sounding { note.remaining >= 0 }
  claim every delay in @delays { delay <= @longest_delay }
  claim @longest_delay == 0s or @delays.has(@longest_delay)

// Whether it's sent its output's delay before it's heard, or at the earliest time if there's no
// room for that.
pub spec fn is_compensated<Value>(
  message: Message<Value>,
  delays: [Delay],
  earliest: Duration,
) -> Bool {
  message.output < delays.size
    and if has_room(message, delays, earliest) {
      message.send_at.micros() + delays[message.output].micros() == message.heard_at.micros()
    } else {
      message.send_at == earliest
    }
}

// Whether its output's delay fits between a time and when it's heard.
pub spec fn has_room<Value>(message: Message<Value>, delays: [Delay], earliest: Duration) -> Bool {
  message.output < delays.size
    and earliest.micros() + delays[message.output].micros() <= message.heard_at.micros()
}

// Whether two lists differ only in when one output's messages are sent.
spec fn is_retimed<Value>(
  messages: [Message<Value>],
  before: [Message<Value>],
  output: Int,
) -> Bool {
  messages.size == before.size and every index, message in messages {
    identical(message, Message { ..before[index], send_at: message.send_at })
      and (message.output == output or message.send_at == before[index].send_at)
  }
}

// Whether one output has a new delay, and nothing else has changed but when its messages are sent.
pub spec fn Outbox.has_new_delay(self, was: Outbox<Value>, output: Int, delay: Delay) -> Bool {
  identical(@sounding, was.sounding)
    and is_retimed(@waiting, was.waiting, output)
    and is_retimed(@starts, was.starts, output)
    and @delays.size == was.delays.size
    and every index, each in @delays {
      each == if index == output { delay } else { was.delays[index] }
    }
}

pub spec fn is_start_of<Value>(
  message: Message<Value>,
  part: PartId,
  event: Event<Value>,
  heard_at: Int,
) -> Bool {
  message.edge is :start
    and message.part == part
    and message.output == event.output
    and identical(message.value, event.value)
    and message.heard_at.micros() == heard_at
}

// The order is by send_at, then by occurrence, and then a start before its ending.
pub spec fn is_in_order<Value>(messages: [Message<Value>]) -> Bool {
  every later in 0..messages.size {
    every earlier in 0..later { not goes_before(messages[later], messages[earlier]) }
  }
}

spec fn goes_before<Value>(a: Message<Value>, b: Message<Value>) -> Bool {
  if a.send_at != b.send_at { return a.send_at < b.send_at }
  if a.occurrence != b.occurrence { return a.occurrence < b.occurrence }
  a.edge is :start and b.edge is :end
}

// Whether each ending comes after a start that it matches.
pub spec fn is_paired<Value>(messages: [Message<Value>]) -> Bool {
  every later, message in messages {
    message.edge is :start or any earlier in 0..later {
      messages[earlier].edge is :start and follows(message, messages[earlier])
    }
  }
}

// Whether two messages are about the same note, and the second isn't heard before the first.
spec fn follows<Value>(message: Message<Value>, start: Message<Value>) -> Bool {
  message.occurrence == start.occurrence
    and message.part == start.part
    and message.output == start.output
    and identical(message.value, start.value)
    and message.heard_at >= start.heard_at
}

spec fn agrees<Value>(message: Message<Value>, starts: [Message<Value>]) -> Bool {
  0 <= message.occurrence < starts.size
    and follows(message, starts[message.occurrence])
    and (message.edge is :end or identical(message, starts[message.occurrence]))
}

// Whether nothing that it holds is to be heard after this microsecond.
pub spec fn Outbox.is_behind(self, heard_at: Int) -> Bool {
  @waiting.all(message => message.heard_at.micros() <= heard_at)
    and @sounding.all(note => note.start_heard_at.micros() <= heard_at)
}

// Whether it holds only what's heard by the end of a stretch, and no note runs out before it
// starts.
pub spec fn Outbox.fits(self, stretch: Stretch) -> Bool {
  @is_behind(stretch.microsecond_at(Int(stretch.length))) and every note in @sounding {
    note.start_heard_at.micros() <= stretch.microsecond_at(Int(note.remaining))
  }
}

// Whether nothing that's heard at this microsecond was due in any window that has been released.
pub spec fn Outbox.is_open(self, heard_at: Int) -> Bool {
  every delay in @released_delays { heard_at - delay.micros() >= @released_until.micros() }
}

pub spec fn tally<Value>(messages: [Message<Value>], edge: Edge, occurrence: Int) -> Int {
  messages.count(message => message.edge == edge and message.occurrence == occurrence)
}

spec fn notes_of<Value>(notes: [Note<Value>], occurrence: Int) -> Int {
  notes.count(note => note.occurrence == occurrence)
}

pub fn Outbox.new(take delays: List<Delay>) -> Outbox<Value> {
  Outbox { longest_delay: longest_of(delays), released_delays: proof_only(delays), delays }
}

fn longest_of(delays: [Delay]) -> Delay { delays.max() else 0s }

// Changes an output's delay, and with it the time to send each of its messages that's waiting.
internal fn Outbox.set_delay(edit self, output: Size, delay: Delay) {
  proved require output < @delays.size
  claim @has_new_delay(old self, output, delay)
  claim if old @delays[output] == delay { identical(self, old self) }

  @delays[output] = delay
  @longest_delay = longest_of(@delays)
  for edit message in @waiting {
    if message.output == output {
      message.send_at = send_time(message.heard_at, delay, @released_until)
    }
  }

  @starts = proof_only(
    @starts.map(start => {
      if start.output != output or start.send_at < @released_until { return start }
      Message { ..start, send_at: send_time(start.heard_at, delay, @released_until) }
    })
  )
}

// Starts an event at an offset into a stretch. Call pass once all of that stretch's have started.
internal fn Outbox.start(
  edit self,
  part: PartId,
  event: Event<Value>,
  stretch: Stretch,
  offset: Beats,
) {
  proved require 0 <= offset < stretch.length
  proved require @is_open(nearest_microsecond(stretch.starts)) and @fits(stretch)
  claim @fits(stretch)
  claim @starts.size == old @starts.size + 1 and (old @starts).is_prefix_of(@starts)
  claim is_start_of(@starts[old @starts.size], part, event, stretch.microsecond_at(Int(offset)))
  claim identical(
    @sounding,
    old @sounding + [Note.new(@starts[old @starts.size], offset + event.duration)],
  )

  heard_at = stretch.heard_at(offset)
  start = Message {
    edge: :start,
    occurrence: @next_occurrence,
    part,
    output: event.output,
    value: event.value,
    send_at: send_time(heard_at, @delays[event.output], @released_until),
    heard_at,
  }

  @next_occurrence += 1
  @starts = proof_only(@starts + [start])
  @sounding.push(Note.new(start, offset + event.duration))
  @waiting.push(start)
}

// Ends the notes that run out during a stretch, and counts the others down.
internal fn Outbox.pass(edit self, stretch: Stretch) {
  proved require @is_open(nearest_microsecond(stretch.starts)) and @fits(stretch)
  claim @is_behind(stretch.microsecond_at(Int(stretch.length)))
  claim identical(
    @sounding,
    (old @sounding)
      .filter(note => note.remaining >= stretch.length)
      .map(note => Note { ..note, remaining: note.remaining - stretch.length }),
  )
  claim every note in old @sounding {
    note.remaining >= stretch.length or any message in @waiting {
      message.edge is :end
        and message.occurrence == note.occurrence
        and message.heard_at.micros() == stretch.microsecond_at(Int(note.remaining))
    }
  }

  spec notes = @sounding
  for index, note in take @sounding.take() {
    invariant every occurrence: Int {
      tally(@waiting, :end, occurrence) + notes_of(@sounding, occurrence)
        == tally(old @waiting, :end, occurrence) + notes_of(notes[..index], occurrence)
    }

    if note.remaining < stretch.length {
      @waiting.push(ending(note, stretch.heard_at(note.remaining), @delays, @released_until))
    } else {
      @sounding.push(Note { ..note, remaining: note.remaining - stretch.length })
    }
  }
}

// Ends some parts' notes early.
internal fn Outbox.cut(edit self, parts: Set<PartId>, heard_at: Duration) {
  proved require @is_open(heard_at.micros()) and @is_behind(heard_at.micros())
  claim @is_behind(heard_at.micros())
  claim identical(@sounding, (old @sounding).filter(note => not parts.has(note.part)))
  claim every part: PartId {
    if parts.has(part) { not @is_sounding(part) } else { @keeps_notes(old self, part) }
  }

  for index, note in @sounding {
    invariant every occurrence: Int {
      tally(@waiting, :end, occurrence)
        == tally(old @waiting, :end, occurrence)
          + notes_of(@sounding[..index].filter(done => parts.has(done.part)), occurrence)
    }

    if parts.has(note.part) {
      @waiting.push(ending(note, heard_at, @delays, @released_until))
    }
  }

  @sounding.retain(note => not parts.has(note.part))
}

// Removes and returns the messages that are to be sent before the horizon.
pub fn Outbox.release(edit self, horizon: Duration) -> List<Message<Value>> {
  claim identical(@released, old @released + result)
  claim @released_until == max(old @released_until, horizon)
  claim @released_delays
    == if horizon > old @released_until { @delays } else { old @released_delays }
  claim is_paired(@released)
  claim every start in @starts {
    @released.any(message => identical(message, start)) == (start.send_at < @released_until)
  }

  claim every last: Int { not (old self).is_behind(last) or @is_behind(last) }
  claim every message in result {
    old @released_until <= message.send_at < horizon
      and is_compensated(message, @delays, old @released_until)
      and has_room(message, old @released_delays, old @released_until)
  }

  var due = @waiting.filter(message => message.send_at < horizon)
  @waiting.retain(message => message.send_at >= horizon)

  // Older occurrences go first, so a note ends before the next one starts at that same instant.
  due.sort_by(message => (message.send_at, message.occurrence, message.edge is :end))
  @released = proof_only(@released + due)
  @released_delays = proof_only(if horizon > @released_until { @delays } else { @released_delays })
  @released_until = max(@released_until, horizon)
  proof endings_follow_starts(self)
  proof starts_are_released(self)
  due
}

pub spec fn Outbox.is_sounding(self, part: PartId) -> Bool {
  @sounding.any(note => note.part == part)
}

// Whether a part has the same notes sounding, each with as long to go.
pub spec fn Outbox.keeps_notes(self, was: Outbox<Value>, part: PartId) -> Bool {
  every note: Note<Value> {
    note.part != part or @sounding.count_of(note) == was.sounding.count_of(note)
  }
}

pub fn Outbox.sounding_parts(self) -> Set<PartId> { Set.of(@sounding.map(note => note.part)) }

pub fn Outbox.is_silent(self) -> Bool { @sounding.is_empty() }

pub fn Outbox.is_empty(self) -> Bool { @is_silent() and @waiting.is_empty() }

fn ending<Value: Owned>(
  take note: Note<Value>,
  heard_at: Duration,
  delays: [Delay],
  released_until: Duration,
) -> Message<Value> {
  Note { occurrence, part, output, value, .. } = take note
  send_at = send_time(heard_at, delays[output], released_until)
  Message { edge: :end, occurrence, part, output, value, send_at, heard_at }
}

// A delay that has just been lengthened can reach back into time that has been released. Nothing
// may turn up there, so such a message is sent as soon after it as can be.
fn send_time(heard_at: Duration, delay: Delay, released_until: Duration) -> Duration {
  max(heard_at - delay, released_until)
}

// A start is sent no later than its ending, so it can't still be waiting, or be behind it in order.
proof fn endings_follow_starts<Value: Owned + Copy>(outbox: Outbox<Value>) {
  claim is_paired(outbox.released)

  released = outbox.released
  prove every later, message in released {
    message.edge is :start or any earlier in 0..later {
      released[earlier].edge is :start and follows(message, released[earlier])
    }
  } by {
    prove tally(outbox.waiting, :start, message.occurrence) == 0
  }
}

proof fn starts_are_released<Value: Owned + Copy>(outbox: Outbox<Value>) {
  claim every start in outbox.starts {
    outbox.released.any(message => identical(message, start))
      == (start.send_at < outbox.released_until)
  }
}
