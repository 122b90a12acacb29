// Pairs each start with an ending, and holds both until their output needs them.

import ./pattern { Event }
import ./stretch { Stretch }
import ./units { Beats, Delay, longest_time, nearest_microsecond }

// Names one placing or launching of a pattern.
pub type PartId = distinct Int

pub type Edge = start | end

// An event's start and its ending have the same occurrence, which no other message has. A message
// that's sent to its output at send_at is heard at heard_at.
pub data Message<Value> {
  edge: Edge,
  occurrence: Int,
  part: PartId,
  output: Size,
  value: Value,
  send_at: Duration,
  heard_at: Duration,
}

// An ending is kept in beats for as long as possible, so that it follows a change of tempo.
data Note<Value> { start: Message<Value>, remaining: Beats }

pub type Outbox<Value: Owned + Copy> {
  pub readonly delays: List<Delay>,
  pub readonly longest_delay: Delay,
  next_occurrence: Int = 0,
  sounding: List<Note<Value>> = [],
  waiting: List<Message<Value>> = [],

  // All that release has returned, and the latest horizon that it was given.
  pub readonly released: ProofOnly<List<Message<Value>>> = proof_only([]),
  pub readonly released_until: ProofOnly<Duration> = proof_only(longest_time * -2),
}
  // Each occurrence has exactly one start. It has exactly one ending too, unless it's sounding.
  claim @next_occurrence >= 0
  claim every occurrence: Int {
    tally(@released, :start, occurrence) + tally(@waiting, :start, occurrence)
      == if 0 <= occurrence < @next_occurrence { 1 } else { 0 }
  }
  claim every occurrence: Int {
    tally(@released, :end, occurrence)
        + tally(@waiting, :end, occurrence)
        + notes_of(@sounding, occurrence)
      == if 0 <= occurrence < @next_occurrence { 1 } else { 0 }
  }

  // Nothing waits for a time that has been released, and each message allows for its own delay.
  claim every message in @waiting { message.send_at >= @released_until }
  claim every message in @waiting { is_compensated(message, @delays) }
  claim every note in @sounding { note.remaining >= 0 }
  claim every delay in @delays { delay <= @longest_delay }

pub spec fn is_compensated<Value>(message: Message<Value>, delays: [Delay]) -> Bool {
  message.output < delays.size
    and message.send_at.micros() + delays[message.output].micros() == message.heard_at.micros()
}

// Whether every output can still be sent something that's to be heard at this microsecond.
pub spec fn Outbox.is_open(self, heard_at: Int) -> Bool {
  heard_at - @longest_delay.micros() >= @released_until.micros()
}

pub spec fn tally<Value>(messages: [Message<Value>], edge: Edge, occurrence: Int) -> Int {
  messages.count(message => message.edge == edge and message.occurrence == occurrence)
}

spec fn notes_of<Value>(notes: [Note<Value>], occurrence: Int) -> Int {
  notes.count(note => note.start.occurrence == occurrence)
}

pub fn Outbox.new(take delays: List<Delay>) -> Outbox<Value> {
  Outbox { longest_delay: delays.max() else 0s, delays }
}

// Starts an event at an offset into a stretch. Call pass once all of that stretch's have started.
pub fn Outbox.start(edit self, part: PartId, event: Event<Value>, stretch: Stretch, offset: Beats) {
  proved require offset >= 0 and @is_open(nearest_microsecond(stretch.starts))

  heard_at = stretch.heard_at(offset)
  start = Message {
    edge: :start,
    occurrence: @next_occurrence,
    part,
    output: event.output,
    value: event.value,
    send_at: heard_at - @delays[event.output],
    heard_at,
  }

  @next_occurrence += 1
  @waiting.push(start)
  @sounding.push(Note { start, remaining: offset + event.duration })
}

// Ends the notes that run out during a stretch, and counts the others down.
pub fn Outbox.pass(edit self, stretch: Stretch) {
  proved require @is_open(nearest_microsecond(stretch.starts))

  spec notes = @sounding
  for index, note in take @sounding.take() {
    invariant every occurrence: Int {
      tally(@waiting, :end, occurrence) + notes_of(@sounding, occurrence)
        == tally(old @waiting, :end, occurrence) + notes_of(notes[..index], occurrence)
    }

    if note.remaining < stretch.length {
      @waiting.push(ending(note.start, stretch.heard_at(note.remaining), @delays))
    } else {
      @sounding.push(Note { ..note, remaining: note.remaining - stretch.length })
    }
  }
}

// Ends some parts' notes early.
pub fn Outbox.cut(edit self, parts: Set<PartId>, heard_at: Duration) {
  proved require @is_open(heard_at.micros())
  claim identical(@sounding, (old @sounding).filter(note => not parts.has(note.start.part)))

  for index, note in @sounding {
    invariant every occurrence: Int {
      tally(@waiting, :end, occurrence)
        == tally(old @waiting, :end, occurrence)
          + notes_of(@sounding[..index].filter(done => parts.has(done.start.part)), occurrence)
    }

    if parts.has(note.start.part) { @waiting.push(ending(note.start, heard_at, @delays)) }
  }

  @sounding.retain(note => not parts.has(note.start.part))
}

// Removes and returns the messages that are to be sent before the horizon.
pub fn Outbox.release(edit self, horizon: Duration) -> List<Message<Value>> {
  claim identical(@released, old @released + result)
  claim @released_until == max(old @released_until, horizon)
  claim every message in result {
    old @released_until <= message.send_at < horizon and is_compensated(message, @delays)
  }

  var due = @waiting.filter(message => message.send_at < horizon)
  @waiting.retain(message => message.send_at >= horizon)

  // Older occurrences go first, so a note ends before the next one starts at that same instant.
  due.sort_by(message => (message.send_at, message.occurrence, message.edge is :end))
  @released = proof_only(@released + due)
  @released_until = proof_only(max(@released_until, horizon))
  due
}

pub fn Outbox.sounding_parts(self) -> Set<PartId> { Set.of(@sounding.map(note => note.start.part)) }

pub fn Outbox.is_silent(self) -> Bool { @sounding.is_empty() }

pub fn Outbox.is_empty(self) -> Bool { @is_silent() and @waiting.is_empty() }

fn ending<Value: Owned>(
  take start: Message<Value>,
  heard_at: Duration,
  delays: [Delay],
) -> Message<Value> {
  Message { ..start, edge: :end, send_at: heard_at - delays[start.output], heard_at }
}
