// Holds events in musical time, and releases them just ahead of need, stamped with clock times.

pub module

import ./src/errors
import ./src/grid
import ./src/outbox
import ./src/pattern as patterns
import ./src/scheduler
import ./src/song_map
import ./src/span
import ./src/units

pub type Beats = units.Beats
pub type Position = units.Position
pub type Length = units.Length
pub type BeatsPerMinute = units.BeatsPerMinute
pub type Tempo = units.Tempo
pub type ClockTime = units.ClockTime
pub type Delay = units.Delay

pub type SongMap = song_map.SongMap
pub type Bar = song_map.Bar

pub type Event<Value> = patterns.Event<Value>
pub type Pattern<Value> = patterns.Pattern<Value>
pub type StartsTooLate = patterns.StartsTooLate

pub type Scheduler<Value> = scheduler.Scheduler<Value>
pub type UnknownOutput = errors.UnknownOutput
pub type NoSuchOutput = errors.NoSuchOutput
pub type DelayTooLong = errors.DelayTooLong
pub type When = grid.When
pub type Loop = grid.Loop
pub type EmptyLoop = errors.EmptyLoop
pub type PartId = outbox.PartId
pub type Message<Value> = outbox.Message<Value>
pub type Edge = outbox.Edge

pub type Heard = span.Heard
pub type Line = span.Line
pub type TooLongAgo = errors.TooLongAgo

// Returns count / per beats, so beats(4) is four beats and beats(1, 3) is a third of one. It's
// exact if per is at most 16 or divides 1920, and otherwise goes to the tick before it, so that
// notes that touch can't overlap. A tick is 1/5,765,760 of a beat.
pub fn beats(count: Int, per: Int = 1) -> Beats {
  require per > 0
  claim 0 <= count * 5_765_760 - Int(result) * per < per

  ticks = count.mul_div(units.ticks_per_beat, per, :floor) else panic("too many beats to count")
  Beats(ticks)
}

// A note ends where the one that's written to touch it starts, or one tick sooner, and never later.
pub proof fn touching_notes_never_overlap(at: Int, duration: Int, next: Int, per: Int) {
  require per > 0 and at >= 0 and duration >= 0 and next == at + duration
  require next * units.ticks_per_beat <= per * Int(units.end_of_timeline)
  claim 0 <= Int(beats(next, per)) - Int(beats(at, per)) - Int(beats(duration, per)) <= 1
}
