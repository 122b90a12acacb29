// A run of ticks at one tempo, and when each of them is heard.

import ./units { Beats, FineTime, Position, Tempo, first_stamped, nearest_microsecond, stamp }

pub type Stretch {
  pub readonly starts: FineTime,
  tick_length: FineTime,
  pub readonly length: Position,
}
  claim @tick_length > 0

// Returns the ticks that are heard before the frontier, or just the first of them up to a limit.
pub fn Stretch.new(starts: FineTime, tempo: Tempo, limit: Position, frontier: Duration) -> Stretch {
  require starts < first_stamped(frontier)

  tick_length = units.tick_length(tempo)
  ticks = (first_stamped(frontier) - 1 - starts) / tick_length + 1
  Stretch { starts, tick_length, length: Beats(Int(min(ticks, i128(Int(limit))))) }
}

pub fn Stretch.heard_at(self, offset: Beats) -> Duration {
  claim if offset >= 0 { result.micros() >= nearest_microsecond(@starts) }

  stamp(@time_at(offset))
}

pub fn Stretch.ends(self) -> FineTime {
  claim result >= @starts

  @time_at(@length)
}

fn Stretch.time_at(self, offset: Beats) -> FineTime { @starts + @tick_length * Int(offset) }
