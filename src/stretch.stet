// Some ticks in a row at one tempo, and when each of them is heard.

import ./units {
  Beats, FineTime, Position, Tempo, first_stamped, nearest_microsecond, stamp, tick_time,
}

pub type Stretch {
  pub readonly starts: FineTime,
  pub readonly tick_length: FineTime,
  pub readonly length: Position,
}
  claim @tick_length > 0

// Returns the ticks that are heard before the frontier, or just the first of them up to a limit.
pub fn Stretch.new(starts: FineTime, tempo: Tempo, limit: Position, frontier: Duration) -> Stretch {
  require starts < first_stamped(frontier)
  claim result.starts == starts and result.tick_length == tick_time(tempo)
  claim min(1, limit) <= result.length <= limit
  claim result.microsecond_at(Int(result.length) - 1) < frontier.micros()
  claim result.length == limit or result.microsecond_at(Int(result.length)) >= frontier.micros()

  tick_length = units.tick_length(tempo)
  ticks = (first_stamped(frontier) - 1 - starts) / tick_length + 1
  Stretch { starts, tick_length, length: Beats(Int(min(ticks, i128(Int(limit))))) }
}

pub spec fn Stretch.microsecond_at(self, offset: Int) -> Int {
  claim if offset >= 0 { result >= nearest_microsecond(@starts) }

  nearest_microsecond(@starts + @tick_length * offset)
}

pub proof fn time_runs_forward(stretch: Stretch, earlier: Int, later: Int) {
  about stretch.microsecond_at(earlier), stretch.microsecond_at(later)
  claim if earlier <= later {
    stretch.microsecond_at(earlier) <= stretch.microsecond_at(later)
  }
}

pub fn Stretch.heard_at(self, offset: Beats) -> Duration {
  claim result.micros() == @microsecond_at(Int(offset))

  stamp(@time_at(offset))
}

pub fn Stretch.ends(self) -> FineTime {
  claim result == @starts + @tick_length * Int(@length)
  claim result >= @starts and nearest_microsecond(result) == @microsecond_at(Int(@length))

  @time_at(@length)
}

fn Stretch.time_at(self, offset: Beats) -> FineTime { @starts + @tick_length * Int(offset) }
