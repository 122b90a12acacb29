// The units of musical time and of clock time, and the rate between them.

// 2^7 * 3^2 * 5 * 7 * 11 * 13, so a beat divides exactly by every number up to 16, and by MIDI's
// usual 96, 384, 480, 960 and 1920.
pub const ticks_per_beat = 5_765_760

// An amount of musical time, counted in ticks. A bare 4 is four ticks, and beats(4) is four beats.
pub type Beats = distinct Int

pub const one_beat = Beats(ticks_per_beat)

// This is 1,500 years at 120 beats a minute, and leaves room to add positions in 64 bits.
pub const end_of_timeline = one_beat * 100_000_000_000

// A distance from the start of a song, a pattern or an event.
pub type Position = Beats where 0 <= it <= end_of_timeline

pub type Length = Beats where 0 < it <= end_of_timeline

// Prints as a whole number of beats and a fraction, as in "3", "1/3" or "2 1/2".
pub Beats is Shown {
  fn text(self) -> Text {
    whole = Int(self) / ticks_per_beat
    rest = Int(self) % ticks_per_beat
    if rest == 0 { return "{whole}" }

    common = rest.abs().gcd(ticks_per_beat)
    parts = ticks_per_beat / common
    if whole == 0 { "{rest / common}/{parts}" } else { "{whole} {rest.abs() / common}/{parts}" }
  }
}

pub type BeatsPerMinute = Decimal(6)

// The range keeps a tick's length precise, and the time of the whole timeline inside a FineTime.
pub type Tempo = BeatsPerMinute where 0.1 <= it <= 1_000_000

// A Duration stops growing at 36,000 years, so a time, a lookahead and a delay must add up to less.
pub const longest_time = 24h * 365 * 5000

// A reading of the caller's clock, which may count from any moment.
pub type ClockTime = Duration where -longest_time <= it <= longest_time

pub type Delay = Duration where 0s <= it <= longest_time

const fine_per_microsecond = 1_000_000_000_000_000_000

// Clock time in units of 10^-24 seconds. A tick seldom lasts a whole number of microseconds, so
// times are added up in these, and only rounded when they're stamped on a message.
pub type FineTime = i128

pub fn to_fine(time: Duration) -> FineTime {
  claim result == time.micros() * 10.power(24 - 6)

  i128(time.micros()) * fine_per_microsecond
}

// Rounds to the nearest microsecond.
pub fn stamp(time: FineTime) -> Duration {
  claim result.micros() == nearest_microsecond(time)

  micros = Int((time + fine_per_microsecond / 2).floor_div(fine_per_microsecond))
  Duration.checked_from_micros(micros) else panic("the playhead stays near a clock time")
}

pub spec fn nearest_microsecond(time: Int) -> Int {
  claim (2 * (time - result * 10.power(24 - 6))).abs() <= 10.power(24 - 6)

  (time + fine_per_microsecond / 2).floor_div(fine_per_microsecond)
}

// Returns the first time whose stamp is at least the given one.
pub fn first_stamped(time: Duration) -> FineTime { to_fine(time) - fine_per_microsecond / 2 }

pub fn tick_length(tempo: Tempo) -> FineTime {
  claim result == tick_time(tempo)

  to_fine(1m) * 1_000_000 / (i128(tempo.units) * ticks_per_beat)
}

// How long a tick lasts. It's short of the true time by less than one unit of FineTime, which adds
// up to less than a microsecond over the whole timeline. A tempo's units are millionths.
pub spec fn tick_time(tempo: Tempo) -> Int {
  claim result > 0
  claim 0 <= 60 * 10.power(24 + 6) - result * tempo.units * 5_765_760 < tempo.units * 5_765_760

  60 * 10.power(24 + 6) / (tempo.units * ticks_per_beat)
}
