// Random sessions of calls, and a driver that makes them. Most things fall on half beats, and songs
// are short, so that events, bar lines and loops often coincide.

import downbeat {
  Beats, BeatsPerMinute, Event, Message, PartId, Pattern, Scheduler, SongMap, When, beats,
}
import random { Rng }

const half_beat = beats(1, 2)

pub data Riff { length: Beats, events: List<Event<Int>> }

// Each list has (position, setting) pairs in any order, except that the first is at 0.
pub data Chart { tempos: List<(Beats, BeatsPerMinute)>, bar_lengths: List<(Beats, Beats)> }

pub type Step =
  | wait(Duration)
  | play
  | pause(When)
  | place(Riff, Beats, Beats?)
  | launch(Riff, When)
  | launch_once(Riff, When)
  | stop(Int, When)
  | jump(Beats, When)
  | set_loop(Beats, Beats)
  | clear_loop
  | set_tempo(BeatsPerMinute, When)
  | follow_map(When)
  | set_map(Chart)
  | set_delay(Int, Duration)

pub data Session { chart: Chart, delays: List<Duration>, lookahead: Duration, steps: List<Step> }

// A session that's on the grid only changes on half beats, which last whole milliseconds. Any other
// also has triplets, odd ticks, tempos with six decimal places, `:now` and new maps.
pub fn Session.new(seed: u64, is_on_grid: Bool) -> Session {
  var dice = Dice { rng: random.new(seed), is_on_grid }
  Session {
    chart: dice.chart(),
    delays: List.filled_by(3, _ => dice.time(6)),
    lookahead: dice.time(4),
    steps: List.filled_by(87, _ => dice.step()),
  }
}

type Dice { rng: Rng, is_on_grid: Bool }

fn Dice.step(edit self) -> Step {
  match @rng.below(26) {
    0 | 1 => :play
    2 => :pause(@when())
    3 => :place(@riff(), @distance(24), if @rng.below(4) == 0 { none } else { @length(40) })
    4 => :launch(@riff(), @when())
    5 => :launch_once(@riff(), @when())
    6 => :stop(@rng.below(4), @when())
    7 | 8 => :jump(@distance(24), @when())
    9 => {
      start = @distance(20)
      :set_loop(start, start + @length(12))
    }
    10 => :clear_loop
    11 => :set_tempo(@tempo(), @when())
    12 => :follow_map(@when())
    13 if not @is_on_grid => :set_map(@chart())
    14 => :wait(-@time(4))
    15 | 16 => :set_delay(@rng.below(3), if @rng.below(4) == 0 { @time(24) } else { @time(6) })
    else => :wait(@time(24))
  }
}

fn Dice.when(edit self) -> When {
  if not @is_on_grid and @rng.below(3) == 0 { return :now }
  if @rng.below(2) == 0 { :next_beat } else { :next_bar }
}

fn Dice.time(edit self, eighths: Int) -> Duration {
  is_round = @is_on_grid or @rng.below(2) == 0
  if is_round { @rng.below(eighths) * 125ms } else { @rng.below(eighths * 125_000) * 1us }
}

fn Dice.distance(edit self, half_beats: Int) -> Beats {
  round = half_beat * @rng.below(half_beats)
  if @is_on_grid { return round }

  match @rng.below(12) {
    0 => round + 1
    1 => round + half_beat - 1
    2 => round + beats(1, 3)
    3 => round + Beats(@rng.below(Int(half_beat)))
    else => round
  }
}

fn Dice.length(edit self, half_beats: Int) -> Beats { half_beat + @distance(half_beats) }

fn Dice.tempo(edit self) -> BeatsPerMinute {
  match if @is_on_grid { 0 } else { @rng.below(3) } {
    0 => BeatsPerMinute([60, 100, 120, 240][@rng.below(4)])
    1 => BeatsPerMinute(1 + @rng.below(300))
    else => BeatsPerMinute.units(100_000 + @rng.below(300_000_000))
  }
}

fn Dice.chart(edit self) -> Chart {
  Chart {
    tempos: List.filled_by(3, index => (@distance(12) * index, @tempo())),
    bar_lengths: List.filled_by(3, index => (@distance(12) * index, @length(8))),
  }
}

fn Dice.riff(edit self) -> Riff {
  length = @length(12)
  Riff { length, events: List.filled_by(@rng.below(6), _ => @event(length)) }
}

fn Dice.event(edit self, length: Beats) -> Event<Int> {
  Event {
    at: @distance(12) % length,
    duration: @distance(10),
    output: @rng.below(3),
    value: @rng.below(1000),
  }
}

pub data Driver {
  song: Scheduler<Int>,
  now: Duration = 0s,
  parts: List<PartId> = [],
  resumed_at: Duration? = none,
}

pub fn Driver.new(session: Session) -> Driver {
  delays = session.delays.map(delay => downbeat.Delay(delay))
  Driver { song: Scheduler.new(to_map(session.chart), delays, session.lookahead) }
}

// Returns what the step releases.
pub fn Driver.run(edit self, step: Step) -> List<Message<Int>> {
  match step {
    :wait(time) => {
      @now += time
      return @song.release(@now)
    }
    :play => @resumed_at = @song.play(@now)
    :pause(when) => @song.pause(when)
    :place(riff, at, length) =>
      @parts.push(@song.place(to_pattern(riff), at, length.map(given => downbeat.Length(given))))
    :launch(riff, when) => @parts.push(@song.launch(to_pattern(riff), when))
    :launch_once(riff, when) => @parts.push(@song.launch_once(to_pattern(riff), when))
    :stop(age, when) => if @parts.get(@parts.size - 1 - age) is some(id) { @song.stop(id, when) }
    :jump(to, when) => @song.jump(to, when)
    :set_loop(start, end) => @song.set_loop(start, end)
    :clear_loop => @song.clear_loop()
    :set_tempo(tempo, when) => @song.set_tempo(tempo, when)
    :follow_map(when) => @song.follow_map(when)
    :set_map(chart) => @song.set_map(to_map(chart))
    :set_delay(output, delay) => @song.set_delay(output, delay)
  }

  []
}

fn to_map(chart: Chart) -> SongMap {
  var map = SongMap.new(1, beats(1))
  for (from, tempo) in chart.tempos { map.set_tempo(from, tempo) }
  for (from, length) in chart.bar_lengths { map.set_bar_length(from, length) }
  map
}

fn to_pattern(riff: Riff) -> Pattern<Int> { Pattern.new(riff.length, riff.events) }
