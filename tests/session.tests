// Random sessions of calls, and a driver that makes them. Musical time is in half beats here, and
// songs are short, so that events, bar lines and loops often coincide.

import downbeat { Event, Message, PartId, Pattern, Scheduler, SongMap, Tempo, When, beats }
import random { Rng }

pub data Note { at: Int, duration: Int, output: Size, label: Int }
pub data Riff { length: Int, notes: List<Note> }

// Each list has (position, setting) pairs in any order, except that the first is at 0.
pub data Chart { tempos: List<(Int, Int)>, bar_lengths: List<(Int, Int)> }

pub type Step =
  | wait(Duration)
  | play
  | pause(When)
  | place(Riff, Int, Int)
  | launch(Riff, When)
  | launch_once(Riff, When)
  | stop(Int, When)
  | jump(Int, When)
  | set_loop(Int, Int)
  | clear_loop
  | set_tempo(Int, When)
  | follow_map(When)
  | set_map(Chart)

pub data Session { chart: Chart, delays: List<Duration>, lookahead: Duration, steps: List<Step> }

// A session that's on the grid only changes on half beats, which last whole milliseconds.
pub fn Session.new(seed: u64, is_on_grid: Bool) -> Session {
  var dice = Dice { rng: random.new(seed), is_on_grid }
  Session {
    chart: dice.chart(),
    delays: List.filled_by(3, _ => dice.time(6)),
    lookahead: dice.time(4),
    steps: List.filled_by(80, _ => dice.step()),
  }
}

type Dice { rng: Rng, is_on_grid: Bool }

fn Dice.step(edit self) -> Step {
  match @rng.below(24) {
    0 | 1 => :play
    2 => :pause(@when())
    3 => :place(@riff(), @rng.below(24), 1 + @rng.below(40))
    4 => :launch(@riff(), @when())
    5 => :launch_once(@riff(), @when())
    6 => :stop(@rng.below(4), @when())
    7 | 8 => :jump(@rng.below(24), @when())
    9 => {
      start = @rng.below(20)
      :set_loop(start, start + 1 + @rng.below(12))
    }
    10 => :clear_loop
    11 => :set_tempo(@tempo(), @when())
    12 => :follow_map(@when())
    13 if not @is_on_grid => :set_map(@chart())
    14 => :wait(-@time(4))
    else => :wait(@time(24))
  }
}

fn Dice.when(edit self) -> When {
  if not @is_on_grid and @rng.below(3) == 0 { return :now }
  if @rng.below(2) == 0 { :next_beat } else { :next_bar }
}

fn Dice.time(edit self, eighths: Int) -> Duration {
  is_round = @is_on_grid or @rng.below(2) == 0
  if is_round { @rng.below(eighths) * 125ms } else { @rng.below(eighths * 125_000) * 1us }
}

fn Dice.tempo(edit self) -> Int {
  is_round = @is_on_grid or @rng.below(2) == 0
  if is_round { [60, 100, 120, 240][@rng.below(4)] } else { 1 + @rng.below(300) }
}

fn Dice.chart(edit self) -> Chart {
  Chart {
    tempos: List.filled_by(3, index => (index * @rng.below(12), @tempo())),
    bar_lengths: List.filled_by(3, index => (index * @rng.below(12), 1 + @rng.below(8))),
  }
}

fn Dice.riff(edit self) -> Riff {
  length = 1 + @rng.below(12)
  Riff { length, notes: List.filled_by(@rng.below(6), _ => @note(length)) }
}

fn Dice.note(edit self, length: Int) -> Note {
  Note {
    at: @rng.below(length),
    duration: @rng.below(10),
    output: @rng.below(3),
    label: @rng.below(1000),
  }
}

pub data Driver { song: Scheduler<Int>, now: Duration = 0s, parts: List<PartId> = [] }

pub fn Driver.new(session: Session) -> Driver {
  delays = session.delays.map(delay => downbeat.Delay(delay))
  Driver { song: Scheduler.new(to_map(session.chart), delays, session.lookahead) }
}

// Returns what the step releases.
pub fn Driver.run(edit self, step: Step) -> List<Message<Int>> {
  match step {
    :wait(time) => {
      @now += time
      return @song.release(@now)
    }
    :play => @song.play(@now)
    :pause(when) => @song.pause(when)
    :place(riff, at, length) =>
      @parts.push(@song.place(to_pattern(riff), beats(at, 2), beats(length, 2)))
    :launch(riff, when) => @parts.push(@song.launch(to_pattern(riff), when))
    :launch_once(riff, when) => @parts.push(@song.launch_once(to_pattern(riff), when))
    :stop(age, when) => if @parts.get(@parts.size - 1 - age) is some(id) { @song.stop(id, when) }
    :jump(to, when) => @song.jump(beats(to, 2), when)
    :set_loop(start, end) => @song.set_loop(beats(start, 2), beats(end, 2))
    :clear_loop => @song.clear_loop()
    :set_tempo(tempo, when) => @song.set_tempo(Tempo(tempo), when)
    :follow_map(when) => @song.follow_map(when)
    :set_map(chart) => @song.set_map(to_map(chart))
  }

  []
}

fn to_map(chart: Chart) -> SongMap {
  var map = SongMap.new(1, beats(1))
  for (from, tempo) in chart.tempos { map.set_tempo(beats(from, 2), Tempo(tempo)) }
  for (from, length) in chart.bar_lengths { map.set_bar_length(beats(from, 2), beats(length, 2)) }
  map
}

fn to_pattern(riff: Riff) -> Pattern<Int> {
  Pattern.new(beats(riff.length, 2), riff.notes.map(to_event))
}

fn to_event(note: Note) -> Event<Int> {
  Event {
    at: beats(note.at, 2),
    duration: beats(note.duration, 2),
    output: note.output,
    value: note.label,
  }
}
