// Plays songs that are far larger than real ones, checks that nothing is lost, and prints the time.

import downbeat { Event, Pattern, Scheduler, SongMap, Tempo, beats }

data WrongCount { expected: Int, released: Int }

// Has evenly spaced notes, each of which lasts until the next.
fn run_of_notes(count: Int, per_beat: Int) -> Pattern<Int> {
  step = beats(1, per_beat)
  events =
    List.filled_by(count, n => Event { at: step * n, duration: step, output: n % 2, value: n })
  Pattern.new(step * count, events)
}

fn new_song() -> Scheduler<Int> {
  Scheduler.new(SongMap.new(120, beats(4)), [5ms, 150ms], lookahead: 100ms)
}

// Plays for ten minutes, which is 1,200 beats at the usual tempo. Nudging gives the slower output
// another delay before each call, and its first one again before the last.
fn perform(
  title: Str,
  take song: Scheduler<Int>,
  spacing: Duration,
  notes: Int,
  is_nudged: Bool = false,
) {
  began = Clock.monotonic()
  calls = 10m / spacing
  song.play(0s)
  var released = 0
  for call in 1..=calls {
    if is_nudged { song.set_delay(1, 150ms - (calls - call) * 37 % 151 * 1ms) }
    released += song.release(call * spacing).size
  }

  song.pause(:now)
  released += song.release(11m).size

  if released != 2 * notes { fail WrongCount { expected: 2 * notes, released } }
  Console.print("{title}: {released} messages from {calls} calls in {Clock.monotonic() - began}")
}

fn main() {
  var band = new_song()
  for _ in 0..200 { band.launch(run_of_notes(16, per_beat: 4), :next_bar) }
  band.set_loop(0, beats(7))
  perform("200 launched patterns in a loop", band, 10ms, notes: 200 * 4800)
  perform("the same in one late call", band, 10m, notes: 200 * 4800)
  perform("the same with a new delay at each call", band, 10ms, notes: 200 * 4800, is_nudged: true)

  var arrangement = new_song()
  for n in 0..5000 {
    arrangement.place(run_of_notes(16, per_beat: 4), at: beats(n, 5))
  }

  perform("5,000 placed patterns", arrangement, 25ms, notes: 5000 * 16)

  var armed = new_song()
  for _ in 0..5000 { armed.launch_once(run_of_notes(16, per_beat: 4), :next_bar) }
  armed.jump(beats(5), :now)
  perform("5,000 armed patterns that have to wait", armed, 25ms, notes: 5000 * 16)

  var chart = new_song(), rubato = SongMap.new(120, beats(4))
  for n in 0..100_000 { rubato.set_tempo(beats(n, 100), Tempo(120 + n % 50)) }
  chart.set_map(rubato)
  chart.place(run_of_notes(1_000_000, per_beat: 960), at: 0)
  perform("a million events and 100,000 tempos", chart, 10ms, notes: 1_000_000)
}
