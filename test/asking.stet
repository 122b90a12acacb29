// Asks about songs that are far larger than real ones, checks that a question costs about what it
// does in a small song, and prints the times.

import downbeat { Event, Pattern, Scheduler, SongMap, Tempo, beats }

data TooSlow { title: Text }
data NoLine { title: Text }

const years_ahead = 24h * 365 * 30

fn looping_song(take map: SongMap, length: downbeat.Length) -> Scheduler<Int> {
  var song = Scheduler<Int>.new(map, [5ms, 150ms], lookahead: 100ms)
  song.set_loop(0, length)
  song.play(0s)
  _ = song.release(11s)
  song
}

// Returns how long it takes to ask all three questions. It's the best of many tries, so that a busy
// machine doesn't count.
fn cost(title: Str, song: Scheduler<Int>, time: Duration) -> Duration {
  var best = 1h
  for _ in 0..20 {
    began = Clock.monotonic()
    for frame in 0..100 {
      heard = song.what_is_heard(time + frame * 1ms)
      is_answered = song.when_played(heard.position, time) is not none
        and song.nearest_line(time + frame * 1ms, beats(1)) is not none
      if not is_answered { fail NoLine { title } }
    }

    best = min(best, Clock.monotonic() - began)
  }

  Console.print("{title}, at {time}: 100 frames of questions in {best}")
  best
}

fn main() {
  plain = SongMap.new(120, beats(4))
  usual = cost("a loop with no patterns", looping_song(plain, beats(4)), 12s)

  var crowded = looping_song(plain, beats(4))
  note = Pattern<Int>.new(beats(4), [Event { at: 0, duration: beats(1), output: 0, value: 0 }])
  for _ in 0..100_000 { crowded.place(note, at: 0) }
  for _ in 0..5000 { crowded.stop(crowded.launch(note, :next_bar), :next_bar) }

  var rubato = copy plain
  for n in 0..100_000 {
    rubato.set_tempo(beats(n, 100), Tempo(120 + n % 50))
    rubato.set_bar_length(beats(n, 100), beats(1 + n % 7))
  }

  songs = [
    ("100,000 placed patterns and 5,000 waiting", crowded),
    ("a loop of 100,000 tempos and bar lengths", looping_song(rubato, beats(1000))),
    ("a loop of 10 µs", looping_song(plain, 115)),
  ]

  // A search of the large map takes a few times longer. A scan would take a thousand times.
  for (title, song) in songs {
    for time in [1s + 500ms, years_ahead] {
      if cost(title, song, time) > usual * 50 { fail TooSlow { title } }
    }
  }
}
