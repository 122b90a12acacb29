// Follows a one-bar loop in real time, and judges a player's hits against its beats.
// It prints where a game would draw, and the hits are made up.

import downbeat { Scheduler, SongMap, beats }

fn judge(song: Scheduler<Text>, hit: Duration) -> Text {
  nearest = song.nearest_line(hit, step: beats(1)) catch _ { return "too long ago to judge" }
  line = nearest else return "no beat is played"
  if hit < line.heard_at {
    "{line.heard_at - hit} early for beat {line.position}"
  } else {
    "{hit - line.heard_at} late for beat {line.position}"
  }
}

fn main() {
  map = SongMap.new(tempo: 120, bar_length: beats(4))
  var song = Scheduler<Text>.new(map, delays: [150ms], lookahead: 100ms)
  song.set_loop(0, beats(4))

  var hits: List<Duration> = [770ms, 2.22s]
  began = Clock.monotonic()
  song.play(now: 0s)
  while Clock.monotonic() - began < 2.5s {
    now = Clock.monotonic() - began
    _ = song.release(now)  // A game would send these messages on.

    // The cursor goes where the sound is, which is behind song.position.
    heard = song.what_is_heard(now)
    Console.print("{now}: bar {heard.bar}, beat {Int(heard.into_bar) / Int(beats(1))}")

    // A note scrolls toward the player by how long it has to go.
    if song.when_played(beats(3), from: now) is some(time) {
      Console.print("  beat 3 comes in {time - now}")
    }

    // A hit is judged by when it was made, and not by the frame that notices it.
    while hits.first() is some(hit) and hit <= now {
      Console.print("  hit: {judge(song, hits.remove(0))}")
    }

    if Timer.sleep(100ms) is not :woke { fail NoAnswer {} }
  }
}
