// Nudges an output's delay while the song plays, as a calibration slider would.

import downbeat { Delay, Event, Pattern, Scheduler, SongMap, beats }

const lights = 1

fn main() {
  map = SongMap.new(tempo: 60, bar_length: beats(4))
  var song = Scheduler<Text>.new(map, delays: [100ms, 750ms], lookahead: 250ms)
  flash = Event<Text> { at: 0, duration: beats(1, 2), output: lights, value: "flash" }
  song.launch(Pattern.new(beats(1), [flash]), :now)
  song.play(now: -1s)     // Beat 0 is heard at 0s.
  _ = song.release(0.1s)  // This gives beat 1's start, to send at 250ms.

  // The lights come early, so nudge their delay down. Delay.of is none if that goes below zero.
  if Delay.of(song.delays()[lights] - 50ms) is some(delay) { song.set_delay(lights, delay) }
  Console.print("the lights take {song.delays()[lights]}")  // the lights take 700ms

  for message in song.release(0.6s) {
    Console.print("{message.edge}: send at {message.send_at}")  // end: send at 800ms
  }

  // An output that doesn't exist fails with NoSuchOutput, and nothing changes.
  song.set_delay(2, 300ms) catch e { Console.print("{e}") }
}
