// Plays a short set in real time, on a synthesizer that responds quickly and lights that don't.
// It prints each message where a real program would send it to a device.

import downbeat { Event, Message, Pattern, Scheduler, SongMap, beats }

const synth = 0
const lights = 1

fn groove() -> Pattern<Text> {
  Pattern.new(beats(2), [
    Event { at: 0, duration: beats(1, 2), output: synth, value: "kick" },
    Event { at: 0, duration: beats(1, 2), output: lights, value: "flash" },
  ])
}

fn drone() -> Pattern<Text> {
  Pattern.new(beats(16), [Event { at: 0, duration: beats(16), output: synth, value: "drone" }])
}

fn send(message: Message<Text>) {
  times = "send at {seconds(message.send_at)}, heard at {seconds(message.heard_at)}"
  Console.print("{times}: {message.edge} {message.value}")
}

fn seconds(time: Duration) -> Text { time.float_seconds().to_fixed(3) }

// Calls release several times in each lookahead, until a time or until there's nothing left.
fn run_until(edit song: Scheduler<Text>, began: MonotonicTime, until: Duration) {
  while Clock.monotonic() - began < until and not song.is_idle() {
    for message in song.release(Clock.monotonic() - began) { send(message) }
    if Timer.sleep(25ms) is not :woke { fail NoAnswer {} }
  }
}

fn main() {
  map = SongMap.new(tempo: 120, bar_length: beats(4))
  var song = Scheduler<Text>.new(map, delays: [10ms, 150ms], lookahead: 100ms)
  song.launch(groove(), :now)

  began = Clock.monotonic()
  song.play(now: 0s)
  run_until(edit song, began, 1.8s)

  Console.print("-- At the next bar, add a drone and speed up.")
  song.launch(drone(), :next_bar)
  song.set_tempo(160, :next_bar)
  run_until(edit song, began, 3.3s)

  Console.print("-- At the next bar, pause. That cuts the drone short.")
  song.pause(:next_bar)
  run_until(edit song, began, 1m)
}
