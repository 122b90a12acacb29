import downbeat { DelayTooLong, Event, NoSuchOutput, Pattern, Scheduler, beats }
import ./helpers { ages, delayed_scheduler, sent, under_way }

const drum = 0
const lamp = 1

// A beat lasts a second, and each output has a note for the first half of every beat.
fn sound_check(lamp_delay: downbeat.Delay = 0.75s) -> Scheduler<Text> {
  var song = delayed_scheduler([0.1s, lamp_delay])
  pulse = Pattern<Text>.new(beats(1), [
    Event { at: 0, duration: beats(1, 2), output: drum, value: "drum" },
    Event { at: 0, duration: beats(1, 2), output: lamp, value: "lamp" },
  ])

  song.launch(pulse, :now)
  song
}

test "play goes by a delay that was set before it" {
  var song = sound_check()
  song.set_delay(lamp, 1.75s)
  expect song.delays() == [0.1s, 1.75s]
  expect song.play(-1s) == 1s
  expect sent(song.release(0.7s).filter(message => message.heard_at == 1s))
    == "+lamp -0.75>1, +drum 0.9>1"
}

test "a new delay applies to the ending of a note whose start was released" {
  var song = sound_check()
  song.play(-1s)
  expect sent(song.release(0.1s)).ends_with("+lamp 0.25>1")
  song.set_delay(lamp, 0.25s)
  expect sent(song.release(2s))
    == "-drum 0.4>0.5, +drum 0.9>1, -lamp 1.25>1.5, -drum 1.4>1.5, +lamp 1.75>2, +drum 1.9>2"
}

test "a longer delay brings a waiting message into an earlier window" {
  var song = under_way(0.5s, sound_check())
  song.set_delay(drum, 0.2s)
  expect sent(song.release(0.55s)) == "-lamp 0.75>1.5"
  expect sent(song.release(0.56s)) == "+drum 0.8>1"
}

test "commands respond sooner once the longest delay is shortened" {
  (delay, playhead_time, paused_at) = each((0.25s, 3.75s, 4), (0.75s, 4.25s, 8))
  var song = under_way(0.5s, sound_check())
  song.set_delay(lamp, delay)
  expect song.when_played(beats(3), from: 0s) == 3s
  _ = song.release(3.25s)
  expect song.playhead_time() == playhead_time

  song.pause(:next_bar)
  heard = song.what_is_heard(10s)
  expect not heard.is_playing and heard.position == beats(paused_at)
}

test "a shorter delay holds back the last ending of a pause" {
  var song = under_way(0.25s, sound_check())
  song.pause(:now)
  song.set_delay(lamp, 0s)
  expect song.release(1s).all(message => message.output != lamp)
  expect not song.is_idle()
  expect sent(song.release(1.01s)) == "-lamp 1.25>1.25"
  expect song.is_idle()
}

test "a change that's refused, or is changed straight back, leaves no trace" {
  var song = under_way(0.5s, sound_check())
  output = each(2, -1)
  expect song.set_delay(output, 0.3s) fails NoSuchOutput { output }
  expect song.set_delay(lamp, 1h) fails DelayTooLong { .. }
  song.set_delay(lamp, each(0.5s, 5.75s))
  song.set_delay(lamp, 0.75s)
  expect song.delays() == [0.1s, 0.75s]
  expect sent(song.release(0.6s)) == "-lamp 0.75>1.5"
}

test "a message that a longer delay would put in a released window is sent as that ends" {
  var song = under_way(0.5s, sound_check())
  song.set_delay(drum, 0.5s)
  expect song.release(each(0s, 0.5s)).is_empty()
  expect sent(song.release(1s)) == "+drum 0.75>1, -lamp 0.75>1.5, -drum 1>1.5"
}

test "such a message gets its own time back if the delay is shortened again" {
  var song = under_way(0.5s, sound_check())
  song.set_delay(drum, 0.5s)
  song.set_delay(drum, 0.1s)
  expect sent(song.release(1s)) == "-lamp 0.75>1.5, +drum 0.9>1"
}

test "a delay that reaches past the playhead loses no note" {
  var song = under_way(0.5s, sound_check())
  song.set_delay(lamp, 2s)
  expect song.playhead_time() == 1.5s
  expect sent(song.release(1s))
    == "-lamp 0.75>1.5, +lamp 0.75>2, -lamp 0.75>2.5, +drum 0.9>1, +lamp 1>3"
  expect song.playhead_time() == 3.25s
}

test "an ending isn't sent before a start that was released with a shorter delay" {
  var song = under_way(0.25s, sound_check())  // The lamp's start for beat 1 is sent at 0.25s.
  song.set_delay(lamp, 2s)
  song.pause(:now)
  expect sent(song.release(1s)) == "-lamp 0.5>1.25, +drum 0.9>1, -drum 1.15>1.25"
  expect song.is_idle()
}

test "resuming goes by a shorter delay, but not into a pause that's already final" {
  var song = sound_check()
  _ = song.release(0s)
  song.set_delay(lamp, 0s)
  expect song.playhead_time() == 1s

  (now, resumed_at) = each((0s, 1s), (2s, 2.35s))
  expect song.play(now) == resumed_at
}

test "resuming leaves room for a longer delay, even if the clock has gone back" {
  var song = sound_check()
  _ = song.release(10s)
  song.set_delay(lamp, 2s)
  expect song.play(each(3s, 10s)) == 12.25s
  expect sent(song.release(10.1s)) == "+lamp 10.25>12.25"
}

test "the longest delay that there is can be set, and taken back" {
  var song = sound_check(lamp_delay: ages - each(0s, 5s))
  song.set_delay(lamp, 0.75s)
  song.set_delay(lamp, ages)
  expect song.play(-ages) == 0.25s
  expect song.release(1us - ages).map(message => message.send_at) == [0.25s - ages]
  song.set_delay(lamp, 0s)
  expect sent(song.release(0.1s)) == "+drum 0.15>0.25"
  expect sent(song.release(0.6s)) == "-drum 0.65>0.75, -lamp 0.75>0.75"
}

test "a mistyped delay is refused, and doesn't run away with the show" {
  var song = under_way(0.5s, sound_check())
  expect song.set_delay(lamp, 200s) fails DelayTooLong { delay: 200s, limit: 5.75s }
  expect song.delays() == [0.1s, 0.75s]
  expect sent(song.release(0.51s)) == "-lamp 0.75>1.5"

  song.pause(:now)
  expect song.playhead_time() == 1.51s
  _ = song.release(2s)
  expect song.is_idle()
}

test "the limit goes by the delays at the outset, and an unknown output is reported first" {
  var song = if each(true, false) { sound_check() } else { under_way(0.5s, sound_check()) }
  expect song.set_delay(drum, 5.750001s) fails DelayTooLong { limit: 5.75s, .. }
  song.set_delay(drum, 5.75s)
  expect song.set_delay(lamp, 5.750001s) fails DelayTooLong { limit: 5.75s, .. }

  song.set_delay(drum, 0s)
  song.set_delay(lamp, 0s)
  song.set_delay(lamp, 5.75s)
  expect song.set_delay(2, 200s) fails NoSuchOutput { output: 2 }
  expect song.delays() == [0s, 5.75s]
}

test "the largest step that's allowed costs a burst of messages, and five seconds of control" {
  var song = under_way(0.5s, sound_check())
  song.set_delay(lamp, 5.75s)
  burst = song.release(0.51s)
  expect burst.size == 11 and burst.all(message => message.send_at == 0.75s)

  song.set_delay(lamp, 0.75s)
  song.pause(:now)
  expect song.playhead_time() == 6.51s
  expect sent(song.release(10s)).ends_with("-drum 6.4>6.5")
}
