// What's heard at a time.

import downbeat { Heard, Scheduler, SongMap, TooLongAgo, beats }
import ./helpers { ages, delayed_scheduler, plain_scheduler, under_way }

// Gives the position to a thousandth of a beat, since a microsecond holds several ticks.
fn status(song: Scheduler<Text>, time: Duration) -> Text {
  Heard { position, is_playing, tempo, bar, into_bar } = song.what_is_heard(time)
  state = if is_playing { "playing" } else { "paused" }
  "{state} {rounded(position)} at {tempo.text().without_trailing_zeros()}, bar {bar} + {rounded(into_bar)}"
}

fn rounded(distance: downbeat.Beats) -> F64 {
  (F64(Int(distance)) / F64(Int(beats(1))) * 1000.0).round() / 1000.0
}

test "a loop is followed to the tick, behind the playhead and for years ahead" {
  var song = delayed_scheduler()
  song.set_loop(0, beats(4))
  song = under_way(3.5s, song)
  expect song.playhead_time() == 4.5s
  expect status(song, -0.5s) == "paused 0 at 60, bar 1 + 0"
  expect status(song, 3.5s) == "playing 3.5 at 60, bar 1 + 3.5"
  expect song.what_is_heard(3_999_999us).position == beats(4) - 3
  expect song.what_is_heard(4s).position == 2
  expect status(song, 1_000_000_001.5s) == "playing 1.5 at 60, bar 1 + 1.5"
}

test "waiting commands show from the time at which they'll be heard" {
  var song = under_way(0.5s)
  song.set_tempo(120, :next_beat)
  song.jump(beats(16), :next_bar)
  expect status(song, 1_999_999us) == "playing 2 at 60, bar 1 + 2"
  expect status(song, 2s) == "playing 2 at 120, bar 1 + 2"
  expect status(song, 2.5s) == "playing 3 at 120, bar 1 + 3"
  expect status(song, 3.25s) == "playing 16.5 at 120, bar 5 + 0.5"
}

test "a song that will pause stays paused, unless play calls that off" {
  var song = under_way(0.5s)
  song.pause(:next_bar)
  expect status(song, 10s) == "paused 4 at 60, bar 2 + 0"
  song.play(0.5s)
  expect status(song, 10s) == "playing 10 at 60, bar 3 + 2"
}

test "a pause that's waiting is judged by where a jump lands" {
  var song = plain_scheduler()
  song.play(0s)
  _ = song.release(1.5s)
  song.pause(:next_bar)
  song.jump(beats(17), :now)
  if each(false, true) { _ = song.release(10s) }
  expect status(song, 10s) == "paused 20 at 60, bar 6 + 0"
}

test "a command that runs during a pause shows from the playhead's time" {
  var song = under_way(0.5s)
  song.pause(:next_bar)
  _ = song.release(5s)
  song.jump(beats(8), :now)
  song.play(7s)
  expect status(song, 5.5s) == "paused 4 at 60, bar 2 + 0"
  expect status(song, 6s) == "paused 8 at 60, bar 3 + 0"
  expect status(song, 8.5s) == "playing 8.5 at 60, bar 3 + 0.5"
}

test "what was heard keeps the tempo and the bars of its own map" {
  var song = under_way(4.5s)
  song.set_map(SongMap.new(120, beats(3)))
  if each(true, false) { _ = song.release(8s) }
  expect status(song, 5s) == "playing 5 at 60, bar 2 + 1"
  expect status(song, 6s) == "playing 6.5 at 120, bar 3 + 0.5"
}

test "a question can go back to ten seconds before the greatest release" {
  var song = under_way(30s)
  _ = song.release(25s)
  expect status(song, 20s) == "playing 20 at 60, bar 6 + 0"
  expect song.what_is_heard(19_999_999us) fails TooLongAgo { earliest: 20s }
}

test "until the first release, nothing is refused" {
  var song = delayed_scheduler()
  song.jump(beats(5), :now)
  if each(true, false) { song.play(1h) }
  expect status(song, each(-ages, 0s)) == "paused 5 at 60, bar 2 + 1"
}

test "a bar that's cut short counts as one" {
  var song = delayed_scheduler(), map = SongMap.new(60, beats(4))
  map.set_bar_length(beats(6), beats(7, 2))
  song.set_map(map)
  song.play(-1s)
  expect status(song, 10s) == "playing 10 at 60, bar 4 + 0.5"
}

test "in a loop with no bar line, a command that waits for one is heard at the turn" {
  var song = delayed_scheduler()
  song.jump(beats(1), :now)
  song.set_loop(beats(1), beats(3))
  song.play(-1s)
  song.set_tempo(120, :next_bar)
  expect status(song, 1.5s) == "playing 2.5 at 60, bar 1 + 2.5"
  expect status(song, 3.25s) == "playing 1.5 at 120, bar 1 + 1.5"
}

test "the song will pause at the end of the timeline" {
  var song = delayed_scheduler()
  song.jump(beats(100_000_000_000 - each(0, 1)), :now)
  song.play(-1s)
  expect status(song, 1s) == "paused 100000000000 at 60, bar 25000000001 + 0"
}
