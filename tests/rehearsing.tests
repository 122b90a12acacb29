// The surprises that README.md warns of at a first rehearsal, and its ways round them.

import downbeat { Event, Pattern, Scheduler, SongMap, beats }
import ./helpers { heard, letters, note, plain_scheduler, starts }

test "resuming inside a long note doesn't start it again" {
  var song = plain_scheduler()
  song.place(Pattern.new(beats(32), [note("wash", 0, duration: 32)]), at: 0)
  song.play(0s)
  expect heard(song.release(1s)) == "+wash@0"
  song.pause(:next_bar)
  expect heard(song.release(5s)) == "-wash@4"
  song.play(6s)
  expect song.release(60s).is_empty()
}

test "starting or landing inside a long note doesn't start it, but what's left can be launched" {
  var song = plain_scheduler()
  song.place(Pattern.new(beats(32), [note("wash", 0, duration: 32)]), at: 0)
  if each(false, true) { song.play(0s) }
  song.jump(beats(4), :now)

  left = beats(32) - song.position
  song.launch_once(Pattern.new(left, [Event { ..note("rest", 0), duration: left }]), :now)
  song.play(0s)
  expect heard(song.release(60s)) == "+rest@0 -rest@28"
}

test "a jump to the start doesn't rewind a repeating pattern" {
  var song = plain_scheduler()
  song.launch(
    Pattern.new(beats(16), [note("a", 0), note("b", 4), note("c", 8), note("d", 12)]),
    :now,
  )
  song.play(0s)
  expect starts(song.release(5s)) == "a@0 b@4"
  song.pause(:next_bar)
  _ = song.release(9s)
  song.jump(0, :now)
  song.play(10s)
  expect starts(song.release(19s)) == "c@10 d@14 a@18"
}

test "a repeating pattern is rewound if it's stopped and launched again along with the jump" {
  var song = plain_scheduler()
  id = song.launch(letters("abcdefgh"), :next_bar)
  song.play(0s)
  _ = song.release(3.5s)
  song.jump(0, :next_bar)
  song.stop(id, :next_bar)
  song.launch(letters("abcdefgh"), :next_bar)
  expect starts(song.release(6s)) == "a@4 b@5"
}

test "a short bar leaves a repeating pattern off the bar, even after a jump to the start" {
  var map = SongMap.new(60, beats(4))
  map.set_bar_length(beats(6), beats(4))
  var song = Scheduler<Text>.new(map, [0s], 0s)
  song.launch(Pattern.new(beats(4), [note("a", 0)]), :now)
  song.play(0s)
  _ = song.release(15s)
  song.jump(0, :next_bar)
  expect starts(song.release(25s)) == "a@16 a@20 a@24"
  expect song.when_played(0, from: 15s) == 18s and song.when_played(beats(4), from: 15s) == 22s
}

test "a repeating pattern is back on the bar if it's stopped and launched again" {
  var song = plain_scheduler(), map = SongMap.new(60, beats(4))
  map.set_bar_length(beats(6), beats(4))
  id = song.launch(letters("abcd"), :next_bar)
  song.play(0s)
  _ = song.release(1s)
  song.set_map(map)
  expect starts(song.release(8.5s)).ends_with("c@6 d@7 a@8")

  song.stop(id, :next_bar)
  song.launch(letters("abcd"), :next_bar)
  expect starts(song.release(14.5s)) == "b@9 a@10 b@11 c@12 d@13 a@14"
}
