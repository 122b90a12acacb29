// When a position is next played.

import downbeat { Scheduler, SongMap, TooLongAgo, beats }
import ./helpers { ages, delayed_scheduler, letters, starts, under_way }

test "a position in a loop is played on each lap, and the loop's end never is" {
  var song = delayed_scheduler()
  song.set_loop(0, beats(4))
  song = under_way(3.5s, song)
  expect song.when_played(beats(1), from: 1s) == 1s
  expect song.when_played(beats(1), from: 1.5s) == 5s
  expect song.when_played(beats(1), from: 1_000_000_001.5s) == 1_000_000_005s
  expect song.when_played(beats(4), from: 0s) is none
}

test "the time follows the waiting commands, and is the one that's later released" {
  var song = under_way(0.5s, delayed_scheduler([0.75s]))
  song.set_tempo(120, :next_beat)
  song.jump(beats(16), :next_bar)
  expect song.when_played(beats(17), from: 0s) == 3.5s
  expect song.when_played(beats(each(4, 8)), from: 0s) is none

  song.set_tempo(30, :next_bar)
  expect song.when_played(beats(17), from: 0s) == 5s
  song.place(letters("a"), at: beats(17))
  expect starts(song.release(10s)) == "a@5"
}

test "the position that it pauses on isn't played until it resumes" {
  var song = under_way(0.5s)
  song.pause(:next_bar)
  expect song.when_played(beats(4), from: 0s) is none
  _ = song.release(5s)
  song.play(7s)
  expect song.when_played(beats(4), from: 0s) == 8s
}

test "a tick counts from the microsecond that it's stamped with" {
  var song = delayed_scheduler()
  song.play(-1s)
  if each(true, false) { _ = song.release(5s) }
  expect song.when_played(beats(2) - 2, from: 2s) == 2s
  expect song.when_played(beats(2) - 3, from: 2s) is none
  expect song.when_played(beats(2) + 2, from: 2_000_001us) is none
}

test "a position isn't looked for before the ten-second limit" {
  var song = under_way(30s)
  _ = song.release(25s)
  expect song.when_played(beats(20), from: 20s) == 20s
  expect song.when_played(beats(20), from: 19_999_999us) fails TooLongAgo { earliest: 20s }
}

test "what's played beyond the clock's range is never played" {
  var song = delayed_scheduler()
  song.play(ages - 2s)
  if each(true, false) { _ = song.release(ages) }
  expect song.when_played(beats(1), from: ages - 5s) == ages
  expect song.when_played(beats(1) + 3, from: ages - 5s) is none
}

test "the slowest tempo and the shortest loop don't overflow" {
  var slow = Scheduler<Text>.new(SongMap.new(0.1, beats(4)), [0s], 0s)
  slow.set_loop(0, beats(100_000_000_000))
  slow.play(-ages)
  expect slow.when_played(beats(99_999_999_999), from: -ages) is none
  expect slow.when_played(0, from: 0s) is none

  var fast = Scheduler<Text>.new(SongMap.new(1_000_000, beats(4)), [0s], 0s)
  fast.set_loop(0, 1)
  fast.play(-ages)
  expect fast.when_played(0, from: ages) == ages
}
