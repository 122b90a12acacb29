// Which line is nearest to a time.

import downbeat { Line, Scheduler, SongMap, TooLongAgo, beats }
import ./helpers { delayed_scheduler, under_way }

fn nearest(song: Scheduler<Text>, time: Duration, step: downbeat.Length = beats(1)) -> Text {
  line = song.nearest_line(time, step) else return "none"
  "{line.position}@{line.heard_at.float_seconds()}"
}

test "a hit just before a loop turns belongs to its start, and a tie to the earlier line" {
  var song = delayed_scheduler()
  song.set_loop(0, beats(4))
  song = under_way(3.5s, song)
  expect nearest(song, 3.98s) == "0@4"
  expect nearest(song, 3.5s) == "3@3"
  expect nearest(song, 2.3s, step: beats(1, 3)) == "2 1/3@2.333333"
  expect nearest(song, 1_000_000_003.98s) == "0@1000000004"
}

test "a loop that's between lines has none" {
  var song = delayed_scheduler()
  song.jump(beats(1, 4), :now)
  song.set_loop(beats(1, 4), beats(3, 4))
  song = under_way(3.5s, song)
  expect nearest(song, each(3.5s, 1_000_000_000s)) == "none"
}

test "the nearest line may be in the lap before, or before the loop" {
  var song = delayed_scheduler()
  song.set_loop(beats(1, 10), beats(11, 10))
  song.play(-1s)
  expect nearest(song, 100.2s) == "1@100"
  expect nearest(song, 1_000_000_000s, step: beats(4)) == "0@0"
}

test "the lines on each side of a pause are those that are played" {
  var song = under_way(0.5s)
  song.pause(:next_bar)
  _ = song.release(5s)
  song.jump(beats(8), :now)
  song.play(7s)
  expect nearest(song, 5s) == "3@3"
  expect nearest(song, 6s) == "8@8"
}

test "lines follow the bars of the map that they're played by" {
  var song = under_way(4.5s)
  song.set_map(SongMap.new(120, beats(3)))
  if each(true, false) { _ = song.release(8s) }
  expect nearest(song, 4.4s, step: beats(4)) == "4@4"
  expect nearest(song, 5.4s, step: beats(4)) == "6@5.75"
}

test "steps are counted from each bar's start" {
  var song = delayed_scheduler(), map = SongMap.new(60, beats(4))
  map.set_bar_length(beats(6), beats(7, 2))
  song.set_map(map)
  song.play(-1s)
  expect nearest(song, 9.4s) == "9 1/2@9.5"
  expect nearest(song, 10.2s) == "10 1/2@10.5"
}

test "a line before the ten-second limit doesn't count" {
  var song = under_way(30s)
  _ = song.release(25s)
  expect song.nearest_line(19_999_999us, beats(1)) fails TooLongAgo { earliest: 20s }
  expect nearest(song, 20.3s) == "20@20"
  _ = song.release(30.2s)
  expect nearest(song, 20.3s) == "21@21"
}

test "of the lines that are heard in one microsecond, the first is nearest" {
  var song = delayed_scheduler()
  song.play(-1s)
  song.jump(1, :now)
  song.pause(:next_bar)
  expect song.nearest_line(1s, step: 1) == Line { position: beats(1) - 1, heard_at: 1s }
  expect song.nearest_line(9s, step: 1) == Line { position: beats(4) - 1, heard_at: 4s }
}

test "a song that has never played has no lines" {
  expect nearest(delayed_scheduler(), 0s) == "none"
}
