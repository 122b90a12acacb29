// What a new map changes, and what it leaves alone.

import downbeat { SongMap, When, beats }
import ./helpers { delayed_scheduler, letters, plain_scheduler, starts }

test "a new map doesn't retime the past" {
  var song = plain_scheduler()
  song.place(letters("abcd"), at: 0)
  song.play(0s)
  _ = song.release(1.5s)
  song.set_map(SongMap.new(120, beats(3)))
  expect starts(song.release(1m)) == "c@1.75 d@2.25"
}

test "a new map leaves a held tempo in place, until the map is followed again" {
  var song = plain_scheduler()
  song.place(letters("abcd"), at: 0)
  song.set_tempo(120, :now)
  song.set_map(SongMap.new(30, beats(4)))
  song.play(0s)
  expect starts(song.release(0.75s)) == "a@0 b@0.5"
  song.follow_map(:next_beat)
  expect starts(song.release(1m)) == "c@1 d@3"
}

test "a new map leaves the loop in place" {
  var song = plain_scheduler()
  song.place(letters("abcd"), at: 0)
  song.set_loop(0, beats(2))
  song.set_map(SongMap.new(120, beats(3)))
  song.play(0s)
  expect starts(song.release(2s)) == "a@0 b@0.5 a@1 b@1.5"
}

test "a waiting command follows a new map's bars, even to a line that's under the playhead" {
  (bar_length, expected) = each((3, "a@0"), (5, "a@2"))
  var song = plain_scheduler()
  song.jump(beats(3), :now)
  song.launch_once(letters("a"), :next_bar)
  song.set_map(SongMap.new(60, beats(bar_length)))
  song.play(0s)
  expect starts(song.release(1m)) == expected
}

test "a new map puts a repeating pattern that hasn't begun in step with its line" {
  (when, expected) = each((When.next_bar, "b@0 c@1 a@2"), (When.next_beat, "a@0 b@1 c@2"))
  var song = delayed_scheduler([0.75s])
  song.jump(beats(4), :now)
  song.launch(letters("abc"), when)
  song.set_map(SongMap.new(60, beats(3)))
  song.play(-1s)
  expect starts(song.release(1.5s)) == expected
}

test "while the song plays, a repeating pattern that has begun ignores a new map's bars" {
  var song = plain_scheduler()
  song.jump(beats(4), :now)
  song.launch(letters("abc"), :next_bar)
  song.play(0s)
  expect starts(song.release(0.5s)) == "a@0"
  song.set_map(SongMap.new(60, beats(3)))
  expect starts(song.release(2.5s)) == "b@1 c@2"
}

test "during a pause, neither kind of launched pattern that has begun is moved by a new map" {
  var song = plain_scheduler()
  song.jump(beats(4), :now)
  song.launch(letters("abcd"), :next_bar)
  song.launch_once(letters("xy"), :next_bar)
  song.play(0s)
  expect starts(song.release(0.5s)) == "a@0 x@0"
  song.pause(:now)
  song.set_map(SongMap.new(60, beats(3)))
  song.play(2s)
  expect starts(song.release(4s)) == "b@2.5 y@2.5 c@3.5"
}
