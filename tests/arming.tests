// What becomes of a pattern that's launched once, and hasn't begun when the song starts or resumes.

import downbeat { Event, Pattern, SongMap, When, beats }
import ./helpers { heard, plain_scheduler, starts }

fn fill() -> Pattern<Text> {
  Pattern.new(beats(2), [
    Event { at: 0, duration: beats(1, 2), output: 0, value: "a" },
    Event { at: beats(1), duration: beats(1, 2), output: 0, value: "b" },
  ])
}

test "a fill that's armed for the bar waits for one after a jump, and then plays whole" {
  var song = plain_scheduler()
  song.launch_once(fill(), :next_bar)
  song.jump(beats(5), :now)
  song.play(0s)
  expect heard(song.release(20s)) == "+a@3 -a@3.5 +b@4 -b@4.5"
}

test "an armed fill waits for the kind of line that it was launched for" {
  (when, expected) = each((When.next_beat, "a@0.5 b@1.5"), (When.now, "a@0 b@1"))
  var song = plain_scheduler()
  song.launch_once(fill(), when)
  song.jump(beats(11, 2), :now)
  song.play(0s)
  expect starts(song.release(20s)) == expected
}

test "an armed fill starts at once if the playhead is back on a line" {
  var song = plain_scheduler()
  song.launch_once(fill(), :next_bar)
  song.jump(beats(5), :now)
  song.jump(beats(8), :now)
  song.play(0s)
  expect starts(song.release(20s)) == "a@0 b@1"
}

test "a fill that's launched on the line of a pause waits after a jump too" {
  var song = plain_scheduler()
  song.play(0s)
  expect song.release(1.5s).is_empty()
  song.launch_once(fill(), :next_bar)
  song.pause(:next_bar)
  expect song.release(6s).is_empty()
  song.jump(beats(9), :now)
  song.play(6s)
  expect starts(song.release(20s)) == "a@9 b@10"
}

test "an armed fill waits if a new map takes its line away" {
  var song = plain_scheduler()
  song.jump(beats(4), :now)
  song.launch_once(fill(), :next_bar)
  song.set_map(SongMap.new(60, beats(3)))
  song.play(0s)
  expect starts(song.release(20s)) == "a@2 b@3"
}

test "a fill that's made to wait can be stopped by its id" {
  var song = plain_scheduler()
  id = song.launch_once(fill(), :next_bar)
  song.jump(beats(5), :now)
  song.play(0s)
  expect song.release(1s).is_empty()
  song.stop(id, :now)
  expect song.release(20s).is_empty()
}

test "while the song plays, a fill that's launched before a jump on its line covers the jump" {
  var song = plain_scheduler()
  song.play(0s)
  expect song.release(1.5s).is_empty()
  song.launch_once(fill(), :next_bar)
  song.jump(beats(31), :next_bar)
  expect starts(song.release(20s)) == "a@4 b@5"
}

test "a fill that has begun plays straight through a pause and a jump" {
  var song = plain_scheduler()
  song.launch_once(fill(), :next_bar)
  song.play(0s)
  expect starts(song.release(0.75s)) == "a@0"
  song.pause(:now)
  song.jump(beats(5), :now)
  song.play(2s)
  expect starts(song.release(20s)) == "b@2.25"
}
