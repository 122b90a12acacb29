// What becomes of a pattern that's launched once, and hasn't begun when the song starts or resumes.

import downbeat { Event, Pattern, SongMap, When, beats }
import ./helpers { heard, letters, note, plain_scheduler, starts }

fn fill() -> Pattern<Text> {
  Pattern.new(beats(2), [
    Event { at: 0, duration: beats(1, 2), output: 0, value: "a" },
    Event { at: beats(1), duration: beats(1, 2), output: 0, value: "b" },
  ])
}

test "a fill that's armed for the bar waits for one after a jump, and then plays whole" {
  var song = plain_scheduler()
  song.launch_once(fill(), :next_bar)
  song.jump(beats(5), :now)
  song.play(0s)
  expect heard(song.release(20s)) == "+a@3 -a@3.5 +b@4 -b@4.5"
}

test "an armed fill waits for the kind of line that it was launched for" {
  (when, expected) = each((When.next_beat, "a@0.5 b@1.5"), (When.now, "a@0 b@1"))
  var song = plain_scheduler()
  song.launch_once(fill(), when)
  song.jump(beats(11, 2), :now)
  song.play(0s)
  expect starts(song.release(20s)) == expected
}

test "an armed fill starts at once if the playhead is back on a line" {
  var song = plain_scheduler()
  song.launch_once(fill(), :next_bar)
  song.jump(beats(5), :now)
  song.jump(beats(8), :now)
  song.play(0s)
  expect starts(song.release(20s)) == "a@0 b@1"
}

test "a fill that's launched on the line of a pause waits after a jump too" {
  var song = plain_scheduler()
  song.play(0s)
  expect song.release(1.5s).is_empty()
  song.launch_once(fill(), :next_bar)
  song.pause(:next_bar)
  expect song.release(6s).is_empty()
  song.jump(beats(9), :now)
  song.play(6s)
  expect starts(song.release(20s)) == "a@9 b@10"
}

test "an armed fill waits if a new map takes its line away" {
  var song = plain_scheduler()
  song.jump(beats(4), :now)
  song.launch_once(fill(), :next_bar)
  song.set_map(SongMap.new(60, beats(3)))
  song.play(0s)
  expect starts(song.release(20s)) == "a@2 b@3"
}

test "a fill that's made to wait can be stopped by its id" {
  var song = plain_scheduler()
  id = song.launch_once(fill(), :next_bar)
  song.jump(beats(5), :now)
  song.play(0s)
  expect song.release(1s).is_empty()
  song.stop(id, :now)
  expect song.release(20s).is_empty()
}

test "while the song plays, a fill that's launched before a jump on its line covers the jump" {
  var song = plain_scheduler()
  song.play(0s)
  expect song.release(1.5s).is_empty()
  song.launch_once(fill(), :next_bar)
  song.jump(beats(31), :next_bar)
  expect starts(song.release(20s)) == "a@4 b@5"
}

test "a fill that has begun plays straight through a pause and a jump" {
  var song = plain_scheduler()
  song.launch_once(fill(), :next_bar)
  song.play(0s)
  expect starts(song.release(0.75s)) == "a@0"
  song.pause(:now)
  song.jump(beats(5), :now)
  song.play(2s)
  expect starts(song.release(20s)) == "b@2.25"
}

test "a pattern has begun once the song has played any of it, even a rest" {
  var song = plain_scheduler()
  song.launch_once(Pattern.new(beats(2), [note("a", 1)]), :next_bar)
  song.play(0s)
  expect song.release(0.25s).is_empty()
  song.pause(:now)
  song.jump(beats(5), :now)
  song.play(2s)
  expect starts(song.release(20s)) == "a@2.75"
}

test "a call of play while the song plays makes nothing wait" {
  var song = plain_scheduler()
  song.play(0s)
  song.launch_once(fill(), :next_bar)
  song.jump(beats(5), :next_bar)
  song.play(0s)
  expect starts(song.release(20s)) == "a@0 b@1"
}

test "patterns that are made to wait keep their order, behind those that were waiting" {
  var song = plain_scheduler()
  song.launch_once(letters("a"), :next_bar)
  song.launch_once(letters("b"), :next_beat)
  song.launch_once(letters("c"), :next_bar)
  song.jump(beats(15, 2), :now)
  song.launch_once(letters("d"), :next_bar)
  song.play(0s)
  expect starts(song.release(20s)) == "d@0.5 a@0.5 b@0.5 c@0.5"
}

test "a fill that's made to wait behind a jump is judged by where that lands" {
  var song = plain_scheduler()
  song.launch_once(fill(), :next_bar)
  song.jump(beats(5), :now)
  song.jump(beats(31), :next_bar)
  song.play(0s)
  expect starts(song.release(20s)) == "a@4 b@5"
}

test "a fill that's made to wait in a loop with no bar line starts at the turn" {
  var song = plain_scheduler()
  song.launch_once(fill(), :next_bar)
  song.set_loop(beats(5), beats(7))
  song.jump(beats(5), :now)
  song.play(0s)
  expect starts(song.release(20s)) == "a@2 b@3"
}

test "a fill that's paused at the turn of a loop with no bar line waits for the next turn" {
  var song = plain_scheduler()
  song.set_loop(beats(1), beats(3))
  song.play(0s)
  expect song.release(1.5s).is_empty()
  song.launch_once(fill(), :next_bar)
  song.pause(:next_bar)
  expect song.release(6s).is_empty()
  song.play(6s)
  expect starts(song.release(20s)) == "a@8 b@9"
}
