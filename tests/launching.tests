import downbeat { Pattern, Scheduler, SongMap, When, beats }
import ./helpers { heard, letters, note, plain_scheduler, starts }

test "a pattern is launched now, or on the next beat or bar, and repeats" {
  (when, expected) = each(
    (When.now, "a@1.5 b@2.5 c@3.5 a@4.5"),
    (When.next_beat, "a@2 b@3 c@4 a@5"),
    (When.next_bar, "a@4 b@5"),
  )

  var song = plain_scheduler()
  song.play(0s)
  _ = song.release(1.5s)
  song.launch(letters("abc"), when)
  expect starts(song.release(5.25s)) == expected
}

test "a launch before playing begins is on the first bar" {
  var song = plain_scheduler()
  song.launch_once(letters("ab"), :next_bar)
  song.play(0s)
  expect heard(song.release(1m)) == "+a@0 -a@1 +b@1 -b@2"
}

test "a bar is too late once the slowest output may have had it" {
  (asked_at, expected) = each((4s, "a@4.5"), (4s + 1us, "a@8.5"))
  var song = Scheduler<Text>.new(SongMap.new(60, beats(4)), [0s, 400ms], 100ms)
  song.play(0s)
  _ = song.release(asked_at)
  song.launch_once(letters("a"), :next_bar)
  expect starts(song.release(1m)) == expected
}

test "the next bar follows the map's bar lengths" {
  var map = SongMap.new(60, beats(4))
  map.set_bar_length(beats(4), beats(7, 2))
  var song = Scheduler<Text>.new(map, [0s], 0s)
  song.play(0s)
  _ = song.release(5s)
  song.launch_once(letters("a"), :next_bar)
  expect starts(song.release(1m)) == "a@7.5"
}

test "one pattern replaces another on the bar line, with no gap or overlap" {
  var song = plain_scheduler()
  pad = song.launch(Pattern.new(beats(4), [note("pad", 0, duration: 6)]), :now)
  song.play(0s)
  expect heard(song.release(1s)) == "+pad@0"
  song.launch_once(letters("a"), :next_bar)
  song.stop(pad, :next_bar)
  expect heard(song.release(1m)) == "-pad@4 +a@4 -a@5"
}

test "a stop calls off a launch that's still waiting" {
  var song = plain_scheduler()
  song.play(0s)
  _ = song.release(1.5s)
  song.stop(song.launch(letters("a"), :next_bar), each(When.all))
  expect song.release(1m).is_empty()
}

test "a note that outlasts its pattern can still be stopped, once" {
  var song = plain_scheduler()
  gong = song.launch_once(Pattern.new(beats(1), [note("gong", 0, duration: 30)]), :now)
  song.play(0s)
  expect heard(song.release(5s)) == "+gong@0"
  song.stop(gong, :now)
  song.stop(gong, :next_bar)
  expect heard(song.release(1m)) == "-gong@5"
}

test "a pause ends the notes, and playing carries on from there" {
  var song = plain_scheduler()
  song.launch(letters("abc"), :now)
  song.play(0s)
  expect heard(song.release(1.5s)) == "+a@0 -a@1 +b@1"
  song.pause(:now)
  expect not song.is_idle()
  expect heard(song.release(10s)) == "-b@1.5"
  expect song.is_idle()
  song.play(20s)
  expect heard(song.release(22s)) == "+c@20.5 -c@21.5 +a@21.5"
}

test "a fast output still gets the beat that a slow one had before the pause" {
  var song = Scheduler<Text>.new(SongMap.new(60, beats(4)), [0s, 400ms], 100ms)
  song.launch(Pattern.new(beats(1), [note("drum", 0), note("lamp", 0, output: 1)]), :now)
  song.play(0s)
  expect heard(song.release(100ms)) == "+lamp@0.5"
  song.pause(:now)
  expect heard(song.release(1s)) == "-lamp@0.6 +drum@0.5 -drum@0.6"
}

test "playing calls off a pause that's still waiting" {
  var song = plain_scheduler()
  song.play(0s)
  _ = song.release(1s)
  song.pause(:next_bar)
  song.play(1s)
  _ = song.release(1m)
  expect song.is_playing
}
