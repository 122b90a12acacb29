import downbeat { EmptyLoop, Pattern, Position, Scheduler, SongMap, beats }
import ./helpers { delayed_scheduler, heard, letters, note, plain_scheduler, starts, under_way }

test "one call can cover several laps, and none plays the loop's end" {
  var song = plain_scheduler()
  song.place(letters("abcd"), at: 0)
  song.set_loop(beats(1), beats(3))
  song.play(0s)
  expect starts(song.release(6.5s)) == "a@0 b@1 c@2 b@3 c@4 b@5 c@6"
  song.clear_loop()
  expect starts(song.release(1m)) == "d@7"
}

test "a placed note ends where the loop turns, and a launched one rings on" {
  var song = plain_scheduler()
  song.place(Pattern.new(beats(8), [note("placed", 3, duration: 3)]), at: 0)
  song.launch(Pattern.new(beats(8), [note("live", 3, duration: 3)]), :now)
  song.set_loop(0, beats(4))
  song.play(0s)
  expect heard(song.release(9s)) == "+placed@3 +live@3 -placed@4 -live@6 +placed@7 -placed@8"
}

test "a pattern of two bars alternates them in a loop over half a bar" {
  var song = plain_scheduler()
  song.launch(letters("abcdefgh"), :now)
  song.set_loop(beats(2), beats(4))
  song.play(0s)
  expect starts(song.release(7.5s)) == "a@0 b@1 c@2 d@3 g@4 h@5 c@6 d@7"
}

test "the next bar is the next that's played, or the turn if the loop has none" {
  (start, expected) = each((3, "a@8"), (4, "a@7"), (5, "a@7"))
  var song = plain_scheduler()
  song.set_loop(beats(start), beats(7))
  song.play(0s)
  _ = song.release(5.5s)
  song.launch_once(letters("a"), :next_bar)
  expect starts(song.release(1m)) == expected
}

test "a pattern that's launched at the turn of a loop with no bar line is in step with the bar" {
  var song = plain_scheduler()
  song.set_loop(beats(2), beats(4))
  song.play(0s)
  _ = song.release(2.5s)
  song.launch(letters("abcd"), :next_bar)
  expect starts(song.release(4.5s)) == "c@4"
  song.clear_loop()
  expect starts(song.release(8s)) == "d@5 a@6 b@7"
}

test "a jump to the loop's end leaves the loop" {
  var song = plain_scheduler()
  song.place(letters("abcde"), at: 0)
  song.set_loop(0, beats(4))
  song.play(0s)
  _ = song.release(6.5s)
  song.jump(beats(4), :next_bar)
  expect starts(song.release(1m)) == "d@7 e@8"
}

test "a loop that's set with the playhead on its end doesn't turn" {
  var song = plain_scheduler()
  song.place(letters("abcd"), at: 0)
  song.play(0s)
  expect starts(song.release(0.5s)) == "a@0"
  song.pause(:next_beat)
  _ = song.release(2s)
  song.set_loop(0, beats(1))
  song.play(2s)
  expect starts(song.release(1m)) == "b@2 c@3 d@4"
}

// This is README.md's way to loop the bar that's being heard.
fn loop_now(edit song: Scheduler<Text>, start: Position, end: Position) {
  song.set_loop(start, end)
  if song.position >= end {
    song.jump(start + (song.position - end) % (end - start), :now)
  }
}

test "a bar that the playhead has left only loops if it jumps back" {
  var song = delayed_scheduler([0.75s])
  song.place(letters("abcdefgh"), at: 0)
  song.play(-1s)
  expect starts(song.release(3.2s)) == "a@0 b@1 c@2 d@3 e@4"

  var plain = copy song
  plain.set_loop(0, beats(4))
  expect starts(plain.release(8.5s)) == "f@5 g@6 h@7"
  loop_now(edit song, 0, beats(4))
  expect starts(song.release(8.5s)) == "b@5 c@6 d@7 a@8 b@9"
}

test "the same jump loops a bar that the song has paused at the end of" {
  var song = delayed_scheduler([0.75s])
  song.place(letters("abcdefgh"), at: 0)
  song = under_way(0.5s, song)
  song.pause(:next_bar)
  _ = song.release(9s)
  loop_now(edit song, 0, beats(4))
  song.play(9s)
  expect starts(song.release(13.5s)) == "a@10 b@11 c@12 d@13 a@14"
}

test "after a jump out of a loop with no bar line, a command waits for the bar again" {
  var song = plain_scheduler()
  song.set_loop(beats(1), beats(3))
  song.play(0s)
  _ = song.release(2.5s)
  song.jump(beats(9), :next_beat)
  song.launch_once(letters("a"), :next_bar)
  expect starts(song.release(1m)) == "a@6"
}

test "an empty loop is refused, and the old one stays" {
  var song = plain_scheduler()
  song.set_loop(0, beats(4))
  expect song.set_loop(beats(2), beats(each(1, 2))) fails EmptyLoop {}
  expect song.loop_region?.end == beats(4)
}

test "thousands of laps through two awkward tempos don't drift" {
  var map = SongMap.new(70, beats(4))
  map.set_tempo(beats(1), 130)
  var song = Scheduler<Text>.new(map, [0s], 0s)
  song.place(letters("a"), at: 0)
  song.set_loop(0, beats(2))
  song.play(0s)

  // A lap takes 6/7 + 6/13 seconds, so 9,100 of them take 12,000.
  laps = song.release(12_001s).filter(message => message.edge is :start)
  expect laps.size == 9101 and laps[9100].heard_at == 12_000s
}

test "a loop that ends with the timeline only turns if it's played up to there" {
  end = beats(100_000_000_000)
  (from, expected) = each((end - beats(1), "a@1"), (end, ""))
  var song = plain_scheduler()
  song.place(letters("a"), at: 0)
  song.set_loop(0, end)
  song.jump(from, :now)
  song.play(0s)
  expect starts(song.release(1m)) == expected
  expect song.is_idle() == (from == end)
}
