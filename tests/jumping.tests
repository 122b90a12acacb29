import downbeat { Pattern, beats }
import ./helpers { heard, letters, note, plain_scheduler, starts }

test "a jump ends a placed note, and doesn't start one that it lands inside" {
  var song = plain_scheduler()
  song.place(Pattern.new(beats(16), [note("a", 0, 8), note("b", 8, 4), note("c", 12)]), at: 0)
  song.play(0s)
  expect heard(song.release(1s)) == "+a@0"
  song.jump(beats(10), :next_bar)
  expect heard(song.release(1m)) == "-a@4 +c@6 -c@7"
}

test "a jump plays the beat that it lands on, and not the one that it leaves" {
  var song = plain_scheduler()
  song.place(letters("abcd"), at: 0)
  song.play(0s)
  expect starts(song.release(1.5s)) == "a@0 b@1"
  song.jump(0, :next_beat)
  expect starts(song.release(1m)) == "a@2 b@3 c@4 d@5"
}

test "a launched pattern doesn't notice a jump from bar line to bar line" {
  var song = plain_scheduler()
  song.launch(Pattern.new(beats(8), [note("pad", 0, duration: 7)]), :now)
  song.play(0s)
  _ = song.release(1s)
  song.jump(beats(40), :next_bar)
  expect heard(song.release(9s)) == "-pad@7 +pad@8"
}

test "after any other jump, a launched pattern is still in step with the bar" {
  var song = plain_scheduler()
  song.launch(letters("abcdefgh"), :now)
  song.play(0s)
  _ = song.release(5.25s)
  song.jump(0, :now)
  expect heard(song.release(7s)) == "-f@5.25 +e@5.25 -e@6.25 +f@6.25"
}

test "a pattern that's launched along with a jump starts from its beginning" {
  var song = plain_scheduler()
  song.play(0s)
  _ = song.release(1.5s)
  song.launch(letters("abcd"), :next_beat)
  song.jump(0, :next_beat)
  expect starts(song.release(4s)) == "a@2 b@3"
}

test "a pattern that's launched for the bar is in step with it after a jump, even before playing" {
  var song = plain_scheduler()
  song.launch(letters("abcd"), :next_bar)
  song.jump(beats(5), :now)
  song.play(0s)
  expect starts(song.release(4s)) == "b@0 c@1 d@2 a@3"
}

test "a pattern that's launched once isn't replayed by a jump" {
  var song = plain_scheduler()
  song.launch_once(letters("abc"), :now)
  song.play(0s)
  _ = song.release(1.5s)
  song.jump(0, :now)
  expect heard(song.release(1m)) == "-b@2 +c@2 -c@3"
}

test "the end of the timeline pauses the song, and ends its notes" {
  var song = plain_scheduler()
  song.jump(beats(100_000_000_000 - 1), :now)
  song.launch(Pattern.new(beats(1), [note("last", 0, duration: 100_000_000_000)]), :now)
  song.play(0s)
  expect heard(song.release(1m)) == "+last@0 -last@1"
  expect song.is_idle()
}

test "hundreds of jumps don't drift" {
  var song = plain_scheduler()
  song.set_tempo(70, :now)
  song.place(letters("a"), at: 0)
  song.play(0s)

  // A beat takes 6/7 of a second, and each call comes in the middle of one.
  for beat in 0..700 {
    _ = song.release(6s * (2 * beat + 1) / 14)
    song.jump(0, :next_beat)
  }

  expect starts(song.release(601s)) == "a@600"
}
