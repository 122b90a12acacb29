import downbeat {
  EmptyLoop, Event, NoSuchOutput, Pattern, Scheduler, SongMap, StartsTooLate, UnknownOutput, beats,
}
import ./helpers { heard, letters, note, plain_scheduler, starts }

test "a message is released once, as it enters the window" {
  var song = Scheduler<Text>.new(SongMap.new(120, beats(4)), [0s], lookahead: 100ms)
  song.place(letters("ab"), at: 0)
  expect song.release(9s).is_empty()
  expect song.play(10s) == 10.1s
  expect song.release(10s).is_empty()
  expect heard(song.release(10s + 1us)) == "+a@10.1"
  expect song.release(10.5s).is_empty()
  expect heard(song.release(10.5s + 1us)) == "-a@10.6 +b@10.6"
}

test "outputs with different delays are sent apart, and heard together" {
  var song = Scheduler<Text>.new(SongMap.new(60, beats(4)), [10ms, 400ms], lookahead: 100ms)
  song.place(Pattern.new(beats(1), [note("drum", 0), note("lamp", 0, output: 1)]), at: 0)
  song.play(0s)

  early = song.release(390ms)
  expect heard(early) == "+lamp@0.5" and early[0].send_at == 100ms
  late = song.release(391ms)
  expect heard(late) == "+drum@0.5" and late[0].send_at == 490ms
}

test "a late call catches up, and a clock that goes back repeats nothing" {
  var song = plain_scheduler()
  song.place(letters("abcd"), at: 0)
  song.play(0s)
  expect starts(song.release(2.5s)) == "a@0 b@1 c@2"
  expect song.release(1s).is_empty() and song.release(2.5s).is_empty()
  expect heard(song.release(1h)) == "-c@3 +d@3 -d@4"
}

test "a note is held across the map's changes of tempo" {
  var map = SongMap.new(60, beats(4))
  map.set_tempo(beats(1), 120)
  map.set_tempo(beats(2), 30)
  var song = Scheduler<Text>.new(map, [0s], 0s)
  song.place(Pattern.new(beats(1), [note("pad", 0, duration: 3)]), at: 0)
  song.play(0s)
  expect heard(song.release(1m)) == "+pad@0 -pad@3.5"
}

test "a placed pattern repeats to fill its length" {
  var song = plain_scheduler()
  song.place(letters("ab"), at: beats(3), length: beats(5))
  song.play(0s)
  expect starts(song.release(1m)) == "a@3 b@4 a@5 b@6 a@7"
}

test "a pattern's repeats go by its length in ticks" {
  tiny = beats(1, 1024)
  (length, count) = each((beats(1), 1025), (tiny * 1024, 1024))
  var song = plain_scheduler()
  song.place(Pattern.new(tiny, [note("a", 0, duration: 0)]), at: 0, length)
  song.play(0s)
  expect song.release(2s).count(message => message.edge is :start) == count
}

test "a note rings on past its pattern's end, and past the length that it's placed with" {
  var song = plain_scheduler()
  song.place(Pattern.new(beats(2), [note("a", 0, duration: 4)]), at: 0, length: beats(3))
  song.play(0s)
  expect heard(song.release(60s)) == "+a@0 +a@2 -a@4 -a@6"
}

test "a pattern that's placed under the playhead plays what's left of it" {
  var song = plain_scheduler()
  song.play(0s)
  _ = song.release(1.5s)
  song.place(letters("abcd"), at: 0)
  expect starts(song.release(1m)) == "c@2 d@3"
}

test "playing twice doesn't shift the music" {
  var song = plain_scheduler()
  song.place(letters("ab"), at: 0)
  song.play(0s)
  song.play(5s)
  expect starts(song.release(1m)) == "a@0 b@1"
}

test "while playing, play returns when the playhead will be heard, however late it's called" {
  var song = Scheduler<Text>.new(SongMap.new(60, beats(4)), [400ms], lookahead: 100ms)
  expect song.play(0s) == 0.5s
  _ = song.release(2s)
  expect song.play(each(1s, 2s, 30s)) == 2.5s
}

test "play doesn't resume in time that has been released, even if the clock has gone back" {
  var song = plain_scheduler()
  song.place(letters("a"), at: 0)
  _ = song.release(10s)
  expect song.play(3s) == 10s
  expect starts(song.release(1m)) == "a@10"
}

test "a pattern with an unknown output is refused whole" {
  var song = plain_scheduler()
  pattern = Pattern.new(beats(2), [note("a", 0), note("b", 1, output: 1)])
  expect song.place(pattern, at: 0) fails UnknownOutput { output: 1 }
  song.play(0s)
  expect song.release(1m).is_empty()
}

test "failures say what was wrong" {
  expect "{UnknownOutput { output: 3 }}" == "an event is for output 3, which wasn't given a delay"
  expect "{NoSuchOutput { output: 3 }}" == "there's no output 3 to set the delay of"
  expect "{StartsTooLate { index: 2 }}" == "event 2 doesn't start before its pattern's end"
  expect "{EmptyLoop {}}" == "a loop has to end after it starts"
}

test "a refused delay and a refused question each say what the limit is" {
  var song = plain_scheduler(), errors = List<Text>()
  song.play(0s)
  song.set_delay(0, 6s) catch e { errors.push("{e}") }
  _ = song.release(30s)
  _ = song.what_is_heard(19s) catch e { errors.push("{e}") }
  expect errors == [
    "a delay of 6s is over this scheduler's limit of 5s",
    "what was heard before 20s has been forgotten",
  ]
}

test "a note in MIDI's 1,024ths ends before the one that touches it starts" {
  var song = Scheduler<Text>.new(SongMap.new(120, beats(4)), [0s], lookahead: 0s)
  legato = Pattern<Text>.new(beats(1), [
    Event { at: beats(12, 1024), duration: beats(171, 1024), output: 0, value: "a" },
    Event { at: beats(183, 1024), duration: beats(4), output: 0, value: "b" },
  ])

  song.place(legato, at: 0)
  song.play(0s)
  expect heard(song.release(1s)) == "+a@0.005859 -a@0.089355 +b@0.089355"
}
