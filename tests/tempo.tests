import downbeat { Pattern, Scheduler, SongMap, beats }
import ./helpers { ages, heard, letters, note, plain_scheduler, starts }

test "a new tempo begins where the released window ends" {
  var song = Scheduler<Text>.new(SongMap.new(60, beats(4)), [0s], lookahead: 2s)
  song.place(letters("abcd"), at: 0)
  song.play(-2s)
  expect starts(song.release(-0.5s)) == "a@0 b@1"
  song.set_tempo(600, :now)
  expect starts(song.release(1m)) == "c@1.55 d@1.65"
}

test "a new tempo doesn't move a beat that only the slow output has had" {
  var song = Scheduler<Text>.new(SongMap.new(60, beats(4)), [0s, 1s], lookahead: 0s)
  song.launch(Pattern.new(beats(1), [note("drum", 0), note("lamp", 0, output: 1)]), :now)
  song.play(-1s)
  expect starts(song.release(0.5s)) == "lamp@0 drum@0 lamp@1"
  song.set_tempo(30, :now)
  expect starts(song.release(3s)) == "drum@1 lamp@2.5 drum@2.5"
}

test "a note that's sounding keeps its length in beats" {
  var song = plain_scheduler()
  song.place(Pattern.new(beats(8), [note("pad", 0, duration: 8)]), at: 0)
  song.play(0s)
  expect heard(song.release(1s)) == "+pad@0"
  song.set_tempo(120, :next_bar)
  expect heard(song.release(1m)) == "-pad@6"
}

test "a tempo is held round a loop, until the map is followed again" {
  var song = plain_scheduler()
  song.place(letters("ab"), at: 0)
  song.set_loop(0, beats(2))
  song.play(0s)
  _ = song.release(0.5s)
  song.set_tempo(120, :next_beat)
  expect starts(song.release(2.25s)) == "b@1 a@1.5 b@2"
  song.follow_map(:next_beat)
  expect starts(song.release(4s)) == "a@2.5 b@3.5"
}

test "the most extreme tempos and clocks don't overflow" {
  (tempo, notes) = each((downbeat.Tempo(0.1), 1), (downbeat.Tempo(1_000_000), 100))
  var song = Scheduler<Text>.new(SongMap.new(tempo, beats(4)), [0s, ages], lookahead: ages)
  song.launch(Pattern.new(beats(1_000_000_000), [note("a", 0)]), :now)
  song.play(-ages)
  expect song.release(ages).size == 2 * notes
}

test "every decimal place of a tempo counts, whether it's held or in the map" {
  var map = SongMap.new(60, beats(4)), song = plain_scheduler()
  map.set_tempo(0, 133.333333)
  match each(0..3) {
    0 => song.set_tempo(133.333333, :now)
    1 => song.set_map(map)
    else => song = Scheduler.new(SongMap.new(133.333333, beats(4)), [0s], 0s)
  }

  // This many beats take a million minutes.
  song.place(letters("a"), at: beats(133_333_333))
  song.play(0s)
  expect song.tempo() == 133.333333
  expect song.release(1_000_001m)[0].heard_at == 1_000_000m
}
