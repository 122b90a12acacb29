// A jump or a tempo command calls off the older ones of its kind that are still waiting.
// Each song here gets under way with its playhead at beat 1 1/2.

import downbeat { Pattern, Scheduler, Tempo, beats }
import ./helpers { delayed_scheduler, heard, note, under_way }

// A few ticks share each microsecond, so what_is_heard is just past the beat.
fn hears(song: Scheduler<Text>, beat: Int, at: Duration, tempo: Tempo = 60) -> Bool {
  answer = song.what_is_heard(at)
  song.when_played(beats(beat), from: at) == at
    and beats(beat) <= answer.position < beats(beat) + 10
    and answer.tempo == tempo
}

test "a jump during a pause calls off an older one, though it lands on that one's line" {
  var song = under_way(0.5s)
  song.jump(beats(32), :next_bar)
  song.pause(:now)
  song.jump(0, :now)
  expect song.what_is_heard(3s).position == 0 and not song.what_is_heard(3s).is_playing

  _ = song.release(5s)
  expect song.play(5s) == 6s
  expect hears(song, beat: 5, at: 11s)
}

test "a tempo for the next beat calls off an older one for the next bar" {
  var song = under_way(0.5s)
  song.set_tempo(90, :next_bar)
  song.set_tempo(120, :next_beat)
  if each(false, true) { _ = song.release(5s) }
  expect hears(song, beat: 8, at: 5s, tempo: 120)
}

test "going back to the map calls off an older tempo" {
  var song = under_way(0.5s)
  song.set_tempo(90, :next_bar)
  song.follow_map(:now)
  if each(false, true) { _ = song.release(5s) }
  expect hears(song, beat: 5, at: 5s, tempo: 60)
}

test "tempos that fall due in the order given all happen" {
  var song = under_way(0.5s)
  song.set_tempo(120, :next_beat)
  song.set_tempo(30, :next_bar)
  if each(false, true) { _ = song.release(5s) }
  expect hears(song, beat: 3, at: 2.5s, tempo: 120)
  expect hears(song, beat: 5, at: 5s, tempo: 30)
}

test "a jump doesn't call off a tempo" {
  var song = under_way(0.5s)
  song.set_tempo(120, :next_bar)
  song.jump(beats(17), :next_beat)
  if each(false, true) { _ = song.release(6s) }
  expect hears(song, beat: 20, at: 5s, tempo: 120)
  expect hears(song, beat: 22, at: 6s, tempo: 120)
}

test "a jump to where the playhead is calls off an older one, and ends no note" {
  var song = delayed_scheduler()
  song.place(Pattern.new(beats(8), [note("pad", 0, duration: 8)]), at: 0)
  song = under_way(0.5s, song)
  song.jump(beats(32), :next_bar)
  song.jump(song.position, :now)
  expect heard(song.release(10s)) == "-pad@8"
  expect hears(song, beat: 10, at: 10s)
}

test "a loop's turn calls off no jump" {
  var song = under_way(0.5s)
  song.set_loop(0, beats(2))
  song.jump(beats(32), :next_bar)
  if each(false, true) { _ = song.release(3s) }
  expect hears(song, beat: 33, at: 3s)
}
