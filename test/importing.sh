#!/bin/sh
# Adds the package to a new project outside this one, as a user would, and releases and runs some
# programs there. This project's own release can pass when theirs doesn't.
#
# An argument is a claim to add to each program. See slow/importing_with_a_claim.sh.
set -eu

own_claim=${1:-}
package=$PWD
scratch=$(mktemp -d)
trap 'rm -rf "$scratch"' EXIT

stet new "$scratch/app" tool empty
cd "$scratch/app"
stet add "$package" music/downbeat
rm -rf src/* test

# Releases the program on standard input, and checks that it prints each of the arguments.
release() {
  { sed 's,^import downbeat,import music/downbeat,'; echo "$own_claim"; } > src/main.stet
  stet release

  # A proof may be found for one type of value and not for another, so it mustn't have needed any.
  if [ -z "$own_claim" ] && ! grep -q '^claims: [0-9]*, not proved here' out/main.report; then
    echo "A program with no claim of its own had to prove the package's."
    exit 1
  fi

  out/main > "$scratch/printed"
  for text in "$@"; do
    grep -qF -- "$text" "$scratch/printed" || { echo "It didn't print: $text"; exit 1; }
  done
}

readme_example() {
  awk -v wanted="$1" '/^```/ { inside = /stet/ && ++seen == wanted; next } inside' "$package/README.md"
}

# A program that makes every call, with values of a type, and an example of one.
every_call() {
  cat <<END
import downbeat { Event, Pattern, Scheduler, SongMap, beats }

pub data Key { pitch: u8, name: Text }
pub type Action = press(Key) | dim(F64) | blackout

fn main() {
  var map = SongMap.new(60, beats(4))
  map.set_tempo(beats(8), 90)
  map.set_bar_length(beats(8), beats(3))

  value: $1 = $2
  riff = Pattern<$1>.new(beats(1), [Event { at: 0, duration: beats(1, 2), output: 0, value }])
  var song = Scheduler<$1>.new(map, [0s], 0s)
  song.set_map(map)
  song.set_delay(0, song.delays()[0])
  song.place(riff, at: 0)
  song.launch_once(riff, :next_beat)
  song.stop(song.launch(riff, :next_bar), :now)
  song.set_loop(0, beats(4))
  song.clear_loop()
  song.set_tempo(song.tempo(), :now)
  song.follow_map(:now)
  song.jump(0, :now)
  song.play(0s)
  _ = (song.what_is_heard(1s), song.when_played(0, 0s), song.nearest_line(1s, beats(1)))
  released = song.release(2s).count(message => message.value == value)
  song.pause(:now)
  Console.print("{released} messages by {song.playhead_time()}, idle: {song.is_idle()}")
}
END
}

# The first example has to print just what README.md shows.
readme_example 1 | release
awk '/^```/ { inside = /text/; next } inside' "$package/README.md" | diff - "$scratch/printed"

readme_example 2 | release "beat 1 comes again at 5s"
readme_example 3 | release "bar 1, beat 3" "beat 1 comes in 1.01s" "-20ms from beat 0"
release "the lights take 700ms" "end: send at 800ms" "there's no output 2" < "$package/demo/calibrate.stet"
release "end drone" < "$package/demo/main.stet"
release "hit: 20ms late for beat 1" < "$package/demo/follow.stet"

played="4 messages by 2s, idle: true"
every_call Int 60 | release "$played"
every_call F64 0.5 | release "$played"
every_call Text '"kick"' | release "$played"
every_call Key 'Key { pitch: 60, name: "C" }' | release "$played"
every_call Action ':dim(0.5)' | release "$played"
every_call 'List<u8>' '[144, 60, 127]' | release "$played"
every_call 'Map<Text, Int>' 'Map.of_pairs([("red", 255)])' | release "$played"
