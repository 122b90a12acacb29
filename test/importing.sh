#!/bin/sh
# Adds the package to a new project outside this one, as a user would, and releases and runs some
# programs there. This project's own release can pass when theirs doesn't.
set -eu

package=$PWD
scratch=$(mktemp -d)
trap 'rm -rf "$scratch"' EXIT

stet new "$scratch/app" tool empty
cd "$scratch/app"
stet add "$package" music/downbeat
rm -rf src/* test

# Releases the program on standard input, and checks that it prints each of the arguments.
release() {
  sed 's,^import downbeat,import music/downbeat,' > src/main.stet
  stet release
  out/main > "$scratch/printed"
  for text in "$@"; do
    grep -qF -- "$text" "$scratch/printed" || { echo "It didn't print: $text"; exit 1; }
  done
}

readme_example() {
  awk -v wanted="$1" '/^```/ { inside = /stet/ && ++seen == wanted; next } inside' "$package/README.md"
}

readme_example 1 | release "start kick: send at 240ms" "start flash: send at 600ms"
release "end drone" < "$package/demo/main.stet"
release "hit: 20ms late for beat 1" < "$package/demo/follow.stet"
