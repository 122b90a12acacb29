# Reviews

## 2027-01-08, at 1f9ae71
**No bug found.**

Tried, from a separate project that adds the package:
- README.md's three examples, which print what it says.
- 3,200 random sessions of 120 calls, with a record as the events' value, against a new model that
  plays tick by tick in exact fractions. They had every command and question, changes of delay,
  bars and loops down to one tick, many ticks in one microsecond, a clock that goes back, and the
  ends of the timeline and of the clock. All of about a million messages agreed, as did the answers
  within the model's reach of 500 ticks ahead.
- A loop for 24 hours of clock time, with a new delay, a release and a question every 10 ms. It
  didn't drift or slow down. A release that was eight hours late gave 115,203 messages in 15 ms.

### For the owner to decide
README.md or NOTES.md allows each of these, but it could hurt a user. Worst first. Unless it says
otherwise, each has the ticket's setup: 60 beats a minute, delays of 0.1 s and 0.75 s, a lookahead
of 0.25 s, and `play` at -1 s.

1. **A mistyped delay can't be taken back after one release.** Release at 0.5 s, set output 1 to
   200 s in place of 200 ms, release at 0.51 s, and correct it. That release gives 399 messages, all
   to send at 0.75 s, where README.md warns of "a few". Output 1 then gets nothing until 200.8 s.
   After `pause(:now)`, output 0 plays on until 200 s too, and only a new scheduler stops it. The
   burst has no limit: a delay of 24 hours gives 172,802 messages. Should a large step be refused,
   or should README.md tell callers to limit it?
2. **An ordinary longer delay can swallow a note.** At 120 beats a minute, with a lookahead of 50 ms,
   play a 1/8-beat note on every 1/4 beat, with beat 0 heard at 0 s. Release at 1 s, and go from
   10 ms to 250 ms, as for wireless headphones. The note for 1.125 s has its start and its ending
   both sent at 1.05 s, so it has no length, and the next starts 50 ms late. The ticket says that no
   note is cut short and no time of hearing changes. This is NOTES.md's first open question.
3. **A loop that's set on its own end is passed by.** Pause at the next bar, which is beat 4, call
   `set_loop(0, beats(4))` and resume. The song plays on past beat 12, with no warning. Pausing to
   loop the bar just heard is a natural thing to do at a sound check.
4. **A new map can leave a repeating pattern off the bar.** Launch a four-beat pattern on the bar,
   release at 4.5 s, and set a map whose first bar has three beats. Bars now start at 7 s and 11 s,
   but the pattern starts at 8 s and 12 s.
5. **A shorter delay doesn't bring `play` forward at once.** Before any play, release at 0 s and set
   output 1 to 0 s. `play(0s)` answers 1 s, where the present delays would give 0.35 s. This is
   NOTES.md's second open question.
6. **Waiting tempo commands pile up during a pause.** Paused off the beat, call
   `set_tempo(…, :next_beat)` 10,000 times, as a slider might in three minutes of frames. After
   `play`, a question takes 100 ms until they've run.

## 2027-01-08, at 70d3bdd
**One bug found.** This review looked where the last one didn't, from separate projects that add
the package.

### Bug: a program that imports the package can't be released, with any value tried but Int
- **Input.** Run `stet new app tool`, and in app, `stet add PATH/TO/THIS/FOLDER music/downbeat`.
  Empty src/ and test/, save README.md's first example as src/main.stet, and run `stet release`.
- **The right answer.** It builds out/main. SPEC.md asks for "a package that other programs import",
  README.md says that a value can be a type of your own, and the example has no claim of its own.
- **What it did.** After about 100 s, nothing is built, and `stet prove --thorough` fails there too:
  ```
  The release wasn't built.
  release: FAILED: the claim at deps/music.downbeat/src/scheduler_lemmas.stet:87 isn't proved.
  ```
- **How far it goes.** The same happens with each program in demo/, moved to a project of its own,
  and with a ten-line program whose value is Text, a record, a variant, a `List<u8>` or a Map. With
  Int, that program is released, in 212 s. It didn't help to copy proofs/found/ across, or to mark
  the package `trusted`.
- **Why it's easy to miss.** `stet check` and `stet build` pass in the importing project, and the
  program runs. Inside this project, `stet release` and `stet release demo/main.stet` both pass.

### Also tried, with no bug found
- Values that are a NaN, an optional, an array, a variant, a Map, a Frozen, a function or a Pattern.
- A show of 100 hours at 16 ms a frame, with new maps of 1,000 tempos, launches, stops, jumps,
  pauses and new delays throughout. None of its 11 million messages was left without its pair. It
  used 14 MB, as one hour did, and didn't slow down.
- Runs of 10,000 touching notes, in MIDI's units. With 96, 480 or 960 to the beat, none overlapped.
- Setting 100,000 tempos from last to first, which takes 1.3 s, against 3 ms from first to last.

### For the owner to decide
These are besides the six above, and have the same setup. README.md, NOTES.md or a function's comment
allows each. Worst first.

1. **Touching notes can overlap by a microsecond, if a beat has 256, 1,000 or 1,024 units.** At 120
   beats a minute, with no delay and beat 0 at 0 s, play a note at `beats(12, 1024)` for
   `beats(171, 1024)`, and the next at `beats(183, 1024)`. The second starts at 89.355 ms, and the
   first ends at 89.356 ms. If they have one pitch, that ending would silence the second. It happened
   to as many as 160 notes in 10,000. Only the comment on `beats` says that it rounds.
2. **A waiting jump or tempo can't be called off, and can override a later command.** Release at
   0.5 s, call `jump(beats(32), :next_bar)`, and then think again with `pause(:now)` and
   `jump(0, :now)`. The song stands at beat 32. Likewise, `set_tempo(90, :next_bar)` and then
   `set_tempo(120, :next_beat)` leave it at 90.
3. **A long event stays off after a pause.** Place a lighting wash of 64 beats at beat 0, pause at
   beat 4 and resume. The lights get nothing for the other 60 beats.
4. **Rewinding doesn't rewind a repeating pattern.** Launch one of four bars, pause at beat 8, jump
   to beat 0 and play. The song starts with the pattern's third bar.
5. **A short bar leaves a repeating pattern off the bar, even after a jump to the start.** Launch a
   four-beat pattern on the bar, in a map with `set_bar_length(beats(6), beats(4))`. Release at 16 s,
   and jump to beat 0 at the next bar. Bars start at 18 s and 22 s, and the pattern at 20 s and 24 s.
6. **Looping the bar that's being heard can silently do nothing.** Release at 3.2 s, and call
   `set_loop(0, beats(4))`. The playhead is already past the end, so at 20 s the song is at beat 20.
   This widens the last review's third point.
