# Reviews

## 2027-01-08, at 1f9ae71
**No bug found.**

Tried, from a separate project that adds the package:
- README.md's three examples, which print what it says.
- 3,200 random sessions of 120 calls, with a record as the events' value, against a new model that
  plays tick by tick in exact fractions. They had every command and question, changes of delay,
  bars and loops down to one tick, many ticks in one microsecond, a clock that goes back, and the
  ends of the timeline and of the clock. All of about a million messages agreed, as did the answers
  within the model's reach of 500 ticks ahead.
- A loop for 24 hours of clock time, with a new delay, a release and a question every 10 ms. It
  didn't drift or slow down. A release that was eight hours late gave 115,203 messages in 15 ms.

### For the owner to decide
README.md or NOTES.md allows each of these, but it could hurt a user. Worst first. Unless it says
otherwise, each has the ticket's setup: 60 beats a minute, delays of 0.1 s and 0.75 s, a lookahead
of 0.25 s, and `play` at -1 s.

1. **A mistyped delay can't be taken back after one release.** Release at 0.5 s, set output 1 to
   200 s in place of 200 ms, release at 0.51 s, and correct it. That release gives 399 messages, all
   to send at 0.75 s, where README.md warns of "a few". Output 1 then gets nothing until 200.8 s.
   After `pause(:now)`, output 0 plays on until 200 s too, and only a new scheduler stops it. The
   burst has no limit: a delay of 24 hours gives 172,802 messages. Should a large step be refused,
   or should README.md tell callers to limit it?
2. **An ordinary longer delay can swallow a note.** At 120 beats a minute, with a lookahead of 50 ms,
   play a 1/8-beat note on every 1/4 beat, with beat 0 heard at 0 s. Release at 1 s, and go from
   10 ms to 250 ms, as for wireless headphones. The note for 1.125 s has its start and its ending
   both sent at 1.05 s, so it has no length, and the next starts 50 ms late. The ticket says that no
   note is cut short and no time of hearing changes. This is NOTES.md's first open question.
3. **A loop that's set on its own end is passed by.** Pause at the next bar, which is beat 4, call
   `set_loop(0, beats(4))` and resume. The song plays on past beat 12, with no warning. Pausing to
   loop the bar just heard is a natural thing to do at a sound check.
4. **A new map can leave a repeating pattern off the bar.** Launch a four-beat pattern on the bar,
   release at 4.5 s, and set a map whose first bar has three beats. Bars now start at 7 s and 11 s,
   but the pattern starts at 8 s and 12 s.
5. **A shorter delay doesn't bring `play` forward at once.** Before any play, release at 0 s and set
   output 1 to 0 s. `play(0s)` answers 1 s, where the present delays would give 0.35 s. This is
   NOTES.md's second open question.
6. **Waiting tempo commands pile up during a pause.** Paused off the beat, call
   `set_tempo(…, :next_beat)` 10,000 times, as a slider might in three minutes of frames. After
   `play`, a question takes 100 ms until they've run.
