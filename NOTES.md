# Notes

## Rules that must always hold
tests/rules.tests gives each rule's number beside the tests that check it.

1. Each time an event comes round, I get it exactly once, even if its pattern was made to wait.
2. How I space my releases changes no message, and no answer except by the ten-second limit.
3. No note hangs: every start that I get is followed by exactly one ending, even across a loop, a
   stop or a jump.
4. What I've been given stays true, and so does all that's heard before the playhead's time. A
   command only affects what comes after that, even `play` after a shorter delay.
5. I get each message as soon as its time to be sent is within the lookahead, and no sooner. Nothing
   turns up later for a window that I've already had.
6. Events on the same beat are heard together, whatever their outputs' delays. The exception is a
   message that a longer delay would put in a past window. It's sent as that window ends, and keeps
   its time of hearing, so its device plays it late.
7. Times don't drift, however long it plays and however often it loops or changes tempo.
8. What I ask for at the next beat or bar happens on that beat or bar, and a repeating pattern that
   a jump then moves stays in step with it. There are two exceptions: a loop that has no such line,
   and a command that's called off under rule 9.
9. A jump or tempo command never takes effect after a newer one of its kind has.
10. The answers about what's heard agree with the messages to the microsecond. If I give no more
    commands, what I was told would happen is what happens.
11. Changing an output's delay, with no other command, changes no time at which anything is heard,
    and no other output's messages. If it's refused, or the delay is the same, it changes nothing.
12. Two notes of one pattern that I write to touch never overlap, whatever fraction of a beat
    they're in.

## Other rules
**Commands and loops**
- Commands that wait for the same line happen in the order that they were given. After a jump or a
  loop's turn, the rest are judged by where it landed. So while the song plays, a pattern that's
  launched before a jump on the same line is heard at the moment of the jump, wherever that lands.
- A loop's turn is a jump. It ends the notes of placed patterns, and of a repeating pattern only if
  that has to move to keep its place in the bar.
- In a loop that has no bar line, or no beat, a command that waits for one happens at the turn,
  unless an earlier command jumps away from it. If the song pauses at that turn, a pattern that was
  launched once there is still off its line at `play`, so it waits again.
- A pause still delivers what a slower output has already had, so all outputs stop on the same beat.
- The song pauses at the end of the timeline.

**Patterns and messages**
- A pattern has begun once the song has played through any of it, even a rest. Until then, a
  repeating one that's put in step with its line may come in partway, but one that was launched
  `:now` starts from its beginning.
- A note that runs past the end of its pattern, or of the length that it was placed with, rings on.
- Messages with one `send_at` come oldest occurrence first. So on one output, a note that ends as
  another starts is ended first, and an event with no duration starts and then ends.
- The playhead stops at the first tick that isn't needed yet, which can be a few ticks short of a
  beat that's heard in the same microsecond. A pattern that's launched `:now` there repeats just
  ahead of that beat, so a stop on the line can give its first note, with no length.
- A clock that goes back releases nothing until it has caught up. Meanwhile, starting or resuming
  leaves every output its whole delay after the last window that I've had.

**Questions**
- While the song plays, the position that's heard is the last tick that's heard at or before the
  time. While it's paused, and before it has ever played, it's where the song stands.
- A command shows in the answers from the time at which it's heard, which for one that happens
  during a pause is the playhead's time. Before any `play` or `release`, that's the clock's earliest
  reading.
- A bar that's cut short counts as one.
- A position that the song only reaches in order to jump, turn or pause isn't played.
- The nearest line is judged by rounded times, and a tie goes to the one that's played first, even
  within one microsecond.
- Waiting launches and stops make a question no slower, and memory doesn't grow with the length of
  the show.
