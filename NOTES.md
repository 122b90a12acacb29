# Notes

## Rules that must always hold
1. Each time an event comes round, I get it exactly once, and how I space my calls changes nothing
   about what I get or how it's stamped.
2. No note hangs: every start that I get is followed by exactly one ending, even across a loop, a
   stop or a jump.
3. What I've been given stays true. A tempo change, or any other command, only affects what comes
   after it, and nothing turns up later for a window that I've already had.
4. I get each message as soon as its time to be sent is within the lookahead, and no sooner.
5. Events on the same beat are heard together, whatever their outputs' delays. The exception is a
   message that a longer delay would put in a past window. It's sent as that window ends, and keeps
   its time of hearing, so its device plays it late.
6. Times don't drift, however long it plays and however often it loops or changes tempo.
7. What I ask for at the next beat or bar happens on that beat or bar, and a repeating pattern that
   a jump then moves stays in step with it. There are two exceptions: a loop that has no such line,
   and a jump or tempo command that's called off because a newer one of its kind happens first.
8. A pattern that's made to wait loses no event, and gives none twice.
9. The answers about what's heard agree with the messages to the microsecond. If I give no more
   commands, what I was told would happen is what happens.
10. What's heard before the playhead's time never changes, whatever I command later. How I space my
    releases changes no answer, except by the ten-second limit.
11. If I give no other command, changing an output's delay changes no time at which anything is
    heard, and no other output's messages.
12. A change of delay that's refused, or that gives an output the delay that it already has, changes
    nothing.
13. A jump or tempo command never takes effect after a newer one of its kind has.
14. Two notes of one pattern that I write to touch never overlap, whatever fraction of a beat they're
    in.
15. After a shorter delay, `play` doesn't resume before the playhead's time.

## Other rules
- A late call releases all that it missed, with the original times, and with no limit.
- There are two kinds of loop: a repeating pattern, and a repeating region of the song.
- Tempos change in steps, with no ramps.
- Across a jump, a repeating pattern keeps only its place in the bar, so a two-bar one alternates
  its bars in a loop over a bar's second half.
- A new map doesn't move a launched pattern that has begun, even if the bar lines move.
- A jump, a loop's turn or a new map puts a repeating pattern that hasn't begun in step with the
  line that it was launched for, so it may come in partway. A pattern has begun once the song has
  played through any of it, even a rest.
- While the song plays, a launch and then a jump on one line both happen on that line, so the
  pattern is heard at the moment of the jump, wherever that lands.
- Patterns that `play` makes wait go behind the commands that are already waiting, in the order in
  which they would have started.
- A note that runs past the end of its pattern, or of the length that it was placed with, rings on.
- A loop's turn is a jump. It ends the notes of placed patterns, and of a repeating pattern only if
  that has to move to keep its place in the bar.
- Landing or resuming in the middle of a note doesn't start it.
- Messages with one `send_at` come oldest occurrence first. So on one output, a note that ends as
  another starts is ended first, and an event with no duration starts and then ends.
- Commands that wait for the same line run in the order that they were given. After a jump, the rest
  are judged by where it landed. The same goes for a loop's turn.
- In a loop that has no bar line, or no beat, a command that waits for one runs at the turn, unless
  an earlier command jumps away from it. If the song pauses at that turn, a pattern that was
  launched once there is still off its line at `play`, so it waits again.
- A pattern that's launched `:now` starts from its beginning, even if a jump comes before it plays.
- The playhead stops at the first tick that isn't needed yet, which can be a few ticks short of a
  beat that's heard in the same microsecond. A pattern that's launched `:now` there repeats just
  ahead of that beat, so a stop on the line can give its first note, with no length.
- While paused, a command runs at once if the playhead is on its line, and otherwise waits for play.
- A pause still delivers what a slower output has already had, so all outputs stop on the same beat.
- A clock that goes back releases nothing until it has caught up.
- The number of outputs and the lookahead are fixed when the scheduler is made.
- A new delay applies at once to each of that output's messages that I haven't been given, even the
  ending of a note whose start I have. Rule 5 has the only exception.
- Changing a delay doesn't move the playhead, so changing it straight back undoes it. Later releases,
  and starting or resuming, go by the longest delay as it then is, but the playhead's time never goes
  back.
- Starting or resuming leaves every output its whole delay after the last window that I've had, even
  if the clock has gone back.
- The song pauses at the end of the timeline.
- While the song plays, the position that's heard is the last tick that's heard at or before the
  time. While it's paused, and before it has ever played, it's where the song stands.
- A command shows in the answers from the time at which it's heard, which for one that runs during a
  pause is the playhead's time. Before any `play` or `release`, that's the clock's earliest reading.
- A bar that's cut short counts as one.
- A position that the song only reaches in order to jump, turn or pause isn't played. Nor is one
  that would be heard beyond the clock's range, so a line there is never the nearest.
- Lines fall at each bar's start, and at every step from there within the bar. The nearest is judged
  by rounded times, and a tie goes to the one that's played first, even within one microsecond.
- I can ask back to exactly ten seconds before the greatest time that any release was given, and a
  line before that is never the nearest. Until the first release, nothing is refused.
- A question costs no more because more patterns are loaded or waiting, or because its time is years
  ahead in a loop. Memory doesn't grow with the length of the show.
