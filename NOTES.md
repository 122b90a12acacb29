# Notes

## Open questions about the spec
- **What should a late call do?** "Exactly once, however the calls are spaced" is taken literally:
  it releases all that was missed, with the original times, and the music doesn't slip. A caller
  that wakes from a long sleep gets a long list, and may drop the stale starts itself. Nothing
  limits it: eight hours of eight patterns in sixteenths is 3.7 million messages, and takes 600 MB.
  The alternative is to skip or to pause after some gap.
- **Are "loops" repeating patterns, or a repeating part of the song?** Both are provided.
- **What does a jump do to a launched pattern?** It plays on and keeps its place in the bar. A
  pattern that should follow the song's position is placed, and not launched. Only the place in the
  bar is kept, so a two-bar pattern alternates its bars in a loop over a bar's second half.
- **What if a jump or a loop's turn makes a launch start off its beat or bar?** A repeating pattern
  comes in partway through, as if it had begun on the last such line. One that's launched once
  starts from its beginning, off the line. The alternative for both is to wait for the next line.
- **Should a new map move a launched pattern?** It plays straight on, so if the bar lines move, it's
  out of step with them until it's launched again. The alternative is to treat that as a jump.
- **Should a loop that's set with the playhead on its end turn?** It doesn't, so pausing at a bar
  line and then looping the bar before plays on. If it did, a jump to the end couldn't leave a loop.
- **Does a tempo map have ramps?** No. Tempos change in steps, which can be as close as you like.

## Rules that must always hold
1. Each time an event comes round, I get it exactly once, and how I space my calls changes nothing
   about what I get or how it's stamped.
2. No note hangs: every start that I get is followed by exactly one ending, even across a loop, a
   stop or a jump.
3. What I've been given stays true. A tempo change, or any other command, only affects what comes
   after it, and nothing turns up later for a window that I've already had.
4. I get each message as soon as its time to be sent is within the lookahead, and no sooner.
5. Events on the same beat are heard together, whatever their outputs' delays.
6. Times don't drift, however long it plays and however often it loops or changes tempo.
7. What I ask for at the next beat or bar happens on that beat or bar. A loop that has none, and a
   jump straight after a launch, are the only exceptions.

## Other rules
- A note that runs past the end of its pattern, or of the length that it was placed with, rings on.
- A loop's turn is a jump. It ends the notes of placed patterns, and of a repeating pattern only if
  that has to move to keep its place in the bar.
- Landing or resuming in the middle of a note doesn't start it.
- Messages with one `send_at` come oldest occurrence first. So on one output, a note that ends as
  another starts is ended first, and an event with no duration starts and then ends.
- Commands that wait for the same line run in the order that they were given. After a jump, the rest
  are judged by where it landed. The same goes for a loop's turn.
- In a loop that has no bar line, or no beat, a command that waits for one runs at the turn, unless
  an earlier command jumps away from it.
- A pattern that's launched `:now` starts from its beginning, even if a jump comes before it plays.
- The playhead stops at the first tick that isn't needed yet, which can be a few ticks short of a
  beat that's heard in the same microsecond. A pattern that's launched `:now` there repeats just
  ahead of that beat, so a stop on the line can give its first note, with no length.
- While paused, a command runs at once if the playhead is on its line, and otherwise waits for play.
- A pause still delivers what a slower output has already had, so all outputs stop on the same beat.
- A clock that goes back releases nothing until it has caught up.
- The outputs, their delays and the lookahead are fixed when the scheduler is made.
- The song pauses at the end of the timeline.
