# Notes

## Open questions about the spec
- **What should a late call do?** "Exactly once, however the calls are spaced" is taken literally:
  it releases all that was missed, with the original times, and the music doesn't slip. A caller
  that wakes from a long sleep gets a long list, and may drop the stale starts itself.
- **Are "loops" repeating patterns, or a repeating part of the song?** Both are provided.
- **What does a jump do to a launched pattern?** It plays on and keeps its place in the bar. A
  pattern that should follow the song's position is placed, and not launched.
- **Does a tempo map have ramps?** No. Tempos change in steps, which can be as close as you like.

## Rules that must always hold
1. Each time an event comes round, I get it exactly once, and how I space my calls changes nothing
   about what I get or how it's stamped.
2. No note hangs: every start that I get is followed by exactly one ending, even across a loop, a
   stop or a jump.
3. What I've been given stays true. A tempo change, or any other command, only affects what comes
   after it, and nothing turns up later for a window that I've already had.
4. I get each message as soon as its time to be sent is within the lookahead, and no sooner.
5. Events on the same beat are heard together, whatever their outputs' delays.
6. Times don't drift, however long it plays and however often it loops or changes tempo.
7. What I ask for at the next beat or bar happens on that beat or bar.
