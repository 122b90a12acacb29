import downbeat { Delay, Event, Message, Pattern, Scheduler, SongMap, beats }

// The longest delay that there is, and the furthest that the clock can be from 0s.
pub const ages = 24h * 365 * 5000

// A beat lasts a second and nothing is delayed, so if it's played at 0s, beat n is heard at n s.
pub fn plain_scheduler() -> Scheduler<Text> {
  Scheduler.new(SongMap.new(60, beats(4)), delays: [0s], lookahead: 0s)
}

// A beat lasts a second. If the longest delay is 0.75s, the playhead is a second ahead of each
// release, so if it's played at -1s, beat 0 is heard at 0s.
pub fn delayed_scheduler(delays: [Delay] = [0.1s, 0.75s]) -> Scheduler<Text> {
  Scheduler.new(SongMap.new(60, beats(4)), delays, lookahead: 0.25s)
}

// Plays a delayed scheduler so that beat 0 is heard at 0s, and gives it one release.
pub fn under_way(
  now: Duration,
  take song: Scheduler<Text> = delayed_scheduler(),
) -> Scheduler<Text> {
  song.play(-1s)
  _ = song.release(now)
  song
}

pub fn note(value: Str, at: Int, duration: Int = 1, output: Size = 0) -> Event<Text> {
  Event { at: beats(at), duration: beats(duration), output, value }
}

// Has one letter on each beat.
pub fn letters(text: Str) -> Pattern<Text> {
  Pattern.new(beats(text.size), List.filled_by(text.size, at => note(text[at..at + 1], at)))
}

// Lists when messages are heard, in seconds. "+a@0" is a start, and "-a@1" is an ending.
pub fn heard(messages: [Message<Text>]) -> Text {
  messages.map(message => "{signed(message)}@{seconds(message.heard_at)}").join(" ")
}

// The same for just the starts, as in "a@0".
pub fn starts(messages: [Message<Text>]) -> Text {
  messages
    .filter(message => message.edge is :start)
    .map(message => "{message.value}@{seconds(message.heard_at)}")
    .join(" ")
}

// The same with when they're sent. "+a 1>2" is a start that's sent at 1s and heard at 2s.
pub fn sent(messages: [Message<Text>]) -> Text {
  messages
    .map(message => "{signed(message)} {seconds(message.send_at)}>{seconds(message.heard_at)}")
    .join(", ")
}

fn signed(message: Message<Text>) -> Text {
  "{if message.edge is :start { "+" } else { "-" }}{message.value}"
}

fn seconds(time: Duration) -> F64 { time.float_seconds() }
