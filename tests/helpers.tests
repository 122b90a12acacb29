import downbeat { Event, Message, Pattern, Scheduler, SongMap, beats }

// A beat lasts a second and nothing is delayed, so if it's played at 0s, beat n is heard at n s.
pub fn plain_scheduler() -> Scheduler<Text> {
  Scheduler.new(SongMap.new(60, beats(4)), delays: [0s], lookahead: 0s)
}

// The playhead runs a second ahead of each release, so if it's played at -1s, beat 0 is heard at
// 0s.
pub fn delayed_scheduler() -> Scheduler<Text> {
  Scheduler.new(SongMap.new(60, beats(4)), delays: [0.75s], lookahead: 0.25s)
}

pub fn note(value: Str, at: Int, duration: Int = 1, output: Size = 0) -> Event<Text> {
  Event { at: beats(at), duration: beats(duration), output, value }
}

// Has one letter on each beat.
pub fn letters(text: Str) -> Pattern<Text> {
  Pattern.new(beats(text.size), List.filled_by(text.size, at => note(text[at..at + 1], at)))
}

// Lists when messages are heard, in seconds. "+a@0" is a start, and "-a@1" is an ending.
pub fn heard(messages: [Message<Text>]) -> Text {
  messages
    .map(message => "{if message.edge is :start { "+" } else { "-" }}{timed(message)}")
    .join(" ")
}

pub fn starts(messages: [Message<Text>]) -> Text {
  messages.filter(message => message.edge is :start).map(timed).join(" ")
}

fn timed(message: Message<Text>) -> Text { "{message.value}@{message.heard_at.float_seconds()}" }
