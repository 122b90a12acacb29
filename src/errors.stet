// The ways in which the scheduler can refuse a call.

// A pattern has an event for an output that the scheduler wasn't made with.
pub data UnknownOutput { output: Size }

pub UnknownOutput is Shown {
  fn text(self) -> Text {
    "an event is for output {@output}, which wasn't given a delay"
  }
}

// A delay was set for an output that the scheduler wasn't made with.
pub data NoSuchOutput { output: Int }

pub NoSuchOutput is Shown {
  fn text(self) -> Text { "there's no output {@output} to set the delay of" }
}

// A new delay was more than five seconds longer than any that the scheduler was made with.
pub data DelayTooLong { delay: Duration, limit: Duration }

pub DelayTooLong is Shown {
  fn text(self) -> Text {
    "a delay of {@delay} is over this scheduler's limit of {@limit}"
  }
}

pub data EmptyLoop {}

pub EmptyLoop is Shown {
  fn text(self) -> Text { "a loop has to end after it starts" }
}

// A question was about a time before the earliest that can still be asked about.
pub data TooLongAgo { earliest: Duration }

pub TooLongAgo is Shown {
  fn text(self) -> Text { "what was heard before {@earliest} has been forgotten" }
}
