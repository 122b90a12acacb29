import ../downbeat { beats }

const piano = PartId(0)
const organ = PartId(1)

// Beats last a second.
fn seconds(from: Int, to: Int) -> Stretch {
  Stretch.new(units.to_fine(from * 1s), 60, beats(to - from), 1h)
}

fn held(value: Str, duration: Int, output: Size = 0) -> Event<Text> {
  Event { at: 0, duration: beats(duration), output, value }
}

fn listed(messages: [Message<Text>]) -> List<Text> {
  messages.map(message => "{message.edge} {message.value} {message.send_at.ms()}")
}

test "a slow output's message is released first" {
  var outbox = Outbox<Text>.new([0ms, 300ms])
  outbox.start(piano, held("sound", 9, output: 0), seconds(0, 2), beats(1))
  outbox.start(piano, held("light", 9, output: 1), seconds(0, 2), beats(1))
  expect outbox.release(700ms).is_empty()
  expect listed(outbox.release(1s)) == ["start light 700"]
  expect listed(outbox.release(2s)) == ["start sound 1000"]
}

test "at one instant, an old note ends first, and one with no duration starts first" {
  var outbox = Outbox<Text>.new([0ms])
  outbox.start(piano, held("old", 1), seconds(0, 2), 0)
  outbox.start(piano, held("tap", 0), seconds(0, 2), beats(1))
  outbox.pass(seconds(0, 2))
  expect listed(outbox.release(2s))
    == ["start old 0", "end old 1000", "start tap 1000", "end tap 1000"]
}

test "a note that's cut isn't ended again, and other parts ring on" {
  var outbox = Outbox<Text>.new([0ms])
  outbox.start(piano, held("c", 3), seconds(0, 1), 0)
  outbox.start(organ, held("g", 3), seconds(0, 1), 0)
  outbox.pass(seconds(0, 1))
  outbox.cut(Set.of([piano]), 1s)
  outbox.pass(seconds(1, 5))
  expect listed(outbox.release(5s)) == ["start c 0", "start g 0", "end c 1000", "end g 3000"]
  expect outbox.is_empty()
}
