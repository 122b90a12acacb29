// Compares the scheduler with a plain step sequencer, which walks the song half a beat at a time.

import downbeat { When }
import ./session as sessions { Driver, Note, Riff, Session, Step }

// When it's heard, its part, its output, its label, and whether it's a start.
type Sound = (Duration, Int, Int, Int, Bool)

test "each call releases just what a step sequencer would" (seed: u64) {
  session = Session.new(seed, is_on_grid: true)
  var driver = Driver.new(session), model = Model { session }
  for step in session.steps {
    sounds: List<Sound> = driver.run(step).map(message => {
      (
        message.heard_at,
        Int(message.part),
        Int(message.output),
        message.value,
        message.edge is :start,
      )
    })

    expect sounds.sorted() == model.run(step).sorted()
    expect driver.song.is_playing == model.is_playing
  }
}

type Kind = placed(Int, Int) | repeating | once
data Track { id: Int, riff: Riff, kind: Kind, steps_played: Int = 0, steps_skipped: Int = 0 }
data Held { track: Int, note: Note, steps_left: Int }
data Request { step: Step, when: When, track: Int }

data Model {
  session: Session,
  now: Duration = 0s,
  is_playing: Bool = false,

  // The next step to be played. Between steps, the playhead has yet to arrive there.
  position: Int = 0,
  heard_at: Duration = -1h,
  is_between_steps: Bool = false,

  region: (Int, Int)? = none,
  tempo: Int? = none,
  track_count: Int = 0,
  tracks: List<Track> = [],
  requests: List<Request> = [],
  held: List<Held> = [],
  unsent: List<Sound> = [],
}

fn Model.run(edit self, step: Step) -> List<Sound> {
  match step {
    :wait(time) => return @wait(time)
    :play => {
      if not @is_playing { @heard_at = max(@heard_at, @frontier()) }
      @is_playing = true
      @requests.retain(request => request.step is not :pause(_))
    }
    :place(_, _, _) => @ask(step, :now, replace(edit @track_count, @track_count + 1))
    :launch(_, when) | :launch_once(_, when) =>
      @ask(step, when, replace(edit @track_count, @track_count + 1))
    :stop(age, when) => @ask(step, when, @track_count - 1 - age)
    :pause(when) | :jump(_, when) | :set_tempo(_, when) | :follow_map(when) => @ask(step, when, 0)
    :set_loop(start, end) => @region = (start, end)
    :clear_loop => @region = none
    :set_map(_) => panic("a new map would begin between steps")
  }

  []
}

fn Model.frontier(self) -> Duration { @now + @session.lookahead + (@session.delays.max() else 0s) }

fn Model.wait(edit self, time: Duration) -> List<Sound> {
  @now += time
  while @is_playing and @heard_at < @frontier() {
    if @is_between_steps { @arrive() } else { @play_step() }
    @is_between_steps = not @is_between_steps
  }

  @heard_at = max(@heard_at, @frontier())
  var due = List<Sound>()
  for sound in @unsent.take() {
    is_due = sound.0 - @session.delays[sound.2] < @now + @session.lookahead
    if is_due { due.push(sound) } else { @unsent.push(sound) }
  }

  due
}

fn Model.play_step(edit self) {
  for edit track in @tracks {
    at = match track.kind {
      :placed(from, length) if from <= @position < from + length =>
        (@position - from) % track.riff.length
      :placed(_, _) => continue
      :repeating => (track.steps_played + track.steps_skipped).floor_mod(track.riff.length)
      :once => track.steps_played
    }

    track.steps_played += 1
    for note in track.riff.notes {
      if note.at == at {
        @unsent.push((@heard_at, track.id, note.output, note.label, true))
        @held.push(Held { track: track.id, note, steps_left: note.duration })
      }
    }
  }

  @end_notes(held => held.steps_left == 0)
  for edit held in @held { held.steps_left -= 1 }
  @heard_at += 30s / (@tempo else setting_at(@session.chart.tempos, @position))
  @position += 1
}

fn Model.arrive(edit self) {
  if @region is some((start, end)) and @position == end {
    @jump(start)
    for index in 0..@requests.size {
      lines = List.filled_by(end - start, offset => @is_on(@requests[index].when, start + offset))
      if not lines.has(true) { @requests[index].when = :now }
    }
  }

  @grant_requests()
}

fn Model.ask(edit self, step: Step, when: When, track: Int) {
  @requests.push(Request { step, when, track })
  if not @is_between_steps { @grant_requests() }
}

fn Model.grant_requests(edit self) {
  while @requests.find_where(request => @is_on(request.when, @position)) is some(index) {
    Request { step, track: id, .. } = @requests.remove(index)
    match step {
      :place(riff, at, length) => @tracks.push(Track { id, riff, kind: :placed(at, length) })
      :launch(riff, _) => @tracks.push(Track { id, riff, kind: :repeating })
      :launch_once(riff, _) => @tracks.push(Track { id, riff, kind: :once })
      :stop(_, _) => {
        @tracks.retain(track => track.id != id)
        @requests.retain(
          other => other.track != id or other.step is not :launch(_, _) | :launch_once(_, _)
        )
        @end_notes(held => held.track == id)
      }
      :pause(_) => {
        @is_playing = false
        @end_notes(_ => true)
      }
      :jump(to, _) => @jump(to)
      :set_tempo(tempo, _) => @tempo = tempo
      :follow_map(_) => @tempo = none
      else => panic("that step never waits")
    }
  }
}

fn Model.jump(edit self, to: Int) {
  skipped = @place_in_bar(to) - @place_in_bar(@position)
  var broken = List<Int>()
  for edit track in @tracks {
    if track.kind is :placed(_, _) and to != @position { broken.push(track.id) }
    if track.kind is :repeating and track.steps_played > 0 and skipped % track.riff.length != 0 {
      track.steps_skipped += skipped
      broken.push(track.id)
    }
  }

  @end_notes(held => broken.has(held.track))
  @position = to
}

fn Model.end_notes(edit self, should_end: fn(Held) -> Bool) {
  for held in @held.filter(should_end) {
    @unsent.push((@heard_at, held.track, held.note.output, held.note.label, false))
  }

  @held.retain(held => not should_end(held))
}

fn Model.is_on(self, when: When, position: Int) -> Bool {
  match when {
    :now => true
    :next_beat => @place_in_bar(position) % 2 == 0
    :next_bar => @place_in_bar(position) == 0
  }
}

// Counts from the top of the song, as a player would.
fn Model.place_in_bar(self, position: Int) -> Int {
  changes = @session.chart.bar_lengths
  var count = 0
  for at in 1..=position {
    count += 1
    if count == setting_at(changes, at) or changes.any(change => change.0 == at) { count = 0 }
  }

  count
}

fn setting_at(changes: [(Int, Int)], position: Int) -> Int {
  var latest = changes[0]
  for change in changes {
    if latest.0 <= change.0 <= position { latest = change }
  }

  latest.1
}
