// The tempos and bar lengths along a song's timeline.

part timetable

import ./units {
  Beats, FineTime, Length, Position, Tempo, end_of_timeline, one_beat, tick_length, tick_time,
}

// Each of these lasts until the next one in its list.
data Section<Setting> { from: Position, setting: Setting }

pub type SongMap { tempos: List<Section<Tempo>>, bar_lengths: List<Section<Length>> }
  claim covers_timeline(@tempos) and covers_timeline(@bar_lengths)

spec fn covers_timeline<Setting>(sections: [Section<Setting>]) -> Bool {
  sections.size > 0 and sections[0].from == 0 and every later, section in sections {
    every earlier in 0..later { sections[earlier].from < section.from }
  }
}

pub data Bar { start: Beats, end: Beats }

// Returns the last line up to a position in the bar, where lines are a step apart from its start.
internal fn Bar.line_until(self, step: Length, position: Position) -> Beats {
  into_bar = position - @start

  // This saves a division for each command that waits for a bar line.
  if into_bar < step { @start } else { position - into_bar % step }
}

// Returns the first such line after a position in the bar, which may be the next bar's start.
internal fn Bar.line_after(self, step: Length, position: Position) -> Beats {
  min(@line_until(step, position) + step, @end)
}

pub fn SongMap.new(tempo: Tempo, bar_length: Length) -> SongMap {
  claim every at: Position {
    result.tempo_at(at) == tempo and result.bar_at(at).start == at - at % bar_length
  }

  SongMap {
    tempos: [Section { from: 0, setting: tempo }],
    bar_lengths: [Section { from: 0, setting: bar_length }],
  }
}

// Sets the tempo from a position until the next change. Changes can be made in any order, and one
// replaces any other at the same position.
pub fn SongMap.set_tempo(edit self, from: Position, tempo: Tempo) {
  claim @bar_lengths == old @bar_lengths
  claim every at: Position {
    is_reached = from <= at and not (old @tempos).any(change => from < change.from <= at)
    @tempo_at(at) == if is_reached { tempo } else { (old self).tempo_at(at) }
  }

  put(edit @tempos, Section { from, setting: tempo })
}

// Sets the length of the bars from a position until the next change. A bar starts there, even if
// that cuts the one before it short.
pub fn SongMap.set_bar_length(edit self, from: Position, length: Length) {
  claim @tempos == old @tempos
  claim every at: Position {
    is_reached = from <= at and not (old @bar_lengths).any(change => from < change.from <= at)
    @bar_at(at).start
      == if is_reached { at - (at - from) % length } else { (old self).bar_at(at).start }
  }

  put(edit @bar_lengths, Section { from, setting: length })
}

pub fn SongMap.tempo_at(self, position: Position) -> Tempo {
  @tempos[index_at(@tempos, position)].setting
}

// Returns the first change of tempo after a position, or else the end of the timeline.
pub fn SongMap.next_tempo_change(self, position: Position) -> Position {
  claim result > position or position == end_of_timeline
  claim every at: Position {
    if position <= at < result { @tempo_at(at) == @tempo_at(position) }
  }

  @tempos.get(index_at(@tempos, position) + 1)?.from else end_of_timeline
}

// Returns the bar that a position is in.
pub fn SongMap.bar_at(self, position: Position) -> Bar {
  claim 0 <= result.start <= position < result.end

  index = index_at(@bar_lengths, position)
  section = @bar_lengths[index]
  start = position - (position - section.from) % section.setting
  end = start + section.setting
  Bar {
    start,
    end: if @bar_lengths.get(index + 1) is some(next) { min(end, next.from) } else { end },
  }
}

// Beats are counted from the start of each bar, so a bar of 3 1/2 ends with half a beat.
pub fn SongMap.is_on_beat(self, position: Position) -> Bool {
  @bar_at(position).line_until(one_beat, position) == position
}

// Returns the first beat after a position.
pub fn SongMap.next_beat(self, position: Position) -> Beats {
  claim result > position
  claim every at: Position {
    if position < at <= result { @is_on_beat(at) == (at == result) }
  }

  @bar_at(position).line_after(one_beat, position)
}

fn index_at<Setting>(sections: [Section<Setting>], position: Position) -> Int {
  proved require covers_timeline(sections)
  claim 0 <= result < sections.size
  claim every index, section in sections { (index <= result) == (section.from <= position) }

  sections.partition_point(section => section.from <= position) - 1
}

fn put<Setting: Owned>(edit sections: List<Section<Setting>>, take section: Section<Setting>) {
  proved require covers_timeline(sections)
  claim covers_timeline(sections)
  claim every at: Position {
    was = (old sections)[index_at(old sections, at)]
    identical(
      sections[index_at(sections, at)],
      if was.from <= (old section).from <= at { old section } else { was },
    )
  }

  index = index_at(sections, section.from)
  if sections[index].from == section.from {
    sections[index] = section
  } else {
    sections.insert(index + 1, section)
  }
}
