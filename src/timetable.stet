// A map with running totals, so that finding a time or a bar's number takes a binary search however
// many changes come before it.

part of song_map

// The totals aren't in the map itself, where each edit would have to redo all the later ones.
internal type Timetable {
  internal readonly map: SongMap,

  // For each of the map's sections, the time from beat 0 to its start, or its first bar's number.
  tempo_times: List<FineTime>,
  first_bars: List<Int>,
}

internal fn Timetable.new(take map: SongMap) -> Timetable {
  var tempo_times: List<FineTime> = [0], first_bars: List<Int> = [1]
  for index in 0..map.tempos.size - 1 {
    section = map.tempos[index]
    ticks = Int(map.tempos[index + 1].from - section.from)
    tempo_times.push(tempo_times[index] + tick_length(section.setting) * ticks)
  }

  for index in 0..map.bar_lengths.size - 1 {
    section = map.bar_lengths[index]
    ticks = Int(map.bar_lengths[index + 1].from - section.from)
    first_bars.push(first_bars[index] + ticks.ceil_div(Int(section.setting)))
  }

  Timetable { map, tempo_times, first_bars }
}

// Returns how long it takes to play from beat 0 to a position, at a held tempo or else the map's.
internal fn Timetable.time_to(self, position: Position, held: Tempo?) -> FineTime {
  if held is some(tempo) { return tick_length(tempo) * Int(position) }

  index = index_at(@map.tempos, position)
  section = @map.tempos[index]
  @tempo_times[index] + tick_length(section.setting) * Int(position - section.from)
}

// Returns the last position that's reached within a time of beat 0.
internal fn Timetable.position_after(self, time: FineTime, held: Tempo?) -> Position {
  if held is some(tempo) { return Beats(Int(time / tick_length(tempo))) }

  index = @tempo_times.partition_point(starts => starts <= time) - 1
  section = @map.tempos[index]
  section.from + Beats(Int((time - @tempo_times[index]) / tick_length(section.setting)))
}

// Bars are counted from 1, and one that's cut short counts as one.
internal fn Timetable.bar_number(self, position: Position) -> Int {
  index = index_at(@map.bar_lengths, position)
  section = @map.bar_lengths[index]
  @first_bars[index] + Int(position - section.from) / Int(section.setting)
}

// Returns a timetable that has the same tempos, bars and bar numbers from one position to another,
// and leaves out the changes elsewhere.
internal fn Timetable.excerpt(self, from: Position, to: Position) -> Timetable {
  require from <= to

  first_bar = index_at(@map.bar_lengths, from)
  last_bar = index_at(@map.bar_lengths, to)
  map = SongMap {
    tempos: first_and(@map.tempos, index_at(@map.tempos, from), index_at(@map.tempos, to)),
    bar_lengths: first_and(@map.bar_lengths, first_bar, last_bar),
  }

  Timetable { ..Timetable.new(map), first_bars: first_and(@first_bars, first_bar, last_bar) }
}

// The first item always stays, because a map has to start at beat 0.
fn first_and<Item: Plain>(items: [Item], from: Int, through: Int) -> List<Item> {
  items[..1] + items[max(from, 1)..through + 1]
}
