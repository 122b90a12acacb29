// A map with running totals, so that finding a time or a bar's number takes a binary search however
// many changes come before it.

part of song_map

// The totals aren't in the map itself, where each edit would have to redo all the later ones.
internal type Timetable {
  internal readonly map: SongMap,

  // For each of the map's sections, the time from beat 0 to its start, or its first bar's number.
  tempo_times: List<FineTime>,
  first_bars: List<Int>,
}
  claim @tempo_times.size == @map.tempos.size and every index, section in @map.tempos {
    @tempo_times[index] == time_between(@map, none, 0, Int(section.from))
  }

internal fn Timetable.new(take map: SongMap) -> Timetable {
  claim identical(result.map, old map)

  var tempo_times: List<FineTime> = [0], first_bars: List<Int> = [1]
  for index in 0..map.tempos.size - 1 {
    section = map.tempos[index]
    until = map.tempos[index + 1].from
    proof steady_time(map, none, section.from, until, section.setting)
    proof times_add(map, none, 0, Int(section.from), Int(until))
    ticks = Int(until - section.from)
    tempo_times.push(tempo_times[index] + tick_length(section.setting) * ticks)
  }

  for index in 0..map.bar_lengths.size - 1 {
    section = map.bar_lengths[index]
    ticks = Int(map.bar_lengths[index + 1].from - section.from)
    first_bars.push(first_bars[index] + ticks.ceil_div(Int(section.setting)))
  }

  Timetable { map, tempo_times, first_bars }
}

// Returns how long it takes to play from beat 0 to a position, at a held tempo or else the map's.
internal fn Timetable.time_to(self, position: Position, held: Tempo?) -> FineTime {
  claim result == time_between(@map, held, 0, Int(position))

  if held is some(tempo) {
    proof steady_time(@map, held, 0, position, tempo)
    return tick_length(tempo) * Int(position)
  }

  index = index_at(@map.tempos, position)
  section = @map.tempos[index]
  proof steady_time(@map, none, section.from, position, section.setting)
  @tempo_times[index] + tick_length(section.setting) * Int(position - section.from)
}

// Returns the last position that's reached within a time of beat 0.
internal fn Timetable.position_after(self, time: FineTime, held: Tempo?) -> Position {
  require time >= 0
  claim time_between(@map, held, 0, Int(result))
    <= time
    < time_between(@map, held, 0, Int(result) + 1)

  if held is some(tempo) {
    found: Position = Beats(Int(time / tick_length(tempo)))
    proof steady_time(@map, held, 0, found, tempo)
    return found
  }

  index = @tempo_times.partition_point(starts => starts <= time) - 1
  section = @map.tempos[index]
  found: Position =
    section.from + Beats(Int((time - @tempo_times[index]) / tick_length(section.setting)))
  spec until = @map.tempos.get(index + 1)?.from else end_of_timeline
  proof steady_time(@map, none, section.from, until, section.setting)
  proof times_add(@map, none, 0, Int(section.from), Int(until))
  prove found < until or index + 1 == @map.tempos.size
  proof steady_time(@map, none, section.from, found, section.setting)
  proof times_add(@map, none, 0, Int(section.from), Int(found))
  found
}

// Bars are counted from 1, and one that's cut short counts as one.
internal fn Timetable.bar_number(self, position: Position) -> Int {
  index = index_at(@map.bar_lengths, position)
  section = @map.bar_lengths[index]
  @first_bars[index] + Int(position - section.from) / Int(section.setting)
}

// Returns a timetable that has the same tempos, bars and bar numbers from one position to another,
// and leaves out the changes elsewhere.
internal fn Timetable.excerpt(self, from: Position, to: Position) -> Timetable {
  require from <= to

  first_bar = index_at(@map.bar_lengths, from)
  last_bar = index_at(@map.bar_lengths, to)
  map = SongMap {
    tempos: first_and(@map.tempos, index_at(@map.tempos, from), index_at(@map.tempos, to)),
    bar_lengths: first_and(@map.bar_lengths, first_bar, last_bar),
  }

  Timetable { ..Timetable.new(map), first_bars: first_and(@first_bars, first_bar, last_bar) }
}

// The first item always stays, because a map has to start at beat 0.
fn first_and<Item: Plain>(items: [Item], from: Int, through: Int) -> List<Item> {
  items[..1] + items[max(from, 1)..through + 1]
}

// Adds up the ticks one at a time, each at its own tempo.
internal spec fn time_between(map: SongMap, held: Tempo?, from: Int, to: Int) -> Int {
  decreases to - from
  claim result >= 0

  last = to - 1
  if not (0 <= from <= last <= Int(end_of_timeline)) { return 0 }
  time_between(map, held, from, last) + tick_time(held else map.tempo_at(Beats(last)))
}

internal proof fn times_add(map: SongMap, held: Tempo?, from: Int, middle: Int, to: Int) {
  require 0 <= from <= middle <= to <= Int(end_of_timeline)
  decreases to
  claim time_between(map, held, from, to)
    == time_between(map, held, from, middle) + time_between(map, held, middle, to)

  if to > middle { times_add(map, held, from, middle, to - 1) }
}

internal proof fn later_takes_longer(map: SongMap, held: Tempo?, earlier: Int, later: Int) {
  require 0 <= earlier <= Int(end_of_timeline) and 0 <= later <= Int(end_of_timeline)
  claim (earlier < later)
    == (time_between(map, held, 0, earlier) < time_between(map, held, 0, later))
}

proof fn steady_time(map: SongMap, held: Tempo?, from: Position, to: Position, tempo: Tempo) {
  require from <= to
  require every at: Position {
    not (from <= at < to) or (held else map.tempo_at(at)) == tempo
  }

  decreases Int(to)
  claim time_between(map, held, Int(from), Int(to)) == tick_time(tempo) * Int(to - from)

  if to > from { steady_time(map, held, from, to - 1, tempo) }
}
