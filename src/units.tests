import ../downbeat { beats }

test "tuplets and MIDI's ticks add up to exactly a beat" {
  parts = each(3, 5, 7, 9, 11, 13, 16, 96, 384, 480, 960, 1920)
  expect beats(1, parts) * parts == beats(1)
}

test "any other fraction goes to the tick before it" {
  expect Int(beats(2, 17)) == 678_324 and Int(beats(-2, 17)) == -678_325
  expect Int(beats(171, 1024)) == 962_836 and Int(beats(1, 3)) == 1_921_920
}

test "beats print as fractions" {
  expect "{beats(3)}, {beats(1, 3)}, {beats(10, 4)}" == "3, 1/3, 2 1/2"
  expect "{beats(0)}, {beats(-1, 3)}, {beats(-5, 2)}" == "0, -1/3, -2 1/2"
}

test "a stamp is the nearest microsecond" {
  expect stamp(tick_length(90) * ticks_per_beat) == 666_667us
  expect stamp(tick_length(180) * ticks_per_beat) == 333_333us

  time = each(-7us, 0us, 5s)
  expect stamp(first_stamped(time)) == time and stamp(first_stamped(time) - 1) == time - 1us
}

test "a century of beats is right to the microsecond" {
  minutes = 100 * 365 * 24 * 60
  expect stamp(tick_length(137) * ticks_per_beat * 137 * minutes) == minutes * 1m
}
