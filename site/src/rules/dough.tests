expect clock_text(185) == "3:05"

test "a softer knock takes longer to wake her" {
  expect wake_time(3, 100) == 220
  expect wake_time(3, 50) == 240
  expect wake_time(3, 10) == 256
  expect wake_time(3, none) == 480
}

test "the peak lasts eight minutes either way" {
  verdicts = [-9, -8, 0, 8, 9].map(minutes_late => Loaf { minutes_late }.verdict())
  expect verdicts == [:early, :peak, :peak, :peak, :late]
}

test "a rosette takes a waking within a minute of the peak" {
  rosettes = [-2, -1, 1, 2].map(minutes_late => Loaf { minutes_late }.has_rosette())
  expect rosettes == [false, true, true, false]
}

test "the dough climbs until its peak, and sinks after it" (peak: Peak) {
  expect rise(peak, 0.0) == 0.0 and rise(peak, F64(peak)) == 100.0
  for time in 0..van_time {
    expect (rise(peak, F64(time)) < rise(peak, F64(time + 1))) == (time < peak)
  }
}
