// Returns the first alarm within an hour, and the second at which it came.
fn first_alarm(reading: Reading, power_at: fn(Int) -> Power) -> (Alarm, Int)? {
  var watchdog = Watchdog()
  for second in 1..=3600 {
    if watchdog.observe(power_at(second), reading) is some(alarm) { return (alarm, second) }
  }

  none
}

test "the harder the heater pushes a still reading, the sooner the alarm" {
  expect first_alarm(20, _ => 100) == (:no_rise, 32)
  expect first_alarm(20, _ => 15) == (:no_rise, 301)
  expect first_alarm(200, _ => 100) == (:no_rise, 61)
  expect first_alarm(200, _ => 0) == (:no_fall, 76)
}

test "a still reading is fine at about the power that holds it" {
  power: Power = each(40, 45, 50)
  expect first_alarm(200, _ => power) is none
}

test "short pauses don't put off the alarm for long" {
  expect first_alarm(20, second => if second % 10 == 0 { 0 } else { 100 }) == (:no_rise, 35)
}
