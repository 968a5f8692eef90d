fn sensor_at(reading: Reading, condition: Condition) -> Sensor {
  var sensor = Sensor()
  _ = sensor.measure(reading)
  sensor.condition = condition
  sensor
}

test "a loose sensor cools to the room whatever the block does, 63% of the way in 30 seconds" {
  var sensor = sensor_at(120, :loose)
  readings = List.filled_by(600, _ => sensor.measure(420) else panic("it's still wired"))
  expect 56 <= readings[29] <= 57
  expect readings[599] == 20
}

test "noise reaches four degrees either way, and no further" {
  var sensor = sensor_at(100, :noisy)
  readings = List.filled_by(10_000, _ => sensor.measure(100) else panic("it's still wired"))
  expect readings.min() == 96 and readings.max() == 104
}
