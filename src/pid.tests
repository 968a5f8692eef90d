// Returns a loop at 50% that has finished easing in.
fn steady_loop() -> Loop { Loop { ..Loop(50, 200), max_change: 100 } }

fn at(reading: Reading, last_reading: Reading) -> Input {
  Input { target: 200, reading, last_reading, power: 50, limit: 100 }
}

test "the present error moves the power by kp for each degree" {
  var pid = steady_loop()
  gains = Gains { kp: 2.5, ki: 0, kd: 0 }
  expect pid.next_power(gains, at(196, 196)) == 60
  expect pid.next_power(gains, at(202, 202)) == 45
}

test "a lasting error adds ki for each degree, each second" {
  var pid = steady_loop()
  gains = Gains { kp: 0, ki: 0.1, kd: 0 }
  for second in 0..10 {
    expect pid.next_power(gains, at(190, 190)) == 50 + Percent(second)
  }
}

test "a rising reading takes off kd for each degree per second" {
  var pid = steady_loop()
  gains = Gains { kp: 0, ki: 0, kd: 10 }
  expect pid.next_power(gains, at(202, 200)) == 45
  for _ in 0..60 { _ = pid.next_power(gains, at(202, 200)) }

  expect pid.next_power(gains, at(202, 200)) == 30
}

test "error doesn't pile up while the heater is flat out or off" {
  var pid = steady_loop()
  gains = Gains { kp: 2, ki: 0.1, kd: 0 }
  far: Reading = each(100, 300)
  for _ in 0..1000 { _ = pid.next_power(gains, at(far, far)) }

  expect pid.next_power(gains, at(200, 200)) == 50
}

test "error doesn't pile up while the limit holds the loop back" {
  var pid = steady_loop()
  gains = Gains { kp: 2, ki: 0.1, kd: 0 }
  for _ in 0..1000 {
    expect pid.next_power(gains, Input { ..at(190, 190), limit: 60 }) == 60
  }

  expect pid.accumulated_power() == 50
}

test "the accumulated power stops at the limit, or is cut to it" {
  var pid = steady_loop()
  limit: Power = each(30, 60)
  _ = pid.next_power(Gains { kp: 0.1, ki: 100, kd: 0 }, Input { ..at(190, 190), limit })
  expect pid.accumulated_power() == limit
}

test "the accumulated power can go all the way to either end" {
  (reading, end): (Reading, Power) = each((190, 100), (210, 0))
  var pid = steady_loop()
  for _ in 0..100 {
    _ = pid.next_power(Gains { kp: 0, ki: 0.1, kd: 0 }, at(reading, reading))
  }

  expect pid.accumulated_power() == end
}

test "after a lowered target, no more is stored than holds the reading, until 40 seconds at it" {
  var pid = steady_loop()
  gains = Gains { kp: 0, ki: 0.1, kd: 0 }
  _ = pid.next_power(Gains { ..gains, kp: 9 }, Input { ..at(100, 100), target: 0 })
  for _ in 0..40 {
    expect pid.accumulated_power() == 20
    _ = pid.next_power(gains, Input { ..at(100, 100), target: 110 })
  }

  expect pid.accumulated_power() == 21
}

test "with no ki, a lowered target leaves the accumulated power alone" {
  var pid = steady_loop()
  _ = pid.next_power(Gains { kp: 1, ki: 0, kd: 0 }, Input { ..at(100, 100), target: 0 })
  expect pid.accumulated_power() == 50
}
