test "nothing happens until the delay is over" (lag: Lag, delay: Delay) {
  var block = Block(lag, delay)
  for _ in 0..delay { block.heat(100) }

  expect block.temperature() == 20
  block.heat(100)
  expect block.temperature() > 21
}

test "one lag later, the block has come 63% of the way" (lag: Lag, delay: Delay) {
  var block = Block(lag, delay)
  for _ in 0..delay + lag { block.heat(25) }

  expect 83.2 <= block.temperature() <= 83.6
}

test "the block settles four degrees above ambient for each percent" (lag: Lag, power: Power) {
  var block = Block(lag)
  for _ in 0..15 * lag { block.heat(power) }

  expect block.temperature().units == 2000 + 4 * power.units
}
