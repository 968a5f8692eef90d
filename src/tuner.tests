import ./block { Block, Delay, Lag }
import ./helpers { UsefulTarget }

fn swing(off: Seconds, on: Seconds, height: Reading) -> Swing {
  Swing { off, on, high: 100 + height, low: 100 }
}

const usual = swing(20, 20, 20)

fn finish(edit run: Run, next_reading: fn(Power) -> Reading) -> Progress {
  loop {
    progress = run.advance(next_reading(run.power()))
    if progress is not :running { return progress }
  }
}

fn tune(take block: Block, target: Target) -> Progress {
  var run = Run(target, block.temperature())
  finish(edit run, power => {
    block.heat(power)
    block.temperature()
  })
}

// By hand: the ultimate gain is 400 / (20 pi) = 6.3662, and the period is 40 s.
test "gains follow the Tyreus-Luyben rule" {
  expect propose([usual; 4])?.gains == Gains { kp: 2.8937, ki: 0.0329, kd: 18.3729 }
}

test "swings have to agree within 20%" {
  expect propose([usual, swing(28, 20, 24), usual, usual]) is not none
  expect propose([usual, swing(29, 20, 20), usual, usual]) is none
  expect propose([usual, usual, usual, swing(20, 20, 24.01)]) is none
}

test "three swings are too few, and even swings of noise don't count" {
  expect propose([usual; 3]) is none
  expect propose([swing(4, 20, 5); 4]) is none
}

test "the most extreme swings still give gains that fit" {
  expect propose([swing(each(5, 1800), each(5, 1800), each(1, 400)); 4]) is not none
}

test "a swing is measured from one turning off to the next" {
  var run = Run(100, 20)
  readings: [Reading] = [60, 100.49, 100.5, 104, 99.51, 99.5, 97, 101, 110]
  expect readings.map(reading => {
    _ = run.advance(reading)
    run.is_heating
  }) == [true, true, false, false, false, true, true, false, false]

  expect run.swings == [Swing { off: 3, on: 2, high: 104, low: 97 }]
}

test "a run heats first only if the block is below the target" {
  expect Run(100, 99.99).power() == 100
  expect Run(100, each(100, 300)).power() == 0
}

test "swings that keep growing are given up on" {
  var run = Run(200, 200), reading: Reading = 200, second = 0
  progress = finish(edit run, _ => {
    second += 1
    height = Degrees(second / 20 % 5 * 10 + 10)
    reading = if second % 20 < 10 { 200 + height } else { 200 - height }
    reading
  })

  expect progress is :irregular
  expect run.swings.size == 20
}

test "a target that the block can't swing around is given up on after an hour" {
  expect tune(Block(), each(0, 20)) is :timed_out
}

test "a run gets a full hour" {
  var run = Run(100, 20)
  for _ in 0..3600 { expect run.advance(20) is :running }

  expect run.advance(20) is :timed_out
}

test "any block settles at any useful target" (lag: Lag, delay: Delay, target: UsefulTarget) {
  expect tune(Block(lag, delay), target) is :settled(_)
}

test "a fast block settles even though its spells vary by a second" {
  expect tune(Block(60, 5), each(75, 245, 365)) is :settled(_)
}
