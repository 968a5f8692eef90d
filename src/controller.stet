// The controller. It knows the block only by the readings that it's given, one each second.
import ./pid { Gains, Loop }
import ./units { Power, Reading, Target }

pub type Mode = manual | automatic(Loop)

// Why a command doesn't apply just now.
pub type Refusal = not_manual

pub type Controller {
  pub readonly reading: Reading,
  pub readonly mode: Mode = :manual,
  pub readonly power: Power = 0,
  pub readonly target: Target = 20,
  pub readonly gains: Gains = pid.factory_gains,
}

pub fn Controller.new(reading: Reading) -> Controller { Controller { reading } }

// ## Settings

pub fn Controller.set_target(edit self, target: Target) { @target = target }

pub fn Controller.set_gains(edit self, gains: Gains) { @gains = gains }

pub fn Controller.set_power(edit self, power: Power) {
  if @mode is not :manual { fail Refusal.not_manual }
  @power = power
}

// ## Manual and automatic

pub fn Controller.switch_to_manual(edit self) {
  claim @power == old @power

  @mode = :manual
}

pub fn Controller.switch_to_automatic(edit self) {
  claim @power == old @power
  claim if old @mode is :manual { @mode is :automatic(started) and started.max_change <= 0.5 }

  if @mode is :manual { @mode = :automatic(Loop(@power)) }
}

// ## Each second

// Takes this second's reading, and decides the power for the next second.
pub fn Controller.sample(edit self, reading: Reading) {
  claim if old @mode is :manual { @power == old @power }
  claim if old @mode is :automatic(before) { (@power - old @power).abs() <= before.max_change }

  last_reading = replace(edit @reading, reading)
  match edit @mode {
    :manual => {}
    :automatic(regulator) => {
      input = pid.Input { target: @target, reading, last_reading, power: @power }
      @power = regulator.next_power(@gains, input)
    }
  }
}
