// The controller. It knows the block only by the readings that it's given, one each second.
import ./pid { Gains, Loop }
import ./units { Power, Reading, Target }
import ./watchdog { Watchdog }

pub type Mode = manual | automatic(Loop) | faulted(Fault)
pub type Fault = sensor_open | no_rise | no_fall

// Why a command doesn't apply just now.
pub type Refusal = not_manual | faulted | no_fault | sensor_open

pub type Controller {
  pub readonly reading: Reading?,
  pub readonly mode: Mode = :manual,
  pub readonly power: Power = 0,
  pub readonly target: Target = 20,
  pub readonly gains: Gains = pid.factory_gains,
  watchdog: Watchdog = Watchdog(),
}
  // **Broken sensor.** With no reading there's a fault, and with a fault the heater is off.
  claim if @reading is none { @mode is :faulted(_) }
  claim if @mode is :faulted(_) { @power == 0 }

  // **The latch.** Only a reset ends a fault, or changes its reason.
  claim every pub method except [reset] {
    if old @mode is :faulted(fault) { @mode == :faulted(fault) }
  }

pub fn Controller.new(reading: Reading) -> Controller { Controller { reading } }

// ## Settings

pub fn Controller.set_target(edit self, target: Target) { @target = target }

pub fn Controller.set_gains(edit self, gains: Gains) { @gains = gains }

pub fn Controller.set_power(edit self, power: Power) {
  @check_not_faulted()
  if @mode is not :manual { fail Refusal.not_manual }
  @power = power
}

// ## Manual and automatic

pub fn Controller.switch_to_manual(edit self) {
  claim @power == old @power

  @check_not_faulted()
  @mode = :manual
}

pub fn Controller.switch_to_automatic(edit self) {
  claim @power == old @power
  claim if old @mode is :manual { @mode is :automatic(started) and started.max_change <= 0.5 }

  @check_not_faulted()
  if @mode is :manual { @mode = :automatic(Loop(@power)) }
}

// ## Faults

fn Controller.check_not_faulted(self) {
  if @mode is :faulted(_) { fail Refusal.faulted }
}

fn Controller.find_fault(edit self, measured: Reading?) -> Fault? {
  reading = measured else return :sensor_open
  match try @watchdog.observe(@power, reading) {
    :no_rise => :no_rise
    :no_fall => :no_fall
  }
}

pub fn Controller.reset(edit self) {
  // A reset needs a reading, and never restarts the heater by itself.
  claim succeeds == (old @mode is :faulted(_) and old @reading is not none)
  claim if succeeds { @mode is :manual and @power == 0 }

  if @mode is not :faulted(_) { fail Refusal.no_fault }
  if @reading is none { fail Refusal.sensor_open }
  @mode = :manual
  @watchdog = Watchdog()
}

// ## Each second

// Takes this second's reading, if the sensor gave one, and decides the power for the next second.
pub fn Controller.sample(edit self, measured: Reading?) {
  claim @reading == measured
  claim if old @mode is :manual { @mode is :faulted(_) or @power == old @power }
  claim if old @mode is :automatic(before) {
    @mode is :faulted(_) or (@power - old @power).abs() <= before.max_change
  }

  if @mode is not :faulted(_) and @find_fault(measured) is some(fault) {
    @power = 0
    @mode = :faulted(fault)
  }

  if measured is some(reading) and @reading is some(last_reading) {
    @regulate(reading, last_reading)
  }

  @reading = measured
}

fn Controller.regulate(edit self, reading: Reading, last_reading: Reading) {
  match edit @mode {
    :manual | :faulted(_) => {}
    :automatic(regulator) => {
      input = pid.Input { target: @target, reading, last_reading, power: @power }
      @power = regulator.next_power(@gains, input)
    }
  }
}
