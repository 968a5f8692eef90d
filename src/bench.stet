// The controller wired to the block. This is the state that all connections share.
import shared_state { SharedState }
import ./block { Block }
import ./controller { Controller }
import ./sensor { Sensor }

pub shared port Shared = SharedState<Bench>

// The most time that one change may simulate, since other callers wait for it.
pub const max_step = 3_600
pub type Step = Int where 1 <= it <= max_step

pub type Heater = ok | dead

pub type Bench {
  pub controller: Controller,
  pub sensor: Sensor = Sensor(),
  pub heater: Heater = :ok,
  pub readonly block: Block,
  pub readonly time: Int = 0,  // simulated seconds since the start
}

pub fn Bench.new(take block: Block = Block()) -> Bench {
  Bench { controller: Controller(block.temperature()), block }
}

pub fn Bench.run(edit self, seconds: Step) {
  for _ in 0..seconds { @tick() }
}

fn Bench.tick(edit self) {
  // While there's a fault, the block is given no power.
  claim before Block.heat(_, power) {
    if old @controller.mode is :faulted(_) { power == 0 }
  }

  @time += 1
  @block.heat(if @heater is :dead { 0 } else { @controller.power })
  @controller.sample(@sensor.measure(@block.temperature()))
}
