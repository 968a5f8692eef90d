// The controller wired to the block. This is the state that all connections share.
import shared_state { Queue, SharedState, Visitor }
import ./block { Block }
import ./controller { Controller }
import ./deadline { is_due }
import ./figures { full_power, step_growth }
import ./health { is_healthy }
import ./pid { Loop }
import ./program { has_soaked_fairly, is_running, total_soaked }
import ./runaway { has_seen_last_reading, is_contained }
import ./sensor { Sensor }
import ./units { Degrees, Power, Reading, Target }

// main.stet lists the only two functions that may use this.
pub shared port Shared = SharedState<Bench>

// The most time that one change may simulate, since other callers wait for it.
pub const max_step = 3_600
pub type Step = Int where 1 <= it <= max_step

const max_trend = 3_600
pub type TrendSize = Int where 1 <= it <= max_trend

// One second, as it ended. `block` is the true temperature, which the controller never sees.
pub data Sample { time: Int, target: Target, reading: Reading?, power: Power, block: Degrees }

pub type Heater = ok | dead

pub type Bench {
  pub controller: Controller,
  pub sensor: Sensor = Sensor(),
  pub heater: Heater = :ok,
  pub readonly block: Block,
  pub readonly time: Int = 0,      // simulated seconds since the start
  trend: Queue<Sample> = Queue(),  // oldest first
}

fn Bench.visit_tables(edit self, edit visitor: Visitor) { @trend.visit(edit visitor) }

pub fn share(take bench: Bench) -> SharedState<Bench> {
  shared_state.new(bench, Bench.visit_tables)
}

pub fn Bench.new(take block: Block = Block()) -> Bench {
  claim is_healthy(result) and has_seen_last_reading(result)

  Bench { controller: Controller(block.temperature()), block }
}

// What a loop's next steps add up to, in hundredths. Each is half a point more than the last.
spec fn reach(regulator: Loop, seconds: Int) -> Int {
  regulator.max_change.units * seconds + step_growth / 2 * seconds * (seconds - 1)
}

// Unless there's a fault, manual holds the power, and a loop moves it by no more than its steps.
pub spec fn has_not_jumped(before: Controller, after: Controller, seconds: Int) -> Bool {
  if before.mode is :manual and after.mode is not :faulted(_) {
    return after.mode is :manual and after.power == before.power
  }

  if before.mode is :automatic(first) and after.mode is not :faulted(_) {
    (after.power - before.power).units.abs() <= reach(first, seconds)
      and after.mode is :automatic(last)
      and last.max_change.units == min(first.max_change.units + step_growth * seconds, full_power)
  }
}

// In automatic the power is within the limit, or else each second has lowered it by a whole step.
pub spec fn has_kept_to_limit(before: Controller, after: Controller, seconds: Int) -> Bool {
  if after.mode is :automatic(_) and after.power > after.limit {
    before.mode is :automatic(first) and (before.power - after.power).units == reach(first, seconds)
  }
}

pub fn Bench.run(edit self, seconds: Step) {
  // **The latch.** Time doesn't end a fault, and an open wire always starts one.
  claim if old @controller.mode is :faulted(fault) { @controller.mode == :faulted(fault) }
  claim if old @sensor.condition is :open { @controller.mode is :faulted(_) }

  // **No jump.** Time moves the power no faster than the mode allows.
  claim has_not_jumped(old @controller, @controller, seconds)

  // **The limit.** Time eases the loop's power down to it, and keeps it within.
  claim has_kept_to_limit(old @controller, @controller, seconds)

  // **Settings.** Time changes no setting or part, and changes the proposal only as a run settles.
  claim @controller.gains == old @controller.gains and @controller.limit == old @controller.limit
  claim @sensor.condition == old @sensor.condition and @heater == old @heater
  claim @controller.proposal == old @controller.proposal
    or (old @controller.outcome is :running and @controller.outcome is :settled)

  // **Programs.** Time starts no program, and moves the target only while one is running.
  claim if not is_running(old @controller.program) {
    @controller.program == old @controller.program and @controller.target == old @controller.target
  }

  // **A full soak.** `tick` says which seconds count, and no more count than have passed.
  claim 0 <= total_soaked(@controller.program) - total_soaked(old @controller.program) <= seconds

  // **No old reading.** The latest reading is from the sensor as it is now.
  claim @sensor.last_condition == @sensor.condition

  // **No false alarm.** A healthy block doesn't get a fault, however long it runs.
  claim if is_healthy(old self) { is_healthy(self) and @controller.mode is not :faulted(_) }

  // **No runaway.** runaway.stet says how hot a contained block can be.
  claim has_seen_last_reading(self)
  claim every level: Int {
    if is_contained(old self, level) { is_contained(self, level) }
  }

  // **Loose sensor.** deadline.stet says how soon a fault is due.
  claim @time == old @time + seconds
  claim every time: Int {
    if is_due(old self, time) { is_due(self, time) }
  }

  for done in 0..seconds {
    invariant has_not_jumped(old @controller, @controller, done)

    // Power that's still above the limit has come down by a whole step in each second so far.
    invariant has_kept_to_limit(old @controller, @controller, done)
    invariant if done > 0 { @sensor.last_condition == @sensor.condition }
    invariant if not is_running(old @controller.program) {
      @controller.program == old @controller.program
        and @controller.target == old @controller.target
    }

    invariant 0 <= total_soaked(@controller.program) - total_soaked(old @controller.program) <= done

    spec before = self
    @tick()
    proof health.stays_healthy(before, self)
    prove every level: Int {
      if is_contained(before, level) { is_contained(self, level) }
    } by {
      runaway.stays_contained(before, self, level)
    }
  }
}

pub spec fn Bench.power_given(self) -> Power {
  if @heater is :dead { 0 } else { @controller.power }
}

// Whether this is the bench a second later, as far as the watchdog is concerned.
pub spec fn Bench.follows(self, before: Bench) -> Bool {
  @time == before.time + 1
    and @block.follows(before.block, before.power_given())
    and @heater == before.heater
    and @sensor.follows(before.sensor, @block.temperature())
    and @controller.has_watched(
      before.controller,
      if @sensor.condition is :open { none } else { @sensor.last },
    )
}

fn Bench.tick(edit self) {
  // While there's a fault, the block is given no power.
  claim before Block.heat(_, power) {
    if old @controller.mode is :faulted(_) { power == 0 }
  }

  claim @follows(old self)

  // **The limit.** A second ends above it only as the power eases down.
  claim has_kept_to_limit(old @controller, @controller, 1)

  // **A full soak.** A second is judged by what the sensor gave in that second.
  claim has_soaked_fairly(
    old @controller.program,
    @controller.program,
    if @sensor.condition is :open { none } else { @sensor.last },
  )

  @time += 1
  @block.heat(if @heater is :dead { 0 } else { @controller.power })
  @controller.sample(@sensor.measure(@block.temperature()))
  @record()
}

fn Bench.record(edit self) {
  if @trend.size() == max_trend { _ = @trend.pop_front() }
  @trend.push_back(Sample {
    time: @time,
    target: @controller.target,
    reading: @controller.reading,
    power: @controller.power,
    block: @block.temperature(),
  })
}

// Returns the last `size` seconds, oldest first, or as many as there have been.
pub fn Bench.recent_samples(self, size: TrendSize) -> List<Sample> {
  var samples = List<Sample>()
  for index in max(@trend.size() - size, 0)..@trend.size() {
    samples.push(@trend.get(index) else panic("the index is within the queue"))
  }

  samples
}
