// The controller. It knows the block only by the readings that it's given, one each second.
import ./block { holds_at_most }
import ./figures { hundredths_per_power_unit, max_count, room_reading }
import ./pid { Gains, Loop }
import ./program { Plan, Program, has_kept_place, has_soaked_fairly, is_running }
import ./tuner { Proposal, Run }
import ./units { Percent, Power, Reading, Target }
import ./watchdog { Watchdog }

pub type Mode = manual | automatic(Loop) | tuning(Run, Resume) | faulted(Fault)
pub type Fault = sensor_open | fast_fall | no_rise | no_fall

// Where the controller goes back to when a tuning run ends, and with how much power at most.
pub data Resume { is_automatic: Bool, power: Power }

// How the latest tuning run went.
pub type Outcome = never_run | running | settled | irregular | timed_out | aborted | faulted

// Why a command doesn't apply just now.
pub type Refusal =
  | not_manual
  | faulted
  | no_fault
  | sensor_open
  | stale_reading
  | tuning
  | not_tuning
  | no_proposal
  | no_program
  | running
  | not_running

pub type Controller {
  pub readonly reading: Reading?,
  pub readonly mode: Mode = :manual,
  pub readonly power: Power = 0,
  pub readonly limit: Power = 100,  // on the loop's power
  pub readonly target: Target = 20,
  pub readonly gains: Gains = pid.factory_gains,
  pub readonly proposal: Proposal? = none,  // from the latest run that settled
  pub readonly outcome: Outcome = :never_run,
  pub readonly program: Program? = none,
  pub readonly watchdog: Watchdog = Watchdog(),
}
  // **Broken sensor.** With no reading there's a fault, and with a fault the heater is off.
  claim if @reading is none { @mode is :faulted(_) }
  claim if @mode is :faulted(_) { @power == 0 }

  // **The latch.** Only a reset ends a fault, or changes its reason.
  claim every pub method except [reset] {
    if old @mode is :faulted(fault) { @mode == :faulted(fault) }
  }

  // **No jump.** No command moves a running loop's power, or lets the loop move it any faster.
  claim every pub method except [sample] {
    if old @mode is :automatic(before) and @mode is :automatic(after) {
      after == before and @power == old @power
    }
  }

  // **The watchdog.** No command puts off a fault, however often it's repeated.
  claim every pub method except [sample, reset] { @watchdog == old @watchdog }

  // **Refusals.** A refused command changes nothing.
  claim every pub method {
    if fails { identical(self, old self) }
  }

  // **Stored gains.** Only a caller changes the gains, and nobody does during a run. The proposal
  // changes only as a run settles, and a Proposal can only be made from regular swings.
  claim every pub method except [set_gains, accept_proposal] { @gains == old @gains }
  claim every pub method {
    if old @mode is :tuning(_, _) { @gains == old @gains }
  }
  claim every pub method {
    @proposal == old @proposal or (old @outcome is :running and @outcome is :settled)
  }
  claim (@mode is :tuning(_, _)) == (@outcome is :running)

  // **Programs.** One runs only in automatic, and only `run_program` starts or resumes it.
  claim if is_running(@program) { @mode is :automatic(_) }
  claim every pub method except [run_program] {
    if is_running(@program) { is_running(old @program) }
  }

  // **The target.** Only a caller or a running program changes it.
  claim every pub method except [set_target, run_program] {
    @target == old @target or is_running(old @program)
  }

  // **The limit.** Only a caller changes it.
  claim every pub method except [set_limit] { @limit == old @limit }

  // **The limit.** Nothing that ends in automatic has raised the power above it.
  claim every pub method {
    if @mode is :automatic(_) and @power > @limit { @power <= old @power }
  }

  // **No old power.** However a run ends, neither the heater nor the loop is left with more power
  // than holds the target.
  claim every pub method {
    if old @mode is :tuning(_, _) and @mode is not :tuning(_, _) {
      holds_at_most(@power, @target)
        and if @mode is :automatic(started) { holds_at_most(started.accumulated_power(), @target) }
    }
  }

  // Nor does any way from manual to automatic store more than holds the reading, unless ki is 0.
  claim every pub method {
    if old @mode is :manual and @mode is :automatic(started) and @gains.ki > 0 {
      @reading is some(seen) and holds_at_most(started.accumulated_power(), seen)
    }
  }

  // **Going back.** Unless it faults, a run ends in the mode that it saved, with the saved power or
  // the one that holds the target, whichever is lower. In automatic, that's cut to the limit.
  claim every pub method {
    if old @mode is :tuning(_, resume) {
      lower =
        min(resume.power.units, max(@target.units - room_reading, 0) / hundredths_per_power_unit)
      match @mode {
        :tuning(_, kept) => kept == resume
        :manual => not resume.is_automatic and @power.units == lower
        :automatic(started) => resume.is_automatic
          and @power.units == min(lower, @limit.units)
          and started == Loop(Percent.units(lower), cools_below: @target)
        :faulted(_) => @outcome is :faulted
      }
    }
  }

pub fn Controller.new(reading: Reading) -> Controller { Controller { reading } }

fn Controller.check_not_tuning(self) {
  if @mode is :tuning(_, _) { fail Refusal.tuning }
}

fn Controller.check_not_running(self) {
  if @program?.state == :running { fail Refusal.running }
}

// Checks that a caller may take charge of the heater.
fn Controller.check_ready(self) {
  if @mode is :faulted(_) { fail Refusal.faulted }
  @check_not_tuning()
}

// ## Settings

pub fn Controller.set_target(edit self, target: Target) {
  @check_not_tuning()
  @check_not_running()
  @target = target
}

pub fn Controller.set_gains(edit self, gains: Gains) {
  @check_not_tuning()
  @gains = gains
}

pub fn Controller.set_limit(edit self, limit: Power) {
  @check_not_tuning()
  @limit = limit
}

pub fn Controller.set_power(edit self, power: Power) {
  @check_ready()
  if @mode is not :manual { fail Refusal.not_manual }
  @power = power
}

// ## Manual and automatic

pub fn Controller.switch_to_manual(edit self) {
  // **No jump.** The power stays where it is, and `sample` leaves it there.
  claim @power == old @power
  claim succeeds == (old @mode is :manual | :automatic(_))
  claim if succeeds { @mode is :manual }

  @check_ready()
  @interrupt_program()
  @mode = :manual
}

pub fn Controller.switch_to_automatic(edit self, is_stale: Bool) {
  // **No jump.** The power stays where it is, and `sample` then keeps within `max_change`.
  claim @power == old @power
  claim succeeds == (old @mode is :manual | :automatic(_) and not is_stale)
  claim if succeeds and old @mode is :manual {
    @mode is :automatic(started)
      and @reading is some(seen)
      and started == Loop.taking_over(@gains, @target, seen, @power)
  }

  _ = @take_over(toward: @target, is_stale)
}

// Puts the loop in charge, unless it is already, and returns the reading to start from. AUTO and
// RUN both come through here, so a rule about taking over belongs here.
//
// The controller can't see that its sensor has been mended, so it's told if its reading is stale.
fn Controller.take_over(edit self, toward: Target, is_stale: Bool) -> Reading {
  @check_ready()
  if is_stale { fail Refusal.stale_reading }
  reading = @reading else panic("with no reading there's a fault")
  if @mode is :manual {
    @mode = :automatic(Loop.taking_over(@gains, toward, reading, @power))
  }

  reading
}

// ## Tuning

pub fn Controller.start_tuning(edit self) {
  // **Going back.** It saves the manual power, or the power that the loop has accumulated.
  claim succeeds == (old @mode is :manual | :automatic(_) and not is_running(old @program))
  claim if succeeds {
    @mode is :tuning(_, saved)
      and if old @mode is :automatic(running) {
        saved.is_automatic and saved.power == running.accumulated_power()
      } else {
        not saved.is_automatic and saved.power == old @power
      }
  }

  @check_ready()
  @check_not_running()
  reading = @reading else panic("with no reading there's a fault")
  resume = match @mode {
    // The loop's own power may be far from what the block needs once it has reached the target.
    :automatic(regulator) => Resume { is_automatic: true, power: regulator.accumulated_power() }
    else => Resume { is_automatic: false, power: @power }
  }

  run = Run(@target, reading)
  @power = run.power()
  @mode = :tuning(run, resume)
  @outcome = :running
}

pub fn Controller.abort_tuning(edit self) {
  claim succeeds == (old @mode is :tuning(_, _))
  claim if succeeds { @outcome is :aborted }

  :tuning(_, resume) = @mode else fail Refusal.not_tuning
  @end_tuning(:aborted, resume)
}

fn Controller.end_tuning(edit self, outcome: Outcome, resume: Resume) {
  proved require @mode is :tuning(_, _) and outcome is not :running

  // The saved power may have been meant for a warm-up, or for a hotter target.
  power = min(resume.power, block.heater_power_for(@target))
  @outcome = outcome
  if resume.is_automatic {
    @power = min(power, @limit)
    @mode = :automatic(Loop(power, cools_below: @target))
  } else {
    @power = power
    @mode = :manual
  }
}

pub fn Controller.accept_proposal(edit self) {
  claim if succeeds { @proposal?.gains == @gains } else { @gains == old @gains }

  @check_not_tuning()
  @gains = @proposal?.gains else fail Refusal.no_proposal
}

// ## Programs

fn Controller.has_program_under_way(self) -> Bool { @program?.state is some(:running | :paused) }

pub fn Controller.store_program(edit self, take plan: Plan) {
  if @has_program_under_way() { fail Refusal.running }
  @program = Program(plan)
}

pub fn Controller.run_program(edit self, is_stale: Bool) {
  // **No jump.** It takes over as `switch_to_automatic` does, but toward the segment's temperature.
  claim @power == old @power
  claim if succeeds and old @mode is :manual {
    @mode is :automatic(started)
      and @reading is some(seen)
      and @program is some(begun)
      and started
        == Loop.taking_over(@gains, begun.plan.segments[begun.index].temperature, seen, @power)
  }

  goal = @program?.first_goal() else {
    @check_ready()  // A fault or a tuning run is the refusal, even with no program.
    fail Refusal.no_program
  }

  // A ramp's target begins near the reading, so only its goal says which way the block is to go.
  reading = @take_over(toward: goal, is_stale)
  if edit @program is some(stored) { @target = stored.start(@target, reading) }
}

pub fn Controller.pause_program(edit self) {
  if not @has_program_under_way() { fail Refusal.not_running }
  @interrupt_program()
}

pub fn Controller.stop_program(edit self) {
  if not @has_program_under_way() { fail Refusal.not_running }
  if edit @program is some(stored) { stored.stop() }
}

// Pauses the program, if there's one running.
fn Controller.interrupt_program(edit self) {
  if edit @program is some(stored) { stored.pause() }
}

// ## Faults

fn Controller.find_fault(edit self, measured: Reading?) -> Fault? {
  reading = measured else return :sensor_open
  match try @watchdog.observe(@power, reading) {
    :fast_fall => :fast_fall
    :no_rise => :no_rise
    :no_fall => :no_fall
  }
}

pub fn Controller.reset(edit self) {
  // A reset needs a reading, and never restarts the heater by itself.
  claim succeeds == (old @mode is :faulted(_) and old @reading is not none)
  claim if succeeds { @mode is :manual and @power == 0 }

  if @mode is not :faulted(_) { fail Refusal.no_fault }
  if @reading is none { fail Refusal.sensor_open }
  @mode = :manual
  @watchdog = Watchdog()
}

// ## Each second

// Whether one second has led to the right fault, or else to none and the right count.
pub spec fn Controller.has_watched(self, before: Controller, measured: Reading?) -> Bool {
  if before.mode is :faulted(fault) { return @mode == :faulted(fault) }
  reading = measured else return @mode is :faulted(:sensor_open)
  if before.watchdog.is_too_low(reading) {
    @mode is :faulted(:fast_fall)
  } else if before.watchdog.heating_after(before.power, reading) > max_count {
    @mode is :faulted(:no_rise)
  } else if before.watchdog.cooling_after(before.power, reading) > max_count {
    @mode is :faulted(:no_fall)
  } else {
    @mode is not :faulted(_) and @watchdog.follows(before.watchdog, before.power, reading)
  }
}

// Takes this second's reading, if the sensor gave one, and decides the power for the next second.
pub fn Controller.sample(edit self, measured: Reading?) {
  claim @reading == measured

  // **No jump.** Manual holds the power. A loop keeps within a step that grows by half a point.
  claim if old @mode is :manual and @mode is not :faulted(_) {
    @mode is :manual and @power == old @power
  }

  claim if old @mode is :automatic(before) and @mode is not :faulted(_) {
    (@power - old @power).abs() <= before.max_change
      and @mode is :automatic(after)
      and after.max_change == min(before.max_change + 0.5, 100)
  }

  // **The watchdog.** It counts every second, in every mode, and gives `no_rise` or `no_fall` past
  // 3,000 percent-seconds. A reading that's too low gives `fast_fall` at once.
  claim @has_watched(old self, measured)

  // **A full soak.** The program is given this second's reading, and is given it once.
  claim has_soaked_fairly(old @program, @program, measured)

  // A running program has every second, and sets the target. A fault pauses it where it was.
  claim if old @program is some(before) and before.state is :running {
    @program is some(after)
      and if @mode is not :faulted(_) and measured is some(reading) {
        after.has_kept_going(before, old @target, @target, reading)
          and before.allows_move(old @target, @target, reading)
      } else {
        after.state is :paused and has_kept_place(before, after) and @target == old @target
      }
  }

  // A run is called settled only if its own latest swings were regular.
  claim if old @mode is :tuning(run, _) and @outcome is :settled {
    @proposal is some(proposal) and proposal.swings[..3] == run.swings.last_items(3)
  }

  if @mode is not :faulted(_) and @find_fault(measured) is some(fault) {
    @interrupt_program()
    if @mode is :tuning(_, _) { @outcome = :faulted }
    @power = 0
    @mode = :faulted(fault)
  }

  if measured is some(reading) and @reading is some(last_reading) {
    if edit @program is some(stored) { @target = stored.advance(@target, reading) }
    @regulate(reading, last_reading)
  }

  @reading = measured
}

fn Controller.regulate(edit self, reading: Reading, last_reading: Reading) {
  match edit @mode {
    :manual | :faulted(_) => {}
    :automatic(regulator) => {
      input = pid.Input { target: @target, reading, last_reading, power: @power, limit: @limit }
      @power = regulator.next_power(@gains, input)
    }
    :tuning(run, saved) => {
      resume = copy saved
      match run.advance(reading) {
        :running => @power = run.power()
        :irregular => @end_tuning(:irregular, resume)
        :timed_out => @end_tuning(:timed_out, resume)
        :settled(proposal) => {
          @proposal = proposal
          @end_tuning(:settled, resume)
        }
      }
    }
  }
}
