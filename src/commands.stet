// Carries out a command on the bench, and states the rules that every command keeps.
import ./bench { Bench, has_kept_to_limit, has_not_jumped }
import ./controller { Mode }
import ./deadline { is_due }
import ./health { has_working_parts, is_healthy }
import ./program { has_kept_place, is_at_start, is_running, total_soaked }
import ./protocol { Command }
import ./replies
import ./runaway { has_seen_last_reading, is_contained }

spec fn has_switched(before: Mode, after: Mode) -> Bool {
  (before is :manual and after is :automatic(_)) or (before is :automatic(_) and after is :manual)
}

pub fn run(edit bench: Bench, command: Command) -> Text {
  spec was_stale = old bench.sensor.last_condition is :stuck | :loose
    and old bench.sensor.condition is :ok | :noisy

  // **No jump.** A switch leaves the power alone, and a new loop begins with its smallest step.
  // Only time moves a running loop's power, or widens its step.
  claim if command is :automatic | :manual {
    bench.controller.power == old bench.controller.power
      and succeeds
        == (old bench.controller.mode is :manual | :automatic(_)
          and (command is :manual or not was_stale))
  }

  claim if command is :manual and succeeds { bench.controller.mode is :manual }
  claim if command is :automatic and succeeds { bench.controller.mode is :automatic(_) }
  claim if command is not :step(_) and bench.controller.mode is :automatic(after) {
    if old bench.controller.mode is :automatic(before) {
      after == before and bench.controller.power == old bench.controller.power
    } else {
      after.max_change == 0.5
    }
  }

  // Whichever command makes the switch, it doesn't move the power.
  claim if has_switched(old bench.controller.mode, bench.controller.mode) {
    bench.controller.power == old bench.controller.power
  }

  // POWER works only in manual, and ABORT only in a run. TUNE leads nowhere but to a run.
  claim if command is :set_power(power) {
    succeeds == (old bench.controller.mode is :manual)
      and (fails or (bench.controller.mode is :manual and bench.controller.power == power))
  }

  claim if command is :abort { succeeds == (old bench.controller.mode is :tuning(_, _)) }
  claim if command is :tune and succeeds { bench.controller.mode is :tuning(_, _) }

  claim if command is :step(seconds) {
    has_not_jumped(old bench.controller, bench.controller, seconds)
  }

  // **The latch.** RESET is the only command that ends a fault, or changes its reason.
  claim if command is not :reset and old bench.controller.mode is :faulted(fault) {
    bench.controller.mode == :faulted(fault)
  }

  // A reset needs a reading, and doesn't restart the heater.
  claim if command is :reset {
    succeeds
      == (old bench.controller.mode is :faulted(_) and old bench.controller.reading is not none)
  }

  claim if command is :reset and succeeds {
    bench.controller.mode is :manual and bench.controller.power == 0
  }

  // **No old reading.** Nothing starts the loop or a program from the reading of a stuck or loose
  // sensor that has since been mended. Only time brings a new reading.
  claim if was_stale {
    (old bench.controller.mode is not :manual or bench.controller.mode is not :automatic(_))
      and (is_running(old bench.controller.program) or not is_running(bench.controller.program))
  }

  claim bench.sensor.last_condition
    == if command is :step(_) { bench.sensor.condition } else { old bench.sensor.last_condition }

  // **Stored gains.** Only GAINS and ACCEPT change the gains, and not during a run. The proposal
  // changes only when a run settles.
  claim bench.controller.gains == match command {
    :set_gains(gains) if succeeds => gains
    :accept if succeeds => old bench.controller.proposal?.gains
    else => old bench.controller.gains
  }

  claim if command is :set_gains(_) | :set_target(_) | :accept {
    succeeds
      == (old bench.controller.mode is not :tuning(_, _)
        and (command is not :set_target(_) or not is_running(old bench.controller.program))
        and (command is not :accept or old bench.controller.proposal is not none))
  }

  claim bench.controller.proposal == old bench.controller.proposal
    or (command is :step(_)
      and old bench.controller.outcome is :running
      and bench.controller.outcome is :settled)

  // **Programs.** Only RUN starts or resumes one, and it can whenever AUTO could.
  claim if is_running(bench.controller.program) {
    is_running(old bench.controller.program) or command is :run_program
  }

  claim if command is :run_program {
    bench.controller.power == old bench.controller.power
      and succeeds
        == (old bench.controller.mode is :manual | :automatic(_)
          and old bench.controller.program is not none
          and not was_stale)
      and (fails
        or (is_running(bench.controller.program) and bench.controller.mode is :automatic(_)))
  }

  // **A full soak.** Only time takes a program any further. Other commands keep its place, or take
  // it back to its start.
  spec earlier = old bench.controller.program
  claim match command {
    :step(seconds) => 0 <= total_soaked(bench.controller.program) - total_soaked(earlier) <= seconds
    :store_program(_) | :stop_program if succeeds => is_at_start(bench.controller.program)
    :run_program if succeeds and earlier?.state == :done => is_at_start(bench.controller.program)
    else => has_kept_place(earlier, bench.controller.program)
  }

  // **The limit.** Only LIMIT changes it, and that works at any time but during a tuning run.
  claim bench.controller.limit
    == if command is :set_limit(new) and succeeds { new } else { old bench.controller.limit }
  claim if command is :set_limit(_) { fails == (old bench.controller.mode is :tuning(_, _)) }

  // No command leaves automatic with the power raised above the limit, and time eases it down.
  claim if bench.controller.mode is :automatic(_)
      and bench.controller.power > bench.controller.limit {
    bench.controller.power <= old bench.controller.power
      and old bench.controller.mode is :manual | :automatic(_)
  }

  claim if command is :step(seconds) {
    has_kept_to_limit(old bench.controller, bench.controller, seconds)
  }

  // **Refusals.** A refused command changes nothing.
  claim if fails { identical(bench, old bench) }

  // **No side effects.** Each of these is changed only by its own commands.
  claim match command {
    :set_target(new) if succeeds => bench.controller.target == new
    :run_program if succeeds and not is_running(earlier) => {
      (earlier?.state == :paused and bench.controller.target == old bench.controller.target)
        or (bench.controller.reading is some(seen) and bench.controller.target == min(seen, 400))
    }
    :step(_) if is_running(old bench.controller.program) => true
    else => bench.controller.target == old bench.controller.target
  }

  claim bench.sensor.condition
    == if command is :set_sensor(new) { new } else { old bench.sensor.condition }
  claim bench.heater == if command is :set_heater(new) { new } else { old bench.heater }
  claim if command is not :automatic
      | :manual
      | :set_power(_)
      | :tune
      | :abort
      | :run_program
      | :reset
      | :step(_) {
    bench.controller.mode == old bench.controller.mode
      and bench.controller.power == old bench.controller.power
  }

  // **No rise.** Until there's a fault, only the passing of time changes the watchdog's count.
  claim if command is not :step(_) and old bench.controller.mode is not :faulted(_) {
    bench.controller.watchdog == old bench.controller.watchdog
  }

  // **No false alarm.** A block is healthy until a caller breaks it, and again after a reset.
  claim if has_working_parts(bench)
      and (is_healthy(old bench) or (command is :reset and succeeds)) {
    is_healthy(bench)
  }

  // **No runaway.** A contained block stays so, until its sensor is changed or its fault is reset.
  claim if has_seen_last_reading(old bench) { has_seen_last_reading(bench) }
  claim if bench.sensor.condition is :stuck | :loose and (command is not :reset or fails) {
    every level: Int {
      if is_contained(old bench, level) { is_contained(bench, level) }
    }
  }

  // **Loose sensor.** No command puts off its fault, short of changing the sensor or a reset.
  claim if bench.sensor.condition is :loose and (command is not :reset or fails) {
    every time: Int {
      if is_due(old bench, time) { is_due(bench, time) }
    }
  }

  carry_out(edit bench, command)
  replies.reply_to(bench, command)
}

fn carry_out(edit bench: Bench, command: Command) {
  match command {
    :status | :trend(_) => {}
    :show_limit | :show_gains | :show_proposal | :show_program | :show_progress => {}
    :set_target(target) => bench.controller.set_target(target)
    :automatic => bench.controller.switch_to_automatic(bench.sensor.is_stale())
    :manual => bench.controller.switch_to_manual()
    :set_power(power) => bench.controller.set_power(power)
    :set_limit(limit) => bench.controller.set_limit(limit)
    :set_gains(gains) => bench.controller.set_gains(gains)
    :tune => bench.controller.start_tuning()
    :abort => bench.controller.abort_tuning()
    :accept => bench.controller.accept_proposal()
    :store_program(plan) => bench.controller.store_program(plan)
    :run_program => bench.controller.run_program(bench.sensor.is_stale())
    :pause_program => bench.controller.pause_program()
    :stop_program => bench.controller.stop_program()
    :reset => bench.controller.reset()
    :set_sensor(condition) => bench.sensor.condition = condition
    :set_heater(heater) => bench.heater = heater
    :step(seconds) => bench.run(seconds)
  }
}
