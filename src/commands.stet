// Carries out a command on the bench, and states the rules that every command keeps.
import ./bench { Bench, has_kept_to_limit, has_not_jumped }
import ./controller { Mode }
import ./deadline { is_due }
import ./health { has_working_parts, is_healthy }
import ./program { has_kept_place, is_at_start, is_running, total_soaked }
import ./protocol { Command }
import ./replies
import ./runaway { has_seen_last_reading, is_contained }

spec fn has_switched(before: Mode, after: Mode) -> Bool {
  (before is :manual and after is :automatic(_)) or (before is :automatic(_) and after is :manual)
}

// Each rule has one heading, with all that's claimed of it here.
pub fn run(edit bench: Bench, command: Command) -> Text {
  spec before = old bench.controller
  spec was_ready = before.mode is :manual | :automatic(_)
  spec was_tuning = before.mode is :tuning(_, _)
  spec was_stale = old bench.sensor.last_condition is :stuck | :loose
    and old bench.sensor.condition is :ok | :noisy

  // **When a command works.** It's refused at any other time. Those left out are only tested.
  claim match command {
    :manual => succeeds == was_ready
    :automatic => succeeds == (was_ready and not was_stale)
    :run_program => succeeds == (was_ready and not was_stale and before.program is not none)
    :set_power(_) => succeeds == (before.mode is :manual)
    :set_target(_) => succeeds == (not was_tuning and not is_running(before.program))
    :set_gains(_) | :set_limit(_) => succeeds == not was_tuning
    :accept => succeeds == (not was_tuning and before.proposal is not none)
    :tune => succeeds == (was_ready and not is_running(before.program))
    :abort => succeeds == was_tuning
    :reset => succeeds == (before.mode is :faulted(_) and before.reading is not none)
    else => true
  }

  // **Refusals.** A refused command changes nothing.
  claim if fails { identical(bench, old bench) }

  // **The mode and the power.** These commands lead where they say, and a reset doesn't restart
  // the heater. No other command changes either.
  claim match command {
    :manual => fails or bench.controller.mode is :manual
    :automatic | :run_program => fails or bench.controller.mode is :automatic(_)
    :set_power(power) =>
      fails or (bench.controller.mode is :manual and bench.controller.power == power)
    :tune => fails or bench.controller.mode is :tuning(_, _)
    :reset => fails or (bench.controller.mode is :manual and bench.controller.power == 0)
    :abort | :step(_) => true  // Controller says how a run ends, and what a second does.
    else => bench.controller.mode == before.mode and bench.controller.power == before.power
  }

  // **No jump.** Asking for a switch leaves the power alone, and so does any other way to make one.
  claim if command is :automatic | :manual | :run_program
      or has_switched(before.mode, bench.controller.mode) {
    bench.controller.power == before.power
  }

  // A new loop begins with its smallest step. Only time moves a running loop's power, or widens
  // its step.
  claim if command is not :step(_) and bench.controller.mode is :automatic(regulator) {
    if before.mode is :automatic(earlier) {
      regulator == earlier and bench.controller.power == before.power
    } else {
      regulator.max_change == 0.5
    }
  }

  claim if command is :step(seconds) { has_not_jumped(before, bench.controller, seconds) }

  // **No old reading.** Nothing starts the loop or a program from the reading of a stuck or loose
  // sensor that has since been mended. Only time brings a new reading.
  claim if was_stale {
    (before.mode is not :manual or bench.controller.mode is not :automatic(_))
      and (is_running(before.program) or not is_running(bench.controller.program))
  }

  claim bench.sensor.last_condition
    == if command is :step(_) { bench.sensor.condition } else { old bench.sensor.last_condition }

  // **The target.** Only TARGET, RUN and a running program change it.
  claim match command {
    :set_target(new) if succeeds => bench.controller.target == new
    :run_program if succeeds and not is_running(before.program) => {
      (before.program?.state == :paused and bench.controller.target == before.target)
        or (bench.controller.reading is some(seen) and bench.controller.target == min(seen, 400))
    }
    :step(_) if is_running(before.program) => true
    else => bench.controller.target == before.target
  }

  // **The limit.** Only LIMIT changes it. No command leaves automatic with the power raised above
  // it, and time eases the power down to it.
  claim bench.controller.limit
    == if command is :set_limit(new) and succeeds { new } else { before.limit }
  claim if bench.controller.mode is :automatic(_)
      and bench.controller.power > bench.controller.limit {
    bench.controller.power <= before.power and was_ready
  }

  claim if command is :step(seconds) { has_kept_to_limit(before, bench.controller, seconds) }

  // **Stored gains.** Only GAINS and ACCEPT change the gains. The proposal changes only when a run
  // settles.
  claim bench.controller.gains == match command {
    :set_gains(gains) if succeeds => gains
    :accept if succeeds => before.proposal?.gains
    else => before.gains
  }

  claim bench.controller.proposal == before.proposal
    or (command is :step(_) and before.outcome is :running and bench.controller.outcome is :settled)

  // **Programs.** RUN starts or resumes one, and nothing else does.
  claim if command is :run_program and succeeds { is_running(bench.controller.program) }
  claim if is_running(bench.controller.program) {
    is_running(before.program) or command is :run_program
  }

  // **A full soak.** Only time takes a program any further. Other commands keep its place, or take
  // it back to its start.
  claim match command {
    :step(seconds) =>
      0 <= total_soaked(bench.controller.program) - total_soaked(before.program) <= seconds
    :store_program(_) | :stop_program if succeeds => is_at_start(bench.controller.program)
    :run_program if succeeds and before.program?.state == :done =>
      is_at_start(bench.controller.program)
    else => has_kept_place(before.program, bench.controller.program)
  }

  // **The parts.** Only SENSOR and HEATER break or mend one.
  claim bench.sensor.condition
    == if command is :set_sensor(new) { new } else { old bench.sensor.condition }
  claim bench.heater == if command is :set_heater(new) { new } else { old bench.heater }

  // **The latch.** RESET is the only command that ends a fault, or changes its reason.
  claim if command is not :reset and before.mode is :faulted(fault) {
    bench.controller.mode == :faulted(fault)
  }

  // **The watchdog.** Until there's a fault, only time changes its counts or its floor.
  claim if command is not :step(_) and before.mode is not :faulted(_) {
    bench.controller.watchdog == before.watchdog
  }

  // **No false alarm.** A block is healthy until a caller breaks it, and again after a reset.
  claim if has_working_parts(bench)
      and (is_healthy(old bench) or (command is :reset and succeeds)) {
    is_healthy(bench)
  }

  // **No runaway.** A contained block stays so, until its sensor is changed or its fault is reset.
  claim if has_seen_last_reading(old bench) { has_seen_last_reading(bench) }
  claim if bench.sensor.condition is :stuck | :loose and (command is not :reset or fails) {
    every level: Int {
      if is_contained(old bench, level) { is_contained(bench, level) }
    }
  }

  // **Loose sensor.** No command puts off its fault, short of changing the sensor or a reset.
  claim if bench.sensor.condition is :loose and (command is not :reset or fails) {
    every time: Int {
      if is_due(old bench, time) { is_due(bench, time) }
    }
  }

  carry_out(edit bench, command)
  replies.reply_to(bench, command)
}

fn carry_out(edit bench: Bench, command: Command) {
  match command {
    :status | :trend(_) => {}
    :show_limit | :show_gains | :show_proposal | :show_program | :show_progress => {}
    :set_target(target) => bench.controller.set_target(target)
    :automatic => bench.controller.switch_to_automatic(bench.sensor.is_stale())
    :manual => bench.controller.switch_to_manual()
    :set_power(power) => bench.controller.set_power(power)
    :set_limit(limit) => bench.controller.set_limit(limit)
    :set_gains(gains) => bench.controller.set_gains(gains)
    :tune => bench.controller.start_tuning()
    :abort => bench.controller.abort_tuning()
    :accept => bench.controller.accept_proposal()
    :store_program(plan) => bench.controller.store_program(plan)
    :run_program => bench.controller.run_program(bench.sensor.is_stale())
    :pause_program => bench.controller.pause_program()
    :stop_program => bench.controller.stop_program()
    :reset => bench.controller.reset()
    :set_sensor(condition) => bench.sensor.condition = condition
    :set_heater(heater) => bench.heater = heater
    :step(seconds) => bench.run(seconds)
  }
}
