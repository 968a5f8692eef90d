// Words the reply to a command that has been carried out. README.md shows each kind.
import ./bench { Bench, Sample }
import ./controller { Mode, Refusal }
import ./pid { Gains }
import ./program { Plan, Program }
import ./protocol { Command }
import ./tuner { Proposal }
import ./units { Reading }

// Fails if the command asks to see a proposal or a program, and there's none.
pub fn reply_to(bench: Bench, command: Command) -> Text {
  match command {
    :show_limit | :set_limit(_) => "OK limit={bench.controller.limit}"
    :show_gains | :set_gains(_) | :accept => "OK {describe_gains(bench.controller.gains)}"
    :show_proposal =>
      "OK {describe_proposal(bench.controller.proposal else fail Refusal.no_proposal)}"
    :show_program | :store_program(_) =>
      "OK {describe_plan(bench.controller.program?.plan else fail Refusal.no_program)}"
    :show_progress =>
      "OK {describe_progress(bench.controller.program else fail Refusal.no_program)}"
    :trend(size) => "OK {describe_trend(bench.recent_samples(size))}"
    else => "OK {status(bench)}"
  }
}

fn status(bench: Bench) -> Text {
  panel = bench.controller
  fault = if panel.mode is :faulted(reason) { reason.name } else { "none" }
  "time={bench.time} mode={mode_name(panel.mode)} target={panel.target}"
    + " reading={describe_reading(panel.reading)} power={panel.power}"
    + " tuning={panel.outcome.name} fault={fault}"
}

table mode_name(mode: Mode) -> Str {
  :manual       => "manual"
  :automatic(_) => "auto"
  :tuning(_, _) => "tune"
  :faulted(_)   => "fault"
}

fn describe_reading(reading: Reading?) -> Text { reading?.text() else "none" }

fn describe_gains(gains: Gains) -> Text { "kp={gains.kp} ki={gains.ki} kd={gains.kd}" }

fn describe_proposal(proposal: Proposal) -> Text {
  periods = proposal.swings.map(swing => "{swing.period()}").join(",")
  heights = proposal.swings.map(swing => "{swing.height()}").join(",")
  "{describe_gains(proposal.gains)} periods={periods} heights={heights}"
}

fn describe_plan(plan: Plan) -> Text {
  segments = plan.segments.map(segment => "{segment.temperature}/{segment.rate}/{segment.soak}")
  "band={plan.band} segments={segments.join(",")}"
}

fn describe_progress(stored: Program) -> Text {
  "program={stored.state.name} segment={stored.index + 1}"
    + " soaked={stored.soaked} waited={stored.waited}"
}

// A count, and then a line for each sample.
fn describe_trend(samples: [Sample]) -> Text {
  var text = "{samples.size}"
  for sample in samples {
    text.add(
      "\ntime={sample.time} target={sample.target} reading={describe_reading(sample.reading)}"
    )
    text.add(" power={sample.power} block={sample.block}")
  }

  text
}
