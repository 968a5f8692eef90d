// Reads a line as a command. README.md describes each of them.
import ./bench { Heater, Step, TrendSize }
import ./pid { Gain, Gains, GainValue }
import ./program { Band, Plan, Rate, Segment, Segments, Soak, Temperature }
import ./sensor
import ./units { Degrees, Percent, Power, Target }

pub type Command =
  | status
  | trend(TrendSize)
  | set_target(Target)
  | automatic
  | manual
  | set_power(Power)
  | show_limit
  | set_limit(Power)
  | show_gains
  | set_gains(Gains)
  | tune
  | abort
  | show_proposal
  | accept
  | show_program
  | store_program(Plan)
  | show_progress
  | run_program
  | pause_program
  | stop_program
  | reset
  | set_sensor(sensor.Condition)
  | set_heater(Heater)
  | step(Step)

pub type ParseError =
  | unknown       // The first word isn't a command.
  | bad_argument  // An argument is missing, extra, misspelled or out of range.

pub fn parse(line: [u8]) -> Command {
  // **The latch.** No other word is read as a reset.
  claim if succeeds and result is :reset {
    line.utf8() is some(typed) and typed.lower_ascii().word_list() == ["reset"]
  }

  // **Programs.** Nor is any other read as RUN.
  claim if succeeds and result is :run_program {
    line.utf8() is some(typed) and typed.lower_ascii().word_list() == ["run"]
  }

  // **The limit.** Nor as LIMIT.
  claim if succeeds and result is :set_limit(_) {
    line.utf8() is some(typed) and typed.lower_ascii().word_list() is ["limit", _]
  }

  text = (line.utf8() else fail ParseError.unknown).lower_ascii()
  words = text.words().list()
  verb = words.first() else fail ParseError.unknown
  arguments = words[1..]
  command: Command? = match verb {
    "status" => alone(arguments, :status)
    "trend" => parse_trend(arguments)
    "target" => parse_target(arguments)
    "auto" => alone(arguments, :automatic)
    "manual" => alone(arguments, :manual)
    "power" => parse_power(arguments)
    "limit" => parse_limit(arguments)
    "gains" => parse_gains(arguments)
    "tune" => alone(arguments, :tune)
    "abort" => alone(arguments, :abort)
    "proposal" => alone(arguments, :show_proposal)
    "accept" => alone(arguments, :accept)
    "program" => parse_program(arguments)
    "progress" => alone(arguments, :show_progress)
    "run" => alone(arguments, :run_program)
    "pause" => alone(arguments, :pause_program)
    "stop" => alone(arguments, :stop_program)
    "reset" => alone(arguments, :reset)
    "sensor" => parse_sensor(arguments)
    "heater" => parse_heater(arguments)
    "step" => parse_step(arguments)
    else => fail ParseError.unknown
  }

  command else fail ParseError.bad_argument
}

fn alone(arguments: [Str], command: Command) -> Command? {
  if arguments.is_empty() { command } else { none }
}

fn parse_trend(arguments: [Str]) -> Command? {
  [seconds] = arguments else return none
  :trend(try TrendSize.of(try seconds.parse_digits(10)))
}

fn parse_target(arguments: [Str]) -> Command? {
  [target] = arguments else return none
  :set_target(try Target.of(try Degrees.read(target)))
}

fn parse_power(arguments: [Str]) -> Command? {
  [power] = arguments else return none
  :set_power(try Power.of(try Percent.read(power)))
}

fn parse_limit(arguments: [Str]) -> Command? {
  if arguments.is_empty() { return :show_limit }
  [limit] = arguments else return none
  :set_limit(try Power.of(try Percent.read(limit)))
}

fn parse_gains(arguments: [Str]) -> Command? {
  if arguments.is_empty() { return :show_gains }
  [kp, ki, kd] = arguments else return none
  :set_gains(Gains { kp: try parse_gain(kp), ki: try parse_gain(ki), kd: try parse_gain(kd) })
}

fn parse_gain(word: Str) -> Gain? { Gain.of(try GainValue.read(word)) }

fn parse_program(arguments: [Str]) -> Command? {
  band = arguments.first() else return :show_program
  var segments = List<Segment>()
  for word in arguments[1..] { segments.push(try parse_segment(word)) }

  :store_program(Plan {
    band: try Band.of(try Degrees.read(band)),
    segments: try Segments.of(segments),
  })
}

fn parse_segment(word: Str) -> Segment? {
  [temperature, rate, soak] = word.split('/').list() else return none
  Segment {
    temperature: try Temperature.of(try Degrees.read(temperature)),
    rate: try Rate.of(try Degrees.read(rate)),
    soak: try Soak.of(try soak.parse_digits(10)),
  }
}

fn parse_sensor(arguments: [Str]) -> Command? {
  [condition] = arguments else return none
  :set_sensor(try sensor.Condition.from_name(condition))
}

fn parse_heater(arguments: [Str]) -> Command? {
  [heater] = arguments else return none
  :set_heater(try Heater.from_name(heater))
}

fn parse_step(arguments: [Str]) -> Command? {
  [seconds] = arguments else return none
  :step(try Step.of(try seconds.parse_digits(10)))
}
