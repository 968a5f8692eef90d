// Reads a line as a command. README.md describes each of them.
import ./bench { Step }
import ./units { Percent, Power }

pub type Command = status | set_power(Power) | step(Step)

pub type ParseError =
  | unknown       // The first word isn't a command.
  | bad_argument  // An argument is missing, extra, misspelled or out of range.

pub fn parse(line: [u8]) -> Command {
  text = (line.utf8() else fail ParseError.unknown).lower_ascii()
  words = text.words().list()
  verb = words.first() else fail ParseError.unknown
  arguments = words[1..]
  command: Command? = match verb {
    "status" => alone(arguments, :status)
    "power" => parse_power(arguments)
    "step" => parse_step(arguments)
    else => fail ParseError.unknown
  }

  command else fail ParseError.bad_argument
}

fn alone(arguments: [Str], command: Command) -> Command? {
  if arguments.is_empty() { command } else { none }
}

fn parse_power(arguments: [Str]) -> Command? {
  [power] = arguments else return none
  :set_power(try Power.of(try Percent.read(power)))
}

fn parse_step(arguments: [Str]) -> Command? {
  [seconds] = arguments else return none
  :step(try Step.of(try seconds.parse_digits(10)))
}
