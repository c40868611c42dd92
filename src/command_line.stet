// Reads the formula's text and the options from the command line.
import cli
import system
import unicode
import ./expansion { Ends }
import ./fraction { Fraction }
import ./quantity { Quantity }
import ./rating { Target }
import ./scale { Scale }
import ./units

// Turns an impedance formula in s, such as "(s^4 + 10s^2 + 9) / (s^3 + 4s)", into ladders of coils
// and capacitors, or explains why there are none.
pub data Options {
  formula: cli.AnyText,
  admittance: Bool,    // read the formula as an admittance, Y = 1/Z
  ohms: Text?,         // scale from 1 ohm to this, such as 50 or 1.2k
  hertz: Text?,        // scale from 1 rad/s to this, such as 7.1M
  load: Text?,         // let a ladder end in a resistor, and rate it against this many real ohms
  ends: Ends = :both,  // which frequency ends to peel parts from
  top: Count = 10,     // how many ladders to show
  all: Bool,           // show every ladder, whatever --top says
  steps: Bool,         // show each ladder's divisions
}

pub Options is cli.Cli {
  formula as "FORMULA",
  ohms as "--ohms R",
  hertz as "--hertz F",
  load as "--load R",
  ends as "--ends"
}

pub type Count = Int where it >= 1

// A formula may begin with a minus, so cli takes an unknown option for one. It still goes first, so
// that it can answer --help.
pub fn read_options() -> Options {
  options = cli.read<Options>("ladder") catch e { fail unknown_option_error() else e }
  if unknown_option_error() is some(e) { fail e }
  options
}

fn unknown_option_error() -> cli.Error? {
  var is_value = false
  for argument in Env.args() {
    if argument == "--" { break }
    role: Role = if is_value { :other } else { role_of(argument) }
    if role == :unknown_option {
      return cli.invalid("ladder", "unknown option {system.unquoted_line(argument)}")
    }

    is_value = role == :needs_value
  }

  none
}

type Role = unknown_option | needs_value | other

// Asks cli what it makes of this argument alone, so that Options is the only list of the options.
fn role_of(argument: Str) -> Role {
  name = argument.strip_prefix("--") else return :other
  if not (name.char_list() is [first, ..] and unicode.is_letter(first)) { return :other }
  _ = cli.parse<Options>("ladder", [argument]) catch e {
    return if e.reason == :missing_value { :needs_value } else { :other }
  }

  :unknown_option  // It was taken for the formula.
}

fn read_amount(written: Text?, problem: LogLine) -> Fraction? {
  amount = units.parse(try written) else fail cli.invalid("ladder", problem)
  amount
}

pub fn Options.quantity(self) -> Quantity {
  claim (result == :admittance) == @admittance

  if @admittance { :admittance } else { :impedance }
}

pub fn Options.target(self) -> Target {
  Target {
    scale: Scale {
      ohms: read_amount(@ohms, "--ohms has to be a number above zero, such as 50 or 1.2k"),
      hertz: read_amount(@hertz, "--hertz has to be a number above zero, such as 440 or 7.1M"),
    },
    to_drive: read_amount(@load, "--load has to be a number above zero, such as 50 or 1.2k"),
  }
}
