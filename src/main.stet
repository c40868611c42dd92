// The command line. Only this module reads or prints anything.
import big { Integer }
import cli
import io
import printf
import system
import unicode
import ./circuit { folded }
import ./expansion { Ends }
import ./explain
import ./filter { Filter }
import ./formula { Formula }
import ./fraction { Fraction }
import ./grammar
import ./ladder { Ladder }
import ./parser { SyntaxError }
import ./quantity { Quantity }
import ./quotient
import ./rating { Target }
import ./reactance { Reactance }
import ./report
import ./response
import ./scale { Scale }
import ./search { Buildable }
import ./suggestion
import ./units

// Turns an impedance formula in s, such as "(s^4 + 10s^2 + 9) / (s^3 + 4s)", into ladders of coils
// and capacitors, or explains why there are none.
data Options {
  formula: cli.AnyText,
  admittance: Bool,    // read the formula as an admittance, Y = 1/Z
  ohms: Text?,         // scale from 1 ohm to this, such as 50 or 1.2k
  hertz: Text?,        // scale from 1 rad/s to this, such as 7.1M
  load: Text?,         // let a ladder end in a resistor, and rate it against this many real ohms
  ends: Ends = :both,  // which frequency ends to peel parts from
  top: Count = 10,     // how many ladders to show
  all: Bool,           // show every ladder, whatever --top says
  steps: Bool,         // show each ladder's divisions
}

Options is cli.Cli {
  formula as "FORMULA",
  ohms as "--ohms R",
  hertz as "--hertz F",
  load as "--load R",
  ends as "--ends"
}

type Count = Int where it >= 1

// Every ladder that's shown folds back to the formula on the command line. With --admittance, that
// formula is the ladder's admittance.
claim before report.describe(_, shown, _, _) {
  any cli.read<Options>(_, _, _, _, _) returned options {
    folds_back_to(options.formula.text(), options.quantity(), shown)
  }
}

// A refusal is about that formula too.
claim before explain.refusal(impedance, reason) {
  reason.is_true_of(impedance) and any cli.read<Options>(_, _, _, _, _) returned options {
    has_value_of(options.formula.text(), options.quantity(), impedance)
  }
}

claim before explain.loaded_refusal(impedance, ends, reason) {
  reason.is_true_of(impedance, ends) and any cli.read<Options>(_, _, _, _, _) returned options {
    has_value_of(options.formula.text(), options.quantity(), impedance) and ends == options.ends
  }
}

claim before explain.open_circuit() {
  any cli.read<Options>(_, _, _, _, _) returned options {
    any parser.parse(written, _) returned entered {
      written == options.formula.text() and options.admittance and entered.is_zero()
    }
  }
}

// A suggestion is near that formula, and is built with the same --admittance and --ends.
claim before suggestion.describe(shown) {
  any cli.read<Options>(_, _, _, _, _) returned options {
    any parser.parse(written, quantity) returned entered {
      written == options.formula.text()
        and quantity == options.quantity()
        and shown.is_true_of(entered, quantity, options.ends)
    }
  }
}

// Its response is compared with that formula's, so an admittance is compared as an admittance.
claim before response.strays(mine, _) {
  any cli.read<Options>(_, _, _, _, _) returned options {
    any parser.parse(written, _) returned entered {
      written == options.formula.text() and mine == entered
    }
  }
}

spec fn has_value_of(written: [u8], quantity: Quantity, impedance: Formula) -> Bool {
  grammar.formula(written, quantity) is some(entered)
    and every s: Int { quantity.of(impedance.at(s)).gives(entered.at(s)) }
}

spec fn folds_back_to(written: [u8], quantity: Quantity, shown: Ladder) -> Bool {
  opaque

  grammar.formula(written, quantity) is some(entered) and every s: Int {
    if s > 0 {
      quantity.of(folded(shown.parts, shown.load, s)).gives(entered.at(s))
    }
  }
}

proof fn folding_reaches_the_text(written: [u8], quantity: Quantity, shown: Ladder) {
  about folds_back_to(written, quantity, shown)
  claim if has_value_of(written, quantity, shown.formula.value) {
    folds_back_to(written, quantity, shown)
  }

  // The ladder folds back to its formula, and that has the value of the text.
  if has_value_of(written, quantity, shown.formula.value)
      and grammar.formula(written, quantity) is some(entered) {
    prove every s: Int {
      if s > 0 {
        quantity.of(folded(shown.parts, shown.load, s)).gives(entered.at(s))
      }
    } by {
      built = quantity.of(folded(shown.parts, shown.load, s))
      quotient.giving_is_transitive(built, quantity.of(shown.formula.at(s)), entered.at(s))
    }
  }
}

const cannot_be_built: u8 = 1
const bad_input: u8 = 2

fn report_syntax_error(written: Str, error: SyntaxError) -> u8 {
  indent = " ".repeat(written[..error.offset].char_count())
  io.print_error("ladder: {error.message}\n  {printf.replace_control_chars(written)}\n  {indent}^")
  bad_input
}

// A formula may begin with a minus, so cli takes an unknown option for one. It still goes first, so
// that it can answer --help.
fn read_options() -> Options {
  options = cli.read<Options>("ladder") catch e { fail unknown_option_error() else e }
  if unknown_option_error() is some(e) { fail e }
  options
}

fn unknown_option_error() -> cli.Error? {
  var is_value = false
  for argument in Env.args() {
    if argument == "--" { break }
    role: Role = if is_value { :other } else { role_of(argument) }
    if role == :unknown_option {
      return cli.invalid("ladder", "unknown option {system.unquoted_line(argument)}")
    }

    is_value = role == :needs_value
  }

  none
}

type Role = unknown_option | needs_value | other

// Asks cli what it makes of this argument alone, so that Options is the only list of the options.
fn role_of(argument: Str) -> Role {
  name = argument.strip_prefix("--") else return :other
  if not (name.char_list() is [first, ..] and unicode.is_letter(first)) { return :other }
  _ = cli.parse<Options>("ladder", [argument]) catch e {
    return if e.reason == :missing_value { :needs_value } else { :other }
  }

  :unknown_option  // It was taken for the formula.
}

fn read_amount(written: Text?, problem: LogLine) -> Fraction? {
  amount = units.parse(try written) else fail cli.invalid("ladder", problem)
  amount
}

fn Options.quantity(self) -> Quantity {
  claim (result == :admittance) == @admittance

  if @admittance { :admittance } else { :impedance }
}

fn Options.target(self) -> Target {
  Target {
    scale: Scale {
      ohms: read_amount(@ohms, "--ohms has to be a number above zero, such as 50 or 1.2k"),
      hertz: read_amount(@hertz, "--hertz has to be a number above zero, such as 440 or 7.1M"),
    },
    to_drive: read_amount(@load, "--load has to be a number above zero, such as 50 or 1.2k"),
  }
}

// If every ladder's worst part comes late, the search can't skip any of them. This many then take
// a few seconds, and every two more parts at least triple that.
const many_ladders = Integer.from_int(10_000)

fn print_ladders(buildable: Buildable, options: Options, target: Target) {
  total = search.count_ladders(buildable, options.ends)
  if total.compare(many_ladders) > 0 {
    // A filter that has more than one ladder needs both ends.
    advice = if buildable is :lossless(_) { " --ends high or low gives one quickly." } else { "" }
    io.print_error(
      "ladder: ranking {total} ladders may take very long and use gigabytes of memory.{advice}"
    )
  }

  limit: Int? = if options.all { none } else { options.top }
  ladders = search.best_ladders(buildable, options.ends, target, limit)
  Console.print(report.summary(ladders, total))
  if report.scale_note(ladders[0], target) is some(note) { Console.print(note) }
  for index, ladder in ladders {
    Console.print("\n\n{report.describe(index + 1, ladder, target, options.steps)}")
  }
}

fn build_lossless(impedance: Formula, options: Options, target: Target) -> u8 {
  reactance = Reactance(impedance) catch refusal {
    Console.print(explain.refusal(impedance, refusal))
    return cannot_be_built
  }

  print_ladders(:lossless(reactance), options, target)
  0
}

fn build_loaded(entered: Formula, impedance: Formula, options: Options, target: Target) -> u8 {
  filter = Filter(impedance, options.ends) catch refusal {
    Console.print(explain.loaded_refusal(impedance, options.ends, refusal))
    if suggestion.find(entered, options.quantity(), options.ends) is some(found) {
      Console.print("\n{suggestion.describe(found)}")
      if response.strays(entered, found.formula) { warn_of_response() }
    } else if refusal is :step_failed(_, _, :no_pole) {
      Console.print("\n{explain.untried_traps()}")
    }

    return cannot_be_built
  }

  print_ladders(:loaded(filter), options, target)
  0
}

fn warn_of_response() {
  // If both streams go to one file, this has to come after the suggestion.
  _ = Stdout.flush()
  io.print_error(
    "ladder: at some frequencies this suggestion is over 25% from your formula. "
      + "Check its response before you build it."
  )
}

fn report_no_load() {
  io.print_error("ladder: this formula has no resistance, so there's no load for --load to rate.")
}

fn main() -> u8 {
  // Every suggestion's response is compared, and the warning follows just if it strays.
  claim after suggestion.describe(shown) returned _ {
    (warn_of_response called) == (response.strays(other: shown.formula) returned true)
      and response.strays(other: shown.formula) called
  }

  options = read_options() catch e { return cli.report(e) }
  target = options.target() catch e { return cli.report(e) }
  written = options.formula.text()
  quantity = options.quantity()
  entered = parser.parse(written, quantity) catch e { return report_syntax_error(written, e) }
  if quantity == :admittance { Console.print("Y(s) = {entered}") }
  impedance = quantity.to_impedance(entered) else {
    if target.to_drive is not none { report_no_load() }
    Console.print("\n{explain.open_circuit()}")
    return cannot_be_built
  }

  Console.print("Z(s) = {impedance}\n")
  if target.to_drive is not none {
    if reactance.has_resistance(impedance) {
      return build_loaded(entered, impedance, options, target)
    }

    report_no_load()
  }

  build_lossless(impedance, options, target)
}
