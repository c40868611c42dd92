// One run of the command, from its arguments to its exit code. Only this module prints anything.
part proofs/main

import cli
import io
import ./circuit { folded }
import ./command_line { Options }
import ./explain
import ./filter { Filter }
import ./formula { Formula }
import ./grammar
import ./ladder { Ladder }
import ./messages
import ./parser { SyntaxError }
import ./quantity { Quantity }
import ./quotient
import ./rating { Target }
import ./reactance { Reactance }
import ./report
import ./response
import ./search { Buildable }
import ./suggestion

const cannot_be_built: u8 = 1
const bad_input: u8 = 2

fn main() -> u8 {
  // Every suggestion's response is compared, and the warning follows just if it strays.
  claim after suggestion.describe(shown) returned _ {
    (warn_of_response called) == (response.strays(other: shown.formula) returned true)
      and response.strays(other: shown.formula) called
  }

  options = command_line.read_options() catch e { return cli.report(e) }
  target = options.target() catch e { return cli.report(e) }
  written = options.formula.text()
  quantity = options.quantity()
  entered = parser.parse(written, quantity) catch e { return report_syntax_error(written, e) }

  if quantity == :admittance { Console.print("Y(s) = {entered}") }
  impedance = quantity.to_impedance(entered) else return refuse_open_circuit(target)
  Console.print("Z(s) = {impedance}\n")

  if target.to_drive is not none and reactance.has_resistance(impedance) {
    build_loaded(entered, impedance, options, target)
  } else {
    build_lossless(impedance, options, target)
  }
}

fn report_syntax_error(written: Str, error: SyntaxError) -> u8 {
  io.print_error(messages.syntax_error(written, error))
  bad_input
}

fn refuse_open_circuit(target: Target) -> u8 {
  warn_if_load_was_given(target)
  Console.print("\n{explain.open_circuit()}")
  cannot_be_built
}

fn build_lossless(impedance: Formula, options: Options, target: Target) -> u8 {
  warn_if_load_was_given(target)
  reactance = Reactance(impedance) catch refusal {
    Console.print(explain.refusal(impedance, refusal))
    return cannot_be_built
  }

  print_ladders(:lossless(reactance), options, target)
  0
}

fn build_loaded(entered: Formula, impedance: Formula, options: Options, target: Target) -> u8 {
  filter = Filter(impedance, options.ends) catch refusal {
    Console.print(explain.loaded_refusal(impedance, options.ends, refusal))
    print_advice(entered, refusal, options)
    return cannot_be_built
  }

  print_ladders(:loaded(filter), options, target)
  0
}

fn print_ladders(buildable: Buildable, options: Options, target: Target) {
  total = search.count_ladders(buildable, options.ends)
  if search.may_be_long(total) { io.print_error(messages.long_search(buildable, total)) }
  limit: Int? = if options.all { none } else { options.top }
  ladders = search.best_ladders(buildable, options.ends, target, limit)
  Console.print(report.summary(ladders, total))
  if report.scale_note(ladders[0], target) is some(note) { Console.print(note) }
  for index, ladder in ladders {
    Console.print("\n\n{report.describe(index + 1, ladder, target, options.steps)}")
  }
}

// A loaded refusal is followed by a nearby formula if there is one, and otherwise by a line about
// traps if one could be the cause.
fn print_advice(entered: Formula, refusal: filter.Refusal, options: Options) {
  if suggestion.find(entered, options.quantity(), options.ends) is some(found) {
    Console.print("\n{suggestion.describe(found)}")
    if response.strays(entered, found.formula) { warn_of_response() }
  } else if refusal.could_be_a_trap() {
    Console.print("\n{explain.untried_traps()}")
  }
}

fn warn_of_response() {
  // If both streams go to one file, this has to come after the suggestion.
  _ = Stdout.flush()
  io.print_error(messages.straying_response())
}

fn warn_if_load_was_given(target: Target) {
  if target.to_drive is not none { io.print_error(messages.no_load()) }
}

// The claims from here on tie what's printed to what was typed. They cover the whole program, so
// they have to be in this file.

// Every ladder that's shown folds back to the formula on the command line. With --admittance, that
// formula is the ladder's admittance.
claim before report.describe(_, shown, _, _) {
  any cli.read<Options>(_, _, _, _, _) returned options {
    folds_back_to(options.formula.text(), options.quantity(), shown)
  }
}

// A refusal is about that formula too.
claim before explain.refusal(impedance, reason) {
  reason.is_true_of(impedance) and any cli.read<Options>(_, _, _, _, _) returned options {
    has_value_of(options.formula.text(), options.quantity(), impedance)
  }
}

claim before explain.loaded_refusal(impedance, ends, reason) {
  reason.is_true_of(impedance, ends) and any cli.read<Options>(_, _, _, _, _) returned options {
    has_value_of(options.formula.text(), options.quantity(), impedance) and ends == options.ends
  }
}

claim before explain.open_circuit() {
  any cli.read<Options>(_, _, _, _, _) returned options {
    any parser.parse(written, _) returned entered {
      written == options.formula.text() and options.admittance and entered.is_zero()
    }
  }
}

// A suggestion is near that formula, and is built with the same --admittance and --ends.
claim before suggestion.describe(shown) {
  any cli.read<Options>(_, _, _, _, _) returned options {
    any parser.parse(written, quantity) returned entered {
      written == options.formula.text()
        and quantity == options.quantity()
        and shown.is_true_of(entered, quantity, options.ends)
    }
  }
}

// Its response is compared with that formula's, so an admittance is compared as an admittance.
claim before response.strays(mine, _) {
  any cli.read<Options>(_, _, _, _, _) returned options {
    any parser.parse(written, _) returned entered {
      written == options.formula.text() and mine == entered
    }
  }
}

spec fn has_value_of(written: [u8], quantity: Quantity, impedance: Formula) -> Bool {
  grammar.formula(written, quantity) is some(entered)
    and every s: Int { quantity.of(impedance.at(s)).gives(entered.at(s)) }
}

spec fn folds_back_to(written: [u8], quantity: Quantity, shown: Ladder) -> Bool {
  opaque

  grammar.formula(written, quantity) is some(entered) and every s: Int {
    if s > 0 {
      quantity.of(folded(shown.parts, shown.load, s)).gives(entered.at(s))
    }
  }
}
