// The command line. Only this module reads or prints anything.
import cli
import io
import printf
import ./explain
import ./parser { SyntaxError }
import ./reactance { Reactance }

// Turns an impedance formula in s, such as "(s^4 + 10s^2 + 9) / (s^3 + 4s)", into ladders of coils
// and capacitors, or explains why there are none.
data Options { formula: cli.AnyText }

Options is cli.Cli { formula as "FORMULA" }

const cannot_be_built: u8 = 1
const bad_input: u8 = 2

fn report_syntax_error(written: Str, error: SyntaxError) -> u8 {
  indent = " ".repeat(written[..error.offset].char_count())
  io.print_error("ladder: {error.message}\n  {printf.replace_control_chars(written)}\n  {indent}^")
  bad_input
}

fn main() -> u8 {
  options = cli.read<Options>("ladder") catch e { return cli.report(e) }
  written = options.formula.text()
  impedance = parser.parse(written) catch e { return report_syntax_error(written, e) }
  Console.print("Z(s) = {impedance}\n")
  _ = Reactance(impedance) catch refusal {
    Console.print(explain.refusal(impedance, refusal))
    return cannot_be_built
  }

  Console.print("It can be built from coils and capacitors.")
  0
}
