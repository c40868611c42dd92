// How a formula is read, and how a mistake in it is pointed out.
import server/scenarios { CommandResult, run_command }
import ../main { with_tool }

test "the formula is shown as it was understood" with scenarios {
  with_tool(() => {
    expect run_command("'1/2 s + 1/s'").stdout.starts_with("Z(s) = (s^2 + 2) / (2s)\n")
  })
}

test "a mistake in the formula is pointed at" with scenarios {
  with_tool(() => {
    expect run_command("'s + x'") == CommandResult {
      exit_code: 2,
      stderr: "ladder: expected a number, s or (\n  s + x\n      ^\n",
    }

    expect run_command("").exit_code == 2
    expect run_command("--help").stdout.contains("usage")
  })
}

test "a capacitor that's written as 1 / C s isn't read as a coil" with scenarios {
  with_tool(() => {
    expect run_command("'1e-3 s + 1 / 1e-6 s'") == CommandResult {
      exit_code: 2,
      stderr: """
        ladder: this could multiply or divide. Add parentheses, as in (1 / 1e-6)s or 1 / (1e-6 s)
          1e-3 s + 1 / 1e-6 s
                            ^

        """,
    }

    for formula in ["1e-3 s + 1/0.000001 s", "1e-3 s + 1/10^-6 s", "2 s + 1 / 3 s"] {
      refused = run_command("'{formula}'")
      expect refused.exit_code == 2 and refused.stdout == ""
      expect refused.stderr.contains("Add parentheses")
    }
  })
}

test "a coil and a capacitor that are written clearly are read as those" with scenarios {
  expected = """
    Z(s) = (s^2 + 1000000000) / (1000s)

    1 ladder of 2 parts.


    Ladder 1: from the high end (Cauer I)
    Z(s) = s/1000 + 1/(s/1000000)

         L1        C2
        1 mH      1 uF
    o---UUUU-------+
                   |
                  ===
                   |
    o--------------+

    Part  Placed  End   Value  Size       Exact, unscaled
    L1    series  high  1 mH   practical  1/1000 H
    C2    shunt   high  1 uF   practical  1/1000000 F
    Every part is practical, and the spread of values is 1x.

    """
  with_tool(() => {
    expect run_command("'3/4000 s + 1 / 4000 * s + 1/(1e-6 s)'")
      == CommandResult { stdout: expected }
  })
}

test "an exponent that's too large is pointed at, with the limit" with scenarios {
  with_tool(() => {
    expect run_command("'s^1000 / s^999'") == CommandResult {
      exit_code: 2,
      stderr: """
        ladder: this exponent is too large. The limit is 999, with either sign
          s^1000 / s^999
            ^

        """,
    }

    for formula in ["1e999999999 s", "s + 1e-999999999 s", "s^99999999999"] {
      refused = run_command("'{formula}'")
      expect refused.exit_code == 2 and refused.stdout == ""
      expect refused.stderr.contains("this exponent is too large")
    }
  })
}

test "exponents up to the limit are read" with scenarios {
  expected = """
    Z(s) = s / 1000

    1 ladder of 1 part.


    Ladder 1: from the high end (Cauer I)
    Z(s) = s/1000

         L1
        1 mH
    o---UUUU---+
               |
               |
               |
    o----------+

    Part  Placed  End   Value  Size       Exact, unscaled
    L1    series  high  1 mH   practical  1/1000 H
    Every part is practical, and the spread of values is 1x.

    """
  with_tool(() => {
    expect run_command("'1e999 * 1e-999 * s^0999 / 1000s^998'")
      == CommandResult { stdout: expected }
  })
}

test "the wrong label is a mistake, which names --admittance" with scenarios {
  with_tool(() => {
    expect run_command("'Z = s + 1/s' --admittance") == CommandResult {
      exit_code: 2,
      stderr: "ladder: Z is an impedance. To enter one, leave out --admittance\n  Z = s + 1/s\n  ^\n",
    }

    expect run_command("'Y(s) = s + 1/s'") == CommandResult {
      exit_code: 2,
      stderr: "ladder: Y is an admittance. To enter one, add --admittance\n  Y(s) = s + 1/s\n  ^\n",
    }
  })
}

test "a mistake in an admittance is pointed out in the text that was typed" with scenarios {
  with_tool(() => {
    formula = each("'s + x'", "'s + 1/2s'", "'1 / (s - s)'", "s^1000", "'s) + (s'")
    expect run_command("{formula} --admittance") == run_command(formula)
    expect run_command("'Y = s + x' --admittance").stderr.ends_with("  Y = s + x\n          ^\n")
  })
}
