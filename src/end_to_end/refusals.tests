// The test or the step that's shown when there's no ladder, and the line about traps.
import server/scenarios { CommandResult, run_command }
import ../circuit { Placement }
import ../fraction { Fraction }
import ../helpers { Drawn, Value, impedance_of, parts_from }
import ../main { with_tool }
import ../quantity { Quantity }

test "a formula that can't be built is explained, with exit code 1" with scenarios {
  with_tool(() => {
    refused = run_command("-2s")
    expect refused.exit_code == 1 and refused.stderr == ""
    expect refused.stdout.contains("quotient   -2s, so series coil L1 = -2 H")
  })
}

test "a refusal for resistance points to --load" with scenarios {
  expected = """
    Z(s) = s + 1

    This can't be built from coils and capacitors alone.

      FAILED  One of the top and bottom has only even powers of s, the other only odd.

    The top has both even and odd powers, and the bottom has only even powers.
    So Z has a real part, a resistance, which coils and capacitors never have.
    If it's a filter that ends in a resistor, try --load.

    """
  with_tool(() => {
    expect run_command("'s + 1'") == CommandResult { exit_code: 1, stdout: expected }
  })
}

test "a formula that goes like 1/s^3 at the low end is refused by that test" with scenarios {
  expected = """
    Z(s) = (2s^4 + 3) / (s^3)

    This can't be built from coils and capacitors alone.

      passed  One of the top and bottom has only even powers of s, the other only odd.
      passed  At high frequencies, Z goes like s (a coil) or 1/s (a capacitor).
      FAILED  At low frequencies, Z goes like s (a coil) or 1/s (a capacitor).

    At low frequencies, Z goes like 1/s^3.
    The lowest powers of the top and bottom have to differ by exactly 1.

    """
  with_tool(() => {
    expect run_command("'2s + 3/s^3'") == CommandResult { exit_code: 1, stdout: expected }
  })
}

test "a division whose quotient isn't a part is shown after the steps before it" with scenarios {
  expected = """
    Z(s) = (6s^5 + 3s) / (3s^4 + 1)

    This can't be built from coils and capacitors alone.

      passed  One of the top and bottom has only even powers of s, the other only odd.
      passed  At high frequencies, Z goes like s (a coil) or 1/s (a capacitor).
      passed  At low frequencies, Z goes like s (a coil) or 1/s (a capacitor).
      FAILED  Every division gives one positive part.

      Step 1, high end: divide the impedance Z = (6s^5 + 3s) / (3s^4 + 1)
        quotient   2s, so series coil L1 = 2 H
        remainder  s / (3s^4 + 1)
      Step 2, high end: what's left is Z = s / (3s^4 + 1)
        FAILED: it goes like 1/s^3, so the quotient isn't a coil or a capacitor.

    """
  with_tool(() => {
    expect run_command("'2s + 1/(3s^3 + 1/s)'") == CommandResult { exit_code: 1, stdout: expected }
  })
}

test "a filter whose only pole is at the end that --ends forbids is refused" with scenarios {
  expected = """
    Z(s) = (s^2 + s + 1) / s

    This can't be built as a ladder of coils and capacitors with a load.

      Step 1, high end: divide the impedance Z = (s^2 + s + 1) / s
        quotient   s, so series coil L1 = 1 H
        remainder  (s + 1) / s
      Step 2: what's left is Z = (s + 1) / s
        FAILED: its next part is at the low end. Try --ends both.

    """
  with_tool(() => {
    expect run_command("'s + 1/s + 1' --load 1 --ends high")
      == CommandResult { exit_code: 1, stdout: expected }
  })
}

test "a negative shunt coil at the low end of a filter is shown as the step that failed"
    with scenarios {
  expected = """
    Z(s) = s / (2s^2 + 3s - 4)

    This can't be built as a ladder of coils and capacitors with a load.

      Step 1, high end: divide the admittance 1/Z = (2s^2 + 3s - 4) / s
        quotient   2s, so shunt capacitor C1 = 2 F
        remainder  (3s - 4) / s
      Step 2, low end: divide the admittance 1/Z = (3s - 4) / s
        quotient   -4/s, so shunt coil L2 = -1/4 H
        FAILED: no coil has a negative value.

    """
  with_tool(() => {
    expect run_command("'1/(2s + 3 - 4/s)' --load 50")
      == CommandResult { exit_code: 1, stdout: expected }
  })
}

test "a negative load is refused after steps from both ends" with scenarios {
  expected = """
    Z(s) = (7s - 15) / (2s^2 - 5s)

    This can't be built as a ladder of coils and capacitors with a load.

      Step 1, high end: divide the admittance 1/Z = (2s^2 - 5s) / (7s - 15)
        quotient   2s/7, so shunt capacitor C1 = 2/7 F
        remainder  (-5s) / (49s - 105)
      Step 2, low end: divide the impedance Z = (-49s + 105) / (5s)
        quotient   21/s, so series capacitor C2 = 1/21 F
        remainder  (-49) / 5
      Step 3: what's left is Z = (-49) / 5
        FAILED: no load has a negative value.

    """
  with_tool(() => {
    expect run_command("'3/s + 1/(2s - 5)' --load 50")
      == CommandResult { exit_code: 1, stdout: expected }
  })
}

test "a formula with no pole at either end is refused, with its steps" with scenarios {
  expected = """
    Z(s) = (s^2 + 2s + 2) / (s + 1)

    This can't be built as a ladder of coils and capacitors with a load.

      Step 1, high end: divide the impedance Z = (s^2 + 2s + 2) / (s + 1)
        quotient   s, so series coil L1 = 1 H
        remainder  (s + 2) / (s + 1)
      Step 2: what's left is Z = (s + 2) / (s + 1)
        FAILED: it isn't a resistor, and goes like s or 1/s at neither end.

    Resonant traps aren't tried, so even a sound elliptic or band-stop filter is refused.

    """
  with_tool(() => {
    expect run_command("'s + (s + 2)/(s + 1)' --load 1")
      == CommandResult { exit_code: 1, stdout: expected }
  })
}

test "a sound filter with a trap is told that traps aren't tried" with scenarios {
  expected = """
    Z(s) = (s^4 + 2s^3 + 3s^2 + 3s + 2) / (s^3 + 2s^2 + 2s + 2)

    This can't be built as a ladder of coils and capacitors with a load.

      Step 1, high end: divide the impedance Z = (s^4 + 2s^3 + 3s^2 + 3s + 2) / (s^3 + 2s^2 + 2s + 2)
        quotient   s, so series coil L1 = 1 H
        remainder  (s^2 + s + 2) / (s^3 + 2s^2 + 2s + 2)
      Step 2, high end: divide the admittance 1/Z = (s^3 + 2s^2 + 2s + 2) / (s^2 + s + 2)
        quotient   s, so shunt capacitor C2 = 1 F
        remainder  (s^2 + 2) / (s^2 + s + 2)
      Step 3: what's left is Z = (s^2 + s + 2) / (s^2 + 2)
        FAILED: it isn't a resistor, and goes like s or 1/s at neither end.

    Resonant traps aren't tried, so even a sound elliptic or band-stop filter is refused.

    """
  with_tool(() => {
    expect run_command("'s + 1/(s + 1/(1/(s + 2/s) + 1))' --load 1")
      == CommandResult { exit_code: 1, stdout: expected }
  })
}

test "an admittance that starts with a trap is told that traps aren't tried" with scenarios {
  expected = """
    Y(s) = (s^2 + 1) / (s^2 + s + 1)
    Z(s) = (s^2 + s + 1) / (s^2 + 1)

    This can't be built as a ladder of coils and capacitors with a load.

      Step 1: what's left is Z = (s^2 + s + 1) / (s^2 + 1)
        FAILED: it isn't a resistor, and goes like s or 1/s at neither end.

    Resonant traps aren't tried, so even a sound elliptic or band-stop filter is refused.

    """
  with_tool(() => {
    expect run_command("'(s^2 + 1) / (s^2 + s + 1)' --admittance --load 1")
      == CommandResult { exit_code: 1, stdout: expected }
  })
}

test "no sound filter with a trap is left with a bare refusal" (
  front: Drawn,
  placement: Placement,
  resonance: Value,
  behind: List<Drawn>,
  quantity: Quantity,
) with scenarios {
  rest = impedance_of(parts_from(behind, most: 4), Fraction(1))
  trap = "s/(s^2 + {resonance})"
  trapped = if placement == :series { "({trap} + {rest})" } else { "(1/({trap} + 1/{rest}))" }
  first = impedance_of([front.part()])
  impedance = if front.placement == :series {
    "{first} + {trapped}"
  } else {
    "1/(1/{first} + 1/{trapped})"
  }

  entered = if quantity == :impedance { "'{impedance}'" } else { "'1/({impedance})' --admittance" }
  with_tool(() => {
    refused = run_command("{entered} --load 1")
    expect refused.exit_code == 1
    expect refused.stdout.contains("Resonant traps") != refused.stdout.contains("Rounding may be")
  })
}

test "a refusal doesn't mention traps if it has another fault, or a suggestion" with scenarios {
  (command, reason) = each(
    ("'s + s/(s^2 + 2) + 1'", "try --load"),
    ("'s^3 + s' --load 1", "Z goes like s^3"),
    ("50 --load 1", "a plain resistor"),
    ("'s - 2' --load 1", "no load has a negative value"),
    ("'s + 1 - 1/s' --load 1", "no capacitor has a negative value"),
    ("'1/s + s/(s^2 + 2) + 1' --load 1 --ends high", "Try --ends both"),
    ("'(s^2 + 1.0001s + 1) / (s + 1)' --load 1", "at neither end.\n\nRounding may be the cause"),
  )
  with_tool(() => {
    output = run_command(command).stdout
    expect output.contains(reason) and not output.contains("trap")
  })
}
