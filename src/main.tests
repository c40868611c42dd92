// Runs the real main on a simulated machine. end_to_end/ has a file of such tests for each topic.
import server/scenarios { CommandResult, run_command }
import ./circuit { Placement }
import ./fraction { Fraction }
import ./helpers { Drawn, Value, impedance_of }

pub fn with_tool(scene: fn()) { scenarios.run(main, autostart: false, scene) }

pub const eight_parts = "'s + 1/s + s/(s^2 + 1/2) + s/(s^2 + 2) + 3/4 s/(s^2 + 3)'"

test "a formula that can't be built is explained, with exit code 1" with scenarios {
  with_tool(() => {
    refused = run_command("-2s")
    expect refused.exit_code == 1 and refused.stderr == ""
    expect refused.stdout.contains("quotient   -2s, so series coil L1 = -2 H")
  })
}

test "a ladder is shown as a continued fraction, a diagram and a list of parts" with scenarios {
  expected = """
    Z(s) = (s^2 + 2000000000) / (2000s)

    1 ladder of 2 parts.


    Ladder 1: from the high end (Cauer I)
    Z(s) = s/2000 + 1/(s/1000000)

         L1        C2
       500 uH     1 uF
    o---UUUU-------+
                   |
                  ===
                   |
    o--------------+

    Part  Placed  End   Value   Size       Exact, unscaled
    L1    series  high  500 uH  practical  1/2000 H
    C2    shunt   high  1 uF    practical  1/1000000 F
    Every part is practical, and the spread of values is 1x.

    """
  with_tool(() => {
    expect run_command("'0.5e-3 s + 1e6/s'") == CommandResult { stdout: expected }
  })
}

test "the options choose which ladders are shown" with scenarios {
  with_tool(() => {
    best = run_command(eight_parts).stdout
    expect best.count("\nLadder ") == 10 and best.contains("The most practical 10 of 27 ladders")
    all = run_command("{eight_parts} --all").stdout
    expect all.count("\nLadder ") == 27 and all.contains("27 ladders of 8 parts, the most")
    expect all.count("(Cauer I)") == 1 and all.count("(Cauer II)") == 1
    expect run_command("{eight_parts} --top 2").stdout.count("\nLadder ") == 2
    low = run_command("{eight_parts} --ends low").stdout
    expect low.contains("1 ladder of 8 parts.") and low.contains("Ladder 1: from the low end")
    expect run_command("{eight_parts} --top 0").exit_code == 2
  })
}

test "each printed continued fraction, entered again, is the original formula" with scenarios {
  with_tool(() => {
    formula = each(eight_parts, "'(2/3 s^2 + 1) / (s^3 + 7/2 s)'")
    output = run_command("{formula} --all").stdout
    printed = output.lines().filter(line => line.starts_with("Z(s) = "))
    expect printed.size == 1 + output.count("\nLadder ") and printed.size > 2
    for line in printed {
      expect parser.parse(line) == parser.parse(formula.trim_chars("'"))
    }
  })
}

const textbook = "'(s^2 + 1)(s^2 + 9) / s(s^2 + 4)'"

test "values are scaled, and the exact ones are kept" with scenarios {
  with_tool(() => {
    output = run_command("{textbook} --ohms 50 --hertz 1M --ends high").stdout
    expect output.contains("Scaled from 1 ohm to 50 ohm and from 1 rad/s to 1 MHz.")
    expect output.contains("  7.958 uH  530.5 pF  19.1 uH   884.2 pF\n")
    expect output.contains("C2    shunt   high  530.5 pF  practical  1/6 F\n")
    expect run_command(textbook).stdout.contains("scale it with --ohms and --hertz")
  })
}

test "the scale decides which ladder is the most practical" with scenarios {
  with_tool(() => {
    // At 1 ohm and 1 GHz the coils are too small, and the low end has the largest. At 100 Hz
    // they're too large, and the mixed ladder has the smallest.
    radio = run_command("{textbook} --ohms 1 --hertz 1G --top 1").stdout
    expect radio.contains("Ladder 1: from the low end") and radio.contains("x too small")
    audio = run_command("{textbook} --ohms 600 --hertz 100 --top 1").stdout
    expect audio.contains("Ladder 1: from both ends") and audio.contains("x too large")
  })
}

test "--steps shows each division, down to a remainder of zero" with scenarios {
  expected = """
      Step 1, low end: divide the admittance 1/Z = (2s^2 + 1) / (s^3 + 3s)
        quotient   1/(3s), so shunt coil L1 = 3 H
        remainder  (5s) / (3s^2 + 9)
      Step 2, low end: divide the impedance Z = (3s^2 + 9) / (5s)
        quotient   9/(5s), so series capacitor C2 = 5/9 F
        remainder  (3s) / 5
      Step 3, low end: divide the admittance 1/Z = 5 / (3s)
        quotient   5/(3s), so shunt coil L3 = 3/5 H
        remainder  0

    """
  with_tool(() => {
    command = "'(s^3 + 3s) / (2s^2 + 1)' --ends low"
    expect run_command("{command} --steps").stdout == "{run_command(command).stdout}\n{expected}"
  })
}

test "scaling is only suggested if even the best ladder is out of range" with scenarios {
  with_tool(() => {
    output = run_command("'0.05s + 1/(1e-6s + 1/(0.09s))'").stdout
    expect output.count("Every part is practical") == 1 and output.count("The worst part is") == 1
    expect not output.contains("scale it with")
    expect run_command("s").stdout.contains("\n1 ladder of 1 part.\nIf the formula is normalized")
  })
}

test "a search that may be long is announced, along with the quick way" with scenarios {
  formula = "'s + 1/s{List.filled_by(9, at => " + s/(s^2 + {at + 1})").join("")}'"
  with_tool(() => {
    ranked = run_command("{formula} --top 1")
    expect ranked.exit_code == 0 and ranked.stdout.count("\nLadder ") == 1
    expect ranked.stderr
      == "ladder: ranking 19683 ladders may take very long and use gigabytes of memory. "
        + "--ends high or low gives one quickly.\n"
    expect run_command("{formula} --ends high").stderr == ""

    // Two parts fewer make 6,561 ladders, which is under the limit.
    shorter = run_command("{formula.replace(" + s/(s^2 + 9)", "")} --top 1")
    expect shorter.stdout.contains("1 of 6561 ladders") and shorter.stderr == ""
  })
}

test "a low-pass filter ends in its load" with scenarios {
  expected = """
    Z(s) = (2s^3 + 2s^2 + 2s + 1) / (2s^2 + 2s + 1)

    1 ladder of 3 parts and a load.
    Scaled from 1 ohm to 50 ohm and from 1 rad/s to 7.1 MHz.


    Ladder 1: from the high end (Cauer I)
    Z(s) = s + 1/(2s + 1/(s + 1))

         L1        C2        L3        R4
      1.121 uH  896.6 pF  1.121 uH   50 ohm
    o---UUUU-------+--------UUUU-------+
                   |                   |
                  ===                 [R]
                   |                   |
    o--------------+-------------------+

    Part  Placed  End   Value     Size       Exact, unscaled
    L1    series  high  1.121 uH  practical  1 H
    C2    shunt   high  896.6 pF  practical  2 F
    L3    series  high  1.121 uH  practical  1 H
    R4    load    -     50 ohm    practical  1 ohm
    Every part is practical, and the spread of values is 1x.

    """
  with_tool(() => {
    expect run_command(
      "'(2s^3 + 2s^2 + 2s + 1) / (2s^2 + 2s + 1)' --load 50 --ohms 50 --hertz 7.1M"
    ) == CommandResult { stdout: expected }
  })
}

test "a high-pass filter's load comes from the formula, and can be the worst part" with scenarios {
  expected = """
    Z(s) = (2s^2 + s + 4) / (s^2 + 4s)

    1 ladder of 2 parts and a load.
    Scaled from 1 ohm to 600 ohm and from 1 rad/s to 1 kHz.


    Ladder 1: from the low end (Cauer II)
    Z(s) = 1/s + 1/(2/s + 1/2)

         C1        L2        R3
      265.3 nF  47.75 mH  1.2 kohm
    o----||--------+---------+
                   )         |
                   )        [R]
                   )         |
    o--------------+---------+

    Part  Placed  End  Value     Size              Exact, unscaled
    C1    series  low  265.3 nF  practical         1 F
    L2    shunt   low  47.75 mH  practical         1/2 H
    R3    load    -    1.2 kohm  1.905x too large  2 ohm
    The worst part is 1.905x out of range, and the spread of values is 1x.

    """
  with_tool(() => {
    expect run_command("'(2s^2 + s + 4) / (s^2 + 4s)' --load 600 --ohms 600 --hertz 1k")
      == CommandResult { stdout: expected }
  })
}

test "a band-pass filter's ladders with the load that's wanted come first" with scenarios {
  formula = "'(2s^4 + 2s^3 + 5s^2 + 2s + 2) / (s^3 + s^2 + s)'"
  expected = """
    Z(s) = (2s^4 + 2s^3 + 5s^2 + 2s + 2) / (s^3 + s^2 + s)

    The most practical 2 of 3 ladders of 4 parts and a load. For more, use --top or --all.
    Scaled from 1 ohm to 50 ohm and from 1 rad/s to 3.5 MHz.


    Ladder 1: from both ends
    Z(s) = 2s + 1/(s/3 + 1/(6/s + 1/(1/(9s) + 1/9)))

         L1        C2        C3        L4        R5
      4.547 uH  303.2 pF  151.6 pF  20.46 uH  450 ohm
    o---UUUU-------+---------||--------+---------+
                   |                   )         |
                  ===                  )        [R]
                   |                   )         |
    o--------------+-------------------+---------+

    Part  Placed  End   Value     Size       Exact, unscaled
    L1    series  high  4.547 uH  practical  2 H
    C2    shunt   high  303.2 pF  practical  1/3 F
    C3    series  low   151.6 pF  practical  1/6 F
    L4    shunt   low   20.46 uH  practical  9 H
    R5    load    -     450 ohm   practical  9 ohm
    Every part is practical, and the spread of values is 9x.


    Ladder 2: from both ends
    Z(s) = 2/s + 1/(1/(3s) + 1/(6s + 1/(s/9 + 1/9)))

         C1        L2        L3        C4        R5
      454.7 pF  6.821 uH  13.64 uH  101.1 pF  450 ohm
    o----||--------+--------UUUU-------+---------+
                   )                   |         |
                   )                  ===       [R]
                   )                   |         |
    o--------------+-------------------+---------+

    Part  Placed  End   Value     Size       Exact, unscaled
    C1    series  low   454.7 pF  practical  1/2 F
    L2    shunt   low   6.821 uH  practical  3 H
    L3    series  high  13.64 uH  practical  6 H
    C4    shunt   high  101.1 pF  practical  1/9 F
    R5    load    -     450 ohm   practical  9 ohm
    Every part is practical, and the spread of values is 9x.

    """
  with_tool(() => {
    expect run_command("{formula} --load 450 --ohms 50 --hertz 3.5M --top 2")
      == CommandResult { stdout: expected }
  })
}

test "a formula with no pole at either end is refused, with its steps" with scenarios {
  expected = """
    Z(s) = (s^2 + 2s + 2) / (s + 1)

    This can't be built as a ladder of coils and capacitors with a load.

      Step 1, high end: divide the impedance Z = (s^2 + 2s + 2) / (s + 1)
        quotient   s, so series coil L1 = 1 H
        remainder  (s + 2) / (s + 1)
      Step 2: what's left is Z = (s + 2) / (s + 1)
        FAILED: it isn't a resistor, and goes like s or 1/s at neither end.

    Resonant traps aren't tried, so even a sound elliptic or band-stop filter is refused.

    """
  with_tool(() => {
    expect run_command("'s + (s + 2)/(s + 1)' --load 1")
      == CommandResult { exit_code: 1, stdout: expected }
  })
}

test "a filter whose only pole is at the end that --ends forbids is refused" with scenarios {
  expected = """
    Z(s) = (s^2 + s + 1) / s

    This can't be built as a ladder of coils and capacitors with a load.

      Step 1, high end: divide the impedance Z = (s^2 + s + 1) / s
        quotient   s, so series coil L1 = 1 H
        remainder  (s + 1) / s
      Step 2: what's left is Z = (s + 1) / s
        FAILED: its next part is at the low end. Try --ends both.

    """
  with_tool(() => {
    expect run_command("'s + 1/s + 1' --load 1 --ends high")
      == CommandResult { exit_code: 1, stdout: expected }
  })
}

test "a refusal for resistance points to --load" with scenarios {
  expected = """
    Z(s) = s + 1

    This can't be built from coils and capacitors alone.

      FAILED  One of the top and bottom has only even powers of s, the other only odd.

    The top has both even and odd powers, and the bottom has only even powers.
    So Z has a real part, a resistance, which coils and capacitors never have.
    If it's a filter that ends in a resistor, try --load.

    """
  with_tool(() => {
    expect run_command("'s + 1'") == CommandResult { exit_code: 1, stdout: expected }
  })
}

test "with no resistance, --load only adds a line that says there's no load" with scenarios {
  with_tool(() => {
    formula = each("'s/1000 + 1/(1e-6 s)'", eight_parts, "0", "'s^3 + s'", "'s - 1/s'")
    expect run_command("{formula} --load 50") == CommandResult {
      ..run_command(formula),
      stderr: "ladder: this formula has no resistance, so there's no load for --load to rate.\n",
    }
  })
}

test "the options choose which of a filter's ladders are shown" with scenarios {
  with_tool(() => {
    band_pass = "'s + 1/s + 1/(2s + 2/s + 1/(s + 1/s + 1))' --load 1"
    all = run_command("{band_pass} --top 1 --all").stdout
    expect all.contains("\n7 ladders of 6 parts and a load, the most practical first.\n")
    expect all.count("\nLadder ") == 7
    expect run_command("{band_pass} --ends {each("high", "low")}").exit_code == 1
    expect run_command("'s + 1' --load 1 --ends high") == run_command("'s + 1' --load 1")
    expect run_command("'1/s + 1' --load 1 --ends low") == run_command("'1/s + 1' --load 1")
  })
}

test "rounded coefficients are refused, and the formula that's suggested is built" with scenarios {
  bottom = "3.2361s^4 + 5.2361s^3 + 5.2361s^2 + 3.2361s + 1"
  with_tool(() => {
    refused = run_command("'(2s^5 + {bottom}) / ({bottom})' --load 1")
    expect refused.exit_code == 1 and refused.stderr == ""
    [failed, blank, distance, line] = refused.stdout.lines().last_items(4) else panic("too short")
    expect failed.starts_with("    FAILED: ") and blank == ""
    expect distance
      == "Rounding may be the cause. This formula is within 0.0059% of yours, and can be built:"
    expect line == "Z(s) = 0.61803s + 1/(1.618s + 1/(2s + 1/(1.618s + 1/(0.61803s + 1))))"
    expect run_command("'{line}' --load 1").stdout.contains("1 ladder of 5 parts and a load.")
  })
}

test "a low-pass admittance gives a filter that starts with a capacitor" with scenarios {
  expected = """
    Y(s) = (2s^3 + 2s^2 + 2s + 1) / (2s^2 + 2s + 1)
    Z(s) = (2s^2 + 2s + 1) / (2s^3 + 2s^2 + 2s + 1)

    1 ladder of 3 parts and a load.
    Scaled from 1 ohm to 50 ohm and from 1 rad/s to 7.1 MHz.


    Ladder 1: from the high end (Cauer I)
    Z(s) = 1/(s + 1/(2s + 1/(s + 1)))

         C1        L2        C3        R4
      448.3 pF  2.242 uH  448.3 pF   50 ohm
    o----+--------UUUU-------+---------+
         |                   |         |
        ===                 ===       [R]
         |                   |         |
    o----+-------------------+---------+

    Part  Placed  End   Value     Size       Exact, unscaled
    C1    shunt   high  448.3 pF  practical  1 F
    L2    series  high  2.242 uH  practical  2 H
    C3    shunt   high  448.3 pF  practical  1 F
    R4    load    -     50 ohm    practical  1 ohm
    Every part is practical, and the spread of values is 1x.

    """
  with_tool(() => {
    expect run_command(
      "'(2s^3 + 2s^2 + 2s + 1) / (2s^2 + 2s + 1)' --admittance --load 50 --ohms 50 --hertz 7.1M"
    ) == CommandResult { stdout: expected }
  })
}

test "an admittance may begin with Y(s) =" with scenarios {
  expected = """
    Y(s) = (s^2 + 1000000000) / (1000000s)
    Z(s) = (1000000s) / (s^2 + 1000000000)

    1 ladder of 2 parts.


    Ladder 1: from the high end (Cauer I)
    Z(s) = 1/(s/1000000 + 1/(s/1000))

         C1        L2
        1 uF      1 mH
    o----+--------UUUU---+
         |               |
        ===              |
         |               |
    o----+---------------+

    Part  Placed  End   Value  Size       Exact, unscaled
    C1    shunt   high  1 uF   practical  1/1000000 F
    L2    series  high  1 mH   practical  1/1000 H
    Every part is practical, and the spread of values is 1x.

    """
  with_tool(() => {
    expect run_command("--admittance 'Y(s) = s/1000000 + 1000/s'")
      == CommandResult { stdout: expected }
  })
}

test "an admittance's load is in ohms, and its steps are those of the impedance" with scenarios {
  expected = """
    Y(s) = (4s + 1) / 4
    Z(s) = 4 / (4s + 1)

    1 ladder of 1 part and a load.
    Scaled from 1 ohm to 50 ohm and from 1 rad/s to 1 MHz.


    Ladder 1: from the high end (Cauer I)
    Z(s) = 1/(s + 1/4)

         C1        R2
      3.183 nF  200 ohm
    o----+---------+
         |         |
        ===       [R]
         |         |
    o----+---------+

    Part  Placed  End   Value     Size       Exact, unscaled
    C1    shunt   high  3.183 nF  practical  1 F
    R2    load    -     200 ohm   practical  4 ohm
    Every part is practical, and the spread of values is 1x.

      Step 1, high end: divide the admittance 1/Z = (4s + 1) / 4
        quotient   s, so shunt capacitor C1 = 1 F
        remainder  1 / 4
      What's left is Z = 4, so load R2 = 4 ohm

    """
  with_tool(() => {
    expect run_command("'Y = s + 1/4' --admittance --load 200 --ohms 50 --hertz 1M --steps")
      == CommandResult { stdout: expected }
  })
}

test "an admittance that can't be built is refused as its impedance is" with scenarios {
  expected = """
    Y(s) = (s^2 - 1) / s
    Z(s) = s / (s^2 - 1)

    This can't be built from coils and capacitors alone.

      passed  One of the top and bottom has only even powers of s, the other only odd.
      passed  At high frequencies, Z goes like s (a coil) or 1/s (a capacitor).
      passed  At low frequencies, Z goes like s (a coil) or 1/s (a capacitor).
      FAILED  Every division gives one positive part.

      Step 1, high end: divide the admittance 1/Z = (s^2 - 1) / s
        quotient   s, so shunt capacitor C1 = 1 F
        remainder  (-1) / s
      Step 2, high end: divide the impedance Z = -s
        quotient   -s, so series coil L2 = -1 H
        FAILED: no coil has a negative value.

    """
  with_tool(() => {
    expect run_command("'s - 1/s' --admittance") == CommandResult { exit_code: 1, stdout: expected }
  })
}

test "an admittance of zero is an open circuit, with no load" with scenarios {
  refused = CommandResult {
    exit_code: 1,
    stdout: "Y(s) = 0\n\nAn admittance of zero is an open circuit, with no coils or capacitors.\n",
  }

  with_tool(() => {
    expect run_command("'s - s' --admittance") == refused
    expect run_command("'s - s' --admittance --load 50") == CommandResult {
      ..refused,
      stderr: "ladder: this formula has no resistance, so there's no load for --load to rate.\n",
    }
  })
}

test "after its first line, an admittance gets what one over it gets" with scenarios {
  formula = each(
    eight_parts.trim_chars("'"),
    "s + 1/s + 1/(2s + 2/s + 1/(s + 1/s + 1))",
    "s + (s + 2)/(s + 1)",
    "1/s - s",
    "s^3 + s",
    "3/4",
    "-2",
  )
  options =
    each("", "--ends low --steps", "--load 75 --ohms 50 --hertz 1M --top 2", "--load 1 --all")
  with_tool(() => {
    turned = run_command("'1/({formula})' {options}")
    expect run_command("'{formula}' --admittance {options}")
      == CommandResult { ..turned, stdout: "Y(s) = {parser.parse(formula)}\n{turned.stdout}" }
  })
}

test "the formula that's suggested for an admittance is built with the same options"
    with scenarios {
  bottom = "3.2361s^4 + 5.2361s^3 + 5.2361s^2 + 3.2361s + 1"
  formula = "(2s^5 + {bottom}) / ({bottom})"
  with_tool(() => {
    refused = run_command("'{formula}' --admittance --load 1")
    expect refused.exit_code == 1 and refused.stderr == ""
    lines = refused.stdout.lines()
    turned = run_command("'1/({formula})' --load 1").stdout.lines()
    expect lines[1..lines.size - 2] == turned[..turned.size - 2]

    [distance, line] = lines.last_items(2) else panic("too short")
    expect distance
      == "Rounding may be the cause. This formula is within 0.0059% of yours, and can be built:"
    expect line == "Y(s) = 0.61803s + 1/(1.618s + 1/(2s + 1/(1.618s + 1/(0.61803s + 1/1))))"
    built = run_command("'{line}' --admittance --load 1")
    expect built.exit_code == 0 and built.stdout.contains("\nC1    shunt   high  618 mF")
  })
}

test "a sound filter with a trap is told that traps aren't tried" with scenarios {
  expected = """
    Z(s) = (s^4 + 2s^3 + 3s^2 + 3s + 2) / (s^3 + 2s^2 + 2s + 2)

    This can't be built as a ladder of coils and capacitors with a load.

      Step 1, high end: divide the impedance Z = (s^4 + 2s^3 + 3s^2 + 3s + 2) / (s^3 + 2s^2 + 2s + 2)
        quotient   s, so series coil L1 = 1 H
        remainder  (s^2 + s + 2) / (s^3 + 2s^2 + 2s + 2)
      Step 2, high end: divide the admittance 1/Z = (s^3 + 2s^2 + 2s + 2) / (s^2 + s + 2)
        quotient   s, so shunt capacitor C2 = 1 F
        remainder  (s^2 + 2) / (s^2 + s + 2)
      Step 3: what's left is Z = (s^2 + s + 2) / (s^2 + 2)
        FAILED: it isn't a resistor, and goes like s or 1/s at neither end.

    Resonant traps aren't tried, so even a sound elliptic or band-stop filter is refused.

    """
  with_tool(() => {
    expect run_command("'s + 1/(s + 1/(1/(s + 2/s) + 1))' --load 1")
      == CommandResult { exit_code: 1, stdout: expected }
  })
}

test "an admittance that starts with a trap is told that traps aren't tried" with scenarios {
  expected = """
    Y(s) = (s^2 + 1) / (s^2 + s + 1)
    Z(s) = (s^2 + s + 1) / (s^2 + 1)

    This can't be built as a ladder of coils and capacitors with a load.

      Step 1: what's left is Z = (s^2 + s + 1) / (s^2 + 1)
        FAILED: it isn't a resistor, and goes like s or 1/s at neither end.

    Resonant traps aren't tried, so even a sound elliptic or band-stop filter is refused.

    """
  with_tool(() => {
    expect run_command("'(s^2 + 1) / (s^2 + s + 1)' --admittance --load 1")
      == CommandResult { exit_code: 1, stdout: expected }
  })
}

test "no sound filter with a trap is left with a bare refusal" (
  front: Drawn,
  placement: Placement,
  resonance: Value,
  behind: List<Drawn>,
  quantity: Quantity,
) with scenarios {
  rest = impedance_of(behind.first_items(4).map(each => each.part()), Fraction(1))
  trap = "s/(s^2 + {resonance})"
  trapped = if placement == :series { "({trap} + {rest})" } else { "(1/({trap} + 1/{rest}))" }
  first = impedance_of([front.part()])
  impedance = if front.placement == :series {
    "{first} + {trapped}"
  } else {
    "1/(1/{first} + 1/{trapped})"
  }

  entered = if quantity == :impedance { "'{impedance}'" } else { "'1/({impedance})' --admittance" }
  with_tool(() => {
    refused = run_command("{entered} --load 1")
    expect refused.exit_code == 1
    expect refused.stdout.contains("Resonant traps") != refused.stdout.contains("Rounding may be")
  })
}

test "a refusal doesn't mention traps if it has another fault, or a suggestion" with scenarios {
  (command, reason) = each(
    ("'s + s/(s^2 + 2) + 1'", "try --load"),
    ("'s^3 + s' --load 1", "Z goes like s^3"),
    ("50 --load 1", "a plain resistor"),
    ("'s - 2' --load 1", "no load has a negative value"),
    ("'s + 1 - 1/s' --load 1", "no capacitor has a negative value"),
    ("'1/s + s/(s^2 + 2) + 1' --load 1 --ends high", "Try --ends both"),
    ("'(s^2 + 1.0001s + 1) / (s + 1)' --load 1", "at neither end.\n\nRounding may be the cause"),
  )
  with_tool(() => {
    output = run_command(command).stdout
    expect output.contains(reason) and not output.contains("trap")
  })
}

const response_warning =
  "ladder: at some frequencies this suggestion is over 25% from your formula. "
    + "Check its response before you build it.\n"

test "a suggestion that's a quite different filter comes with a warning" with scenarios {
  // An eight-part 0.5 dB Chebyshev band-pass filter with a 2% bandwidth.
  formula = "(83.51528135s^8 + s^7 + 334.1065054s^6 + 3.000342565s^5 + 501.1824514s^4 + "
    + "3.000342565s^3 + 334.1065054s^2 + s + 83.51528135) / (s^7 + 0.01197385657s^6 + "
    + "3.000342565s^5 + 0.0239494105s^4 + 3.000342565s^3 + 0.01197385657s^2 + s)"
  line = "Z(s) = 83.491s + 1/(0.011976s) + 1/(8.4632s + 1/(0.11821s) + 1/(5957.5s + 1/(1.6779e-4s)"
    + " + 1/(0.15795s + 1/(6.3318s) + 1/528.71)))"
  with_tool(() => {
    refused = run_command("'{formula}' --load 1")
    expect refused.stdout.ends_with("within 0.035% of yours, and can be built:\n{line}\n")
    expect refused.exit_code == 1 and refused.stderr == response_warning
  })
}

test "an admittance's suggestion that strays comes with a warning, even with 16 digits"
    with scenarios {
  // A ten-part Butterworth band-pass filter with a 10% bandwidth.
  formula = "(6.180339887498948s^10 + 0.9999999999999997s^9 + 31.06350283636973s^8 + "
    + "4.016180339887497s^7 + 62.28980907161445s^6 + 6.032391581474434s^5 + "
    + "62.28980907161445s^4 + 4.016180339887497s^3 + 31.06350283636973s^2 + 0.9999999999999997s"
    + " + 6.180339887498948) / (s^9 + 0.1618033988749894s^8 + 4.016180339887499s^7 + "
    + "0.4864101966249683s^6 + 6.032391581474435s^5 + 0.4864101966249683s^4 + "
    + "4.016180339887499s^3 + 0.1618033988749894s^2 + s)"
  line = "Y(s) = 6.1803s + 1/(0.1618s) + 1/(16.191s + 1/(0.061762s) + 1/(82.784s + 1/(0.01208s) + "
    + "1/(2.2226s + 1/(0.44992s) + 1/(44.962s + 1/(0.022241s) + 1/0.13746))))"
  with_tool(() => {
    refused = run_command("'{formula}' --admittance --load 1")
    expect refused.stdout.ends_with("within 0.0034% of yours, and can be built:\n{line}\n")
    expect refused.exit_code == 1 and refused.stderr == response_warning
  })
}

test "a suggestion that's the same filter comes with no warning" with scenarios {
  expected = """
    Z(s) = (100000s^2 + 70711s + 50010) / (70711s + 50000)

    This can't be built as a ladder of coils and capacitors with a load.

      Step 1, high end: divide the impedance Z = (100000s^2 + 70711s + 50010) / (70711s + 50000)
        quotient   100000s/70711, so series coil L1 = 100000/70711 H
        remainder  (45521s + 3536257110) / (5000045521s + 3535550000)
      Step 2: what's left is Z = (45521s + 3536257110) / (5000045521s + 3535550000)
        FAILED: it isn't a resistor, and goes like s or 1/s at neither end.

    Rounding may be the cause. This formula is within 0.0027% of yours, and can be built:
    Z(s) = 1.4142s + 1/(1.4139s + 1/1.0002)

    """
  with_tool(() => {
    expect run_command("'(s^2 + 0.70711s + 0.5001) / (0.70711s + 0.5)' --load 1")
      == CommandResult { exit_code: 1, stdout: expected }
  })
}

test "README.md's way round builds a narrow filter, with the handbook's load" with scenarios {
  low_pass = "1.6703s + 1/(1.1926s + 1/(2.3661s + 1/(0.8419s + 1/1.9841)))"
  band_pass = low_pass.replace("s", "(50(s + 1/s))")
  with_tool(() => {
    built = run_command("'{band_pass}' --load 100 --ohms 50 --hertz 455k")
    expect built.exit_code == 0 and built.stderr == ""
    expect built.stdout.contains("practical  19841/10000 ohm\nEvery part is practical")
  })
}

test "at an audio scale, a ladder from both ends outranks Cauer's two forms" with scenarios {
  expected = """
    Z(s) = (s^4 + 8s^2 + 12) / (s^3 + 3s)

    3 ladders of 4 parts, the most practical first.
    Scaled from 1 ohm to 600 ohm and from 1 rad/s to 400 Hz.


    Ladder 1: from both ends
    Z(s) = s + 4/s + 1/(3/s + 1/(1/s))

         L1        C2        L3        C4
      238.7 mH  165.8 nF  79.58 mH  663.1 nF
    o---UUUU-------||--------+---------||----+
                             )               |
                             )               |
                             )               |
    o------------------------+---------------+

    Part  Placed  End   Value     Size              Exact, unscaled
    L1    series  high  238.7 mH  2.387x too large  1 H
    C2    series  low   165.8 nF  practical         1/4 F
    L3    shunt   low   79.58 mH  practical         1/3 H
    C4    series  low   663.1 nF  practical         1 F
    The worst part is 2.387x out of range, and the spread of values is 12x.


    Ladder 2: from the low end (Cauer II)
    Z(s) = 4/s + 1/(3/(4s) + 1/(16/s + 1/(1/(4s))))

         C1        L2        C3        L4
      165.8 nF  318.3 mH  41.45 nF  954.9 mH
    o----||--------+---------||--------+
                   )                   )
                   )                   )
                   )                   )
    o--------------+-------------------+

    Part  Placed  End  Value     Size              Exact, unscaled
    C1    series  low  165.8 nF  practical         1/4 F
    L2    shunt   low  318.3 mH  3.183x too large  4/3 H
    C3    series  low  41.45 nF  practical         1/16 F
    L4    shunt   low  954.9 mH  9.549x too large  4 H
    The worst part is 9.549x out of range, and the spread of values is 12x.


    Ladder 3: from the high end (Cauer I)
    Z(s) = s + 1/(s/5 + 1/(25s/3 + 1/(s/20)))

         L1        C2        L3        C4
      238.7 mH  132.6 nF  1.989 H   33.16 nF
    o---UUUU-------+--------UUUU-------+
                   |                   |
                  ===                 ===
                   |                   |
    o--------------+-------------------+

    Part  Placed  End   Value     Size              Exact, unscaled
    L1    series  high  238.7 mH  2.387x too large  1 H
    C2    shunt   high  132.6 nF  practical         1/5 F
    L3    series  high  1.989 H   19.89x too large  25/3 H
    C4    shunt   high  33.16 nF  practical         1/20 F
    The worst part is 19.89x out of range, and the spread of values is 33.33x.

    """
  with_tool(() => {
    expect run_command("'(s^2 + 2)(s^2 + 6) / s(s^2 + 3)' --ohms 600 --hertz 400")
      == CommandResult { stdout: expected }
  })
}

test "--steps follows a ladder from the low end that starts with a shunt" with scenarios {
  expected = """
    Z(s) = (2s^3 + 6s) / (s^2 + 1)

    1 ladder of 3 parts.
    If the formula is normalized, scale it with --ohms and --hertz before you trust the ranking.


    Ladder 1: from the low end (Cauer II)
    Z(s) = 1/(1/(6s) + 1/(9/s + 1/(1/(3s))))

         L1        C2        L3
        6 H     111.1 mF    3 H
    o----+---------||--------+
         )                   )
         )                   )
         )                   )
    o----+-------------------+

    Part  Placed  End  Value     Size               Exact, unscaled
    L1    shunt   low  6 H       60x too large      6 H
    C2    series  low  111.1 mF  11,110x too large  1/9 F
    L3    shunt   low  3 H       30x too large      3 H
    The worst part is 11,110x out of range, and the spread of values is 2x.

      Step 1, low end: divide the admittance 1/Z = (s^2 + 1) / (2s^3 + 6s)
        quotient   1/(6s), so shunt coil L1 = 6 H
        remainder  s / (3s^2 + 9)
      Step 2, low end: divide the impedance Z = (3s^2 + 9) / s
        quotient   9/s, so series capacitor C2 = 1/9 F
        remainder  3s
      Step 3, low end: divide the admittance 1/Z = 1 / (3s)
        quotient   1/(3s), so shunt coil L3 = 3 H
        remainder  0

    """
  with_tool(() => {
    expect run_command("'(2s^3 + 6s) / (s^2 + 1)' --ends low --steps")
      == CommandResult { stdout: expected }
  })
}

test "a ladder of nine parts is cut at the page's edge, and a part can be barely too large"
    with scenarios {
  expected = """
    Z(s) = (2835567s^9 + 1116895500000000s^7 + 101607187500000000000000s^5 + 2508281250000000000000000000000s^3 + 9689062500000000000000000000000000000s) / (28350000s^8 + 11025000000000000s^6 + 984375000000000000000000s^4 + 23437500000000000000000000000000s^2 + 78125000000000000000000000000000000000)

    1 ladder of 9 parts.
    If the formula is normalized, scale it with --ohms and --hertz before you trust the ranking.


    Ladder 1: from the high end (Cauer I)
    Z(s) = 5001s/50000 + 1/(s/500000 + 1/(3s/1000 + 1/(s/250000 + 1/(s/200 + 1/(3s/500000 + 1/(7s/1000 + 1/(s/125000 + 1/(9s/1000))))))))

         L1        C2        L3        C4        L5        C6        L7
       100 mH     2 uF      3 mH      4 uF      5 mH      6 uF      7 mH
    o---UUUU-------+--------UUUU-------+--------UUUU-------+--------UUUU--->
                   |                   |                   |
                  ===                 ===                 ===
                   |                   |                   |
    o--------------+-------------------+-------------------+--------------->

         C8        L9
        8 uF      9 mH
    >----+--------UUUU---+
         |               |
        ===              |
         |               |
    >----+---------------+

    Part  Placed  End   Value   Size              Exact, unscaled
    L1    series  high  100 mH  barely too large  5001/50000 H
    C2    shunt   high  2 uF    practical         1/500000 F
    L3    series  high  3 mH    practical         3/1000 H
    C4    shunt   high  4 uF    practical         1/250000 F
    L5    series  high  5 mH    practical         1/200 H
    C6    shunt   high  6 uF    practical         3/500000 F
    L7    series  high  7 mH    practical         7/1000 H
    C8    shunt   high  8 uF    practical         1/125000 F
    L9    series  high  9 mH    practical         9/1000 H
    The worst part is barely out of range, and the spread of values is 133.4x.

    """
  with_tool(() => {
    expect run_command(
      "'0.10002s + 1/(2e-6s + 1/(0.003s + 1/(4e-6s + 1/(0.005s + 1/(6e-6s + 1/(0.007s + 1/(8e-6s + 1/(0.009s))))))))' --ends high"
    ) == CommandResult { stdout: expected }
  })
}

test "a formula that goes like 1/s^3 at the low end is refused by that test" with scenarios {
  expected = """
    Z(s) = (2s^4 + 3) / (s^3)

    This can't be built from coils and capacitors alone.

      passed  One of the top and bottom has only even powers of s, the other only odd.
      passed  At high frequencies, Z goes like s (a coil) or 1/s (a capacitor).
      FAILED  At low frequencies, Z goes like s (a coil) or 1/s (a capacitor).

    At low frequencies, Z goes like 1/s^3.
    The lowest powers of the top and bottom have to differ by exactly 1.

    """
  with_tool(() => {
    expect run_command("'2s + 3/s^3'") == CommandResult { exit_code: 1, stdout: expected }
  })
}

test "a division whose quotient isn't a part is shown after the steps before it" with scenarios {
  expected = """
    Z(s) = (6s^5 + 3s) / (3s^4 + 1)

    This can't be built from coils and capacitors alone.

      passed  One of the top and bottom has only even powers of s, the other only odd.
      passed  At high frequencies, Z goes like s (a coil) or 1/s (a capacitor).
      passed  At low frequencies, Z goes like s (a coil) or 1/s (a capacitor).
      FAILED  Every division gives one positive part.

      Step 1, high end: divide the impedance Z = (6s^5 + 3s) / (3s^4 + 1)
        quotient   2s, so series coil L1 = 2 H
        remainder  s / (3s^4 + 1)
      Step 2, high end: what's left is Z = s / (3s^4 + 1)
        FAILED: it goes like 1/s^3, so the quotient isn't a coil or a capacitor.

    """
  with_tool(() => {
    expect run_command("'2s + 1/(3s^3 + 1/s)'") == CommandResult { exit_code: 1, stdout: expected }
  })
}

test "a negative shunt coil at the low end of a filter is shown as the step that failed"
    with scenarios {
  expected = """
    Z(s) = s / (2s^2 + 3s - 4)

    This can't be built as a ladder of coils and capacitors with a load.

      Step 1, high end: divide the admittance 1/Z = (2s^2 + 3s - 4) / s
        quotient   2s, so shunt capacitor C1 = 2 F
        remainder  (3s - 4) / s
      Step 2, low end: divide the admittance 1/Z = (3s - 4) / s
        quotient   -4/s, so shunt coil L2 = -1/4 H
        FAILED: no coil has a negative value.

    """
  with_tool(() => {
    expect run_command("'1/(2s + 3 - 4/s)' --load 50")
      == CommandResult { exit_code: 1, stdout: expected }
  })
}

test "a negative load is refused after steps from both ends" with scenarios {
  expected = """
    Z(s) = (7s - 15) / (2s^2 - 5s)

    This can't be built as a ladder of coils and capacitors with a load.

      Step 1, high end: divide the admittance 1/Z = (2s^2 - 5s) / (7s - 15)
        quotient   2s/7, so shunt capacitor C1 = 2/7 F
        remainder  (-5s) / (49s - 105)
      Step 2, low end: divide the impedance Z = (-49s + 105) / (5s)
        quotient   21/s, so series capacitor C2 = 1/21 F
        remainder  (-49) / 5
      Step 3: what's left is Z = (-49) / 5
        FAILED: no load has a negative value.

    """
  with_tool(() => {
    expect run_command("'3/s + 1/(2s - 5)' --load 50")
      == CommandResult { exit_code: 1, stdout: expected }
  })
}

test "an admittance's suggestion can start with a part in series, and have a value of 1"
    with scenarios {
  expected = """
    Y(s) = (400000s^2 + 200000s) / (1200000s^2 + 400001s + 200000)
    Z(s) = (1200000s^2 + 400001s + 200000) / (400000s^2 + 200000s)

    This can't be built as a ladder of coils and capacitors with a load.

      Step 1, low end: divide the impedance Z = (1200000s^2 + 400001s + 200000) / (400000s^2 + 200000s)
        quotient   1/s, so series capacitor C1 = 1 F
        remainder  (1200000s + 1) / (400000s + 200000)
      Step 2: what's left is Z = (1200000s + 1) / (400000s + 200000)
        FAILED: it isn't a resistor, and goes like s or 1/s at neither end.

    Rounding may be the cause. This formula is within 0.00025% of yours, and can be built:
    Y(s) = 1/(1/(1s) + 1/(1/(6s) + 1/3))

    """
  with_tool(() => {
    expect run_command("'(4s^2 + 2s) / (12s^2 + 4.00001s + 2)' --admittance --load 3")
      == CommandResult { exit_code: 1, stdout: expected }
  })
}
