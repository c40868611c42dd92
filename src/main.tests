// Runs the real main on a simulated machine. end_to_end/ has a file of such tests for each topic.
import server/scenarios { CommandResult, run_command }

pub fn with_tool(scene: fn()) { scenarios.run(main, autostart: false, scene) }

pub const eight_parts = "'s + 1/s + s/(s^2 + 1/2) + s/(s^2 + 2) + 3/4 s/(s^2 + 3)'"

test "rounded coefficients are refused, and the formula that's suggested is built" with scenarios {
  bottom = "3.2361s^4 + 5.2361s^3 + 5.2361s^2 + 3.2361s + 1"
  with_tool(() => {
    refused = run_command("'(2s^5 + {bottom}) / ({bottom})' --load 1")
    expect refused.exit_code == 1 and refused.stderr == ""
    [failed, blank, distance, line] = refused.stdout.lines().last_items(4) else panic("too short")
    expect failed.starts_with("    FAILED: ") and blank == ""
    expect distance
      == "Rounding may be the cause. This formula is within 0.0059% of yours, and can be built:"
    expect line == "Z(s) = 0.61803s + 1/(1.618s + 1/(2s + 1/(1.618s + 1/(0.61803s + 1))))"
    expect run_command("'{line}' --load 1").stdout.contains("1 ladder of 5 parts and a load.")
  })
}

test "a low-pass admittance gives a filter that starts with a capacitor" with scenarios {
  expected = """
    Y(s) = (2s^3 + 2s^2 + 2s + 1) / (2s^2 + 2s + 1)
    Z(s) = (2s^2 + 2s + 1) / (2s^3 + 2s^2 + 2s + 1)

    1 ladder of 3 parts and a load.
    Scaled from 1 ohm to 50 ohm and from 1 rad/s to 7.1 MHz.


    Ladder 1: from the high end (Cauer I)
    Z(s) = 1/(s + 1/(2s + 1/(s + 1)))

         C1        L2        C3        R4
      448.3 pF  2.242 uH  448.3 pF   50 ohm
    o----+--------UUUU-------+---------+
         |                   |         |
        ===                 ===       [R]
         |                   |         |
    o----+-------------------+---------+

    Part  Placed  End   Value     Size       Exact, unscaled
    C1    shunt   high  448.3 pF  practical  1 F
    L2    series  high  2.242 uH  practical  2 H
    C3    shunt   high  448.3 pF  practical  1 F
    R4    load    -     50 ohm    practical  1 ohm
    Every part is practical, and the spread of values is 1x.

    """
  with_tool(() => {
    expect run_command(
      "'(2s^3 + 2s^2 + 2s + 1) / (2s^2 + 2s + 1)' --admittance --load 50 --ohms 50 --hertz 7.1M"
    ) == CommandResult { stdout: expected }
  })
}

test "an admittance may begin with Y(s) =" with scenarios {
  expected = """
    Y(s) = (s^2 + 1000000000) / (1000000s)
    Z(s) = (1000000s) / (s^2 + 1000000000)

    1 ladder of 2 parts.


    Ladder 1: from the high end (Cauer I)
    Z(s) = 1/(s/1000000 + 1/(s/1000))

         C1        L2
        1 uF      1 mH
    o----+--------UUUU---+
         |               |
        ===              |
         |               |
    o----+---------------+

    Part  Placed  End   Value  Size       Exact, unscaled
    C1    shunt   high  1 uF   practical  1/1000000 F
    L2    series  high  1 mH   practical  1/1000 H
    Every part is practical, and the spread of values is 1x.

    """
  with_tool(() => {
    expect run_command("--admittance 'Y(s) = s/1000000 + 1000/s'")
      == CommandResult { stdout: expected }
  })
}

test "an admittance's load is in ohms, and its steps are those of the impedance" with scenarios {
  expected = """
    Y(s) = (4s + 1) / 4
    Z(s) = 4 / (4s + 1)

    1 ladder of 1 part and a load.
    Scaled from 1 ohm to 50 ohm and from 1 rad/s to 1 MHz.


    Ladder 1: from the high end (Cauer I)
    Z(s) = 1/(s + 1/4)

         C1        R2
      3.183 nF  200 ohm
    o----+---------+
         |         |
        ===       [R]
         |         |
    o----+---------+

    Part  Placed  End   Value     Size       Exact, unscaled
    C1    shunt   high  3.183 nF  practical  1 F
    R2    load    -     200 ohm   practical  4 ohm
    Every part is practical, and the spread of values is 1x.

      Step 1, high end: divide the admittance 1/Z = (4s + 1) / 4
        quotient   s, so shunt capacitor C1 = 1 F
        remainder  1 / 4
      What's left is Z = 4, so load R2 = 4 ohm

    """
  with_tool(() => {
    expect run_command("'Y = s + 1/4' --admittance --load 200 --ohms 50 --hertz 1M --steps")
      == CommandResult { stdout: expected }
  })
}

test "an admittance that can't be built is refused as its impedance is" with scenarios {
  expected = """
    Y(s) = (s^2 - 1) / s
    Z(s) = s / (s^2 - 1)

    This can't be built from coils and capacitors alone.

      passed  One of the top and bottom has only even powers of s, the other only odd.
      passed  At high frequencies, Z goes like s (a coil) or 1/s (a capacitor).
      passed  At low frequencies, Z goes like s (a coil) or 1/s (a capacitor).
      FAILED  Every division gives one positive part.

      Step 1, high end: divide the admittance 1/Z = (s^2 - 1) / s
        quotient   s, so shunt capacitor C1 = 1 F
        remainder  (-1) / s
      Step 2, high end: divide the impedance Z = -s
        quotient   -s, so series coil L2 = -1 H
        FAILED: no coil has a negative value.

    """
  with_tool(() => {
    expect run_command("'s - 1/s' --admittance") == CommandResult { exit_code: 1, stdout: expected }
  })
}

test "an admittance of zero is an open circuit, with no load" with scenarios {
  refused = CommandResult {
    exit_code: 1,
    stdout: "Y(s) = 0\n\nAn admittance of zero is an open circuit, with no coils or capacitors.\n",
  }

  with_tool(() => {
    expect run_command("'s - s' --admittance") == refused
    expect run_command("'s - s' --admittance --load 50") == CommandResult {
      ..refused,
      stderr: "ladder: this formula has no resistance, so there's no load for --load to rate.\n",
    }
  })
}

test "after its first line, an admittance gets what one over it gets" with scenarios {
  formula = each(
    eight_parts.trim_chars("'"),
    "s + 1/s + 1/(2s + 2/s + 1/(s + 1/s + 1))",
    "s + (s + 2)/(s + 1)",
    "1/s - s",
    "s^3 + s",
    "3/4",
    "-2",
  )
  options =
    each("", "--ends low --steps", "--load 75 --ohms 50 --hertz 1M --top 2", "--load 1 --all")
  with_tool(() => {
    turned = run_command("'1/({formula})' {options}")
    expect run_command("'{formula}' --admittance {options}")
      == CommandResult { ..turned, stdout: "Y(s) = {parser.parse(formula)}\n{turned.stdout}" }
  })
}

test "the formula that's suggested for an admittance is built with the same options"
    with scenarios {
  bottom = "3.2361s^4 + 5.2361s^3 + 5.2361s^2 + 3.2361s + 1"
  formula = "(2s^5 + {bottom}) / ({bottom})"
  with_tool(() => {
    refused = run_command("'{formula}' --admittance --load 1")
    expect refused.exit_code == 1 and refused.stderr == ""
    lines = refused.stdout.lines()
    turned = run_command("'1/({formula})' --load 1").stdout.lines()
    expect lines[1..lines.size - 2] == turned[..turned.size - 2]

    [distance, line] = lines.last_items(2) else panic("too short")
    expect distance
      == "Rounding may be the cause. This formula is within 0.0059% of yours, and can be built:"
    expect line == "Y(s) = 0.61803s + 1/(1.618s + 1/(2s + 1/(1.618s + 1/(0.61803s + 1/1))))"
    built = run_command("'{line}' --admittance --load 1")
    expect built.exit_code == 0 and built.stdout.contains("\nC1    shunt   high  618 mF")
  })
}

const response_warning =
  "ladder: at some frequencies this suggestion is over 25% from your formula. "
    + "Check its response before you build it.\n"

test "a suggestion that's a quite different filter comes with a warning" with scenarios {
  // An eight-part 0.5 dB Chebyshev band-pass filter with a 2% bandwidth.
  formula = "(83.51528135s^8 + s^7 + 334.1065054s^6 + 3.000342565s^5 + 501.1824514s^4 + "
    + "3.000342565s^3 + 334.1065054s^2 + s + 83.51528135) / (s^7 + 0.01197385657s^6 + "
    + "3.000342565s^5 + 0.0239494105s^4 + 3.000342565s^3 + 0.01197385657s^2 + s)"
  line = "Z(s) = 83.491s + 1/(0.011976s) + 1/(8.4632s + 1/(0.11821s) + 1/(5957.5s + 1/(1.6779e-4s)"
    + " + 1/(0.15795s + 1/(6.3318s) + 1/528.71)))"
  with_tool(() => {
    refused = run_command("'{formula}' --load 1")
    expect refused.stdout.ends_with("within 0.035% of yours, and can be built:\n{line}\n")
    expect refused.exit_code == 1 and refused.stderr == response_warning
  })
}

test "an admittance's suggestion that strays comes with a warning, even with 16 digits"
    with scenarios {
  // A ten-part Butterworth band-pass filter with a 10% bandwidth.
  formula = "(6.180339887498948s^10 + 0.9999999999999997s^9 + 31.06350283636973s^8 + "
    + "4.016180339887497s^7 + 62.28980907161445s^6 + 6.032391581474434s^5 + "
    + "62.28980907161445s^4 + 4.016180339887497s^3 + 31.06350283636973s^2 + 0.9999999999999997s"
    + " + 6.180339887498948) / (s^9 + 0.1618033988749894s^8 + 4.016180339887499s^7 + "
    + "0.4864101966249683s^6 + 6.032391581474435s^5 + 0.4864101966249683s^4 + "
    + "4.016180339887499s^3 + 0.1618033988749894s^2 + s)"
  line = "Y(s) = 6.1803s + 1/(0.1618s) + 1/(16.191s + 1/(0.061762s) + 1/(82.784s + 1/(0.01208s) + "
    + "1/(2.2226s + 1/(0.44992s) + 1/(44.962s + 1/(0.022241s) + 1/0.13746))))"
  with_tool(() => {
    refused = run_command("'{formula}' --admittance --load 1")
    expect refused.stdout.ends_with("within 0.0034% of yours, and can be built:\n{line}\n")
    expect refused.exit_code == 1 and refused.stderr == response_warning
  })
}

test "a suggestion that's the same filter comes with no warning" with scenarios {
  expected = """
    Z(s) = (100000s^2 + 70711s + 50010) / (70711s + 50000)

    This can't be built as a ladder of coils and capacitors with a load.

      Step 1, high end: divide the impedance Z = (100000s^2 + 70711s + 50010) / (70711s + 50000)
        quotient   100000s/70711, so series coil L1 = 100000/70711 H
        remainder  (45521s + 3536257110) / (5000045521s + 3535550000)
      Step 2: what's left is Z = (45521s + 3536257110) / (5000045521s + 3535550000)
        FAILED: it isn't a resistor, and goes like s or 1/s at neither end.

    Rounding may be the cause. This formula is within 0.0027% of yours, and can be built:
    Z(s) = 1.4142s + 1/(1.4139s + 1/1.0002)

    """
  with_tool(() => {
    expect run_command("'(s^2 + 0.70711s + 0.5001) / (0.70711s + 0.5)' --load 1")
      == CommandResult { exit_code: 1, stdout: expected }
  })
}

test "README.md's way round builds a narrow filter, with the handbook's load" with scenarios {
  low_pass = "1.6703s + 1/(1.1926s + 1/(2.3661s + 1/(0.8419s + 1/1.9841)))"
  band_pass = low_pass.replace("s", "(50(s + 1/s))")
  with_tool(() => {
    built = run_command("'{band_pass}' --load 100 --ohms 50 --hertz 455k")
    expect built.exit_code == 0 and built.stderr == ""
    expect built.stdout.contains("practical  19841/10000 ohm\nEvery part is practical")
  })
}

test "an admittance's suggestion can start with a part in series, and have a value of 1"
    with scenarios {
  expected = """
    Y(s) = (400000s^2 + 200000s) / (1200000s^2 + 400001s + 200000)
    Z(s) = (1200000s^2 + 400001s + 200000) / (400000s^2 + 200000s)

    This can't be built as a ladder of coils and capacitors with a load.

      Step 1, low end: divide the impedance Z = (1200000s^2 + 400001s + 200000) / (400000s^2 + 200000s)
        quotient   1/s, so series capacitor C1 = 1 F
        remainder  (1200000s + 1) / (400000s + 200000)
      Step 2: what's left is Z = (1200000s + 1) / (400000s + 200000)
        FAILED: it isn't a resistor, and goes like s or 1/s at neither end.

    Rounding may be the cause. This formula is within 0.00025% of yours, and can be built:
    Y(s) = 1/(1/(1s) + 1/(1/(6s) + 1/3))

    """
  with_tool(() => {
    expect run_command("'(4s^2 + 2s) / (12s^2 + 4.00001s + 2)' --admittance --load 3")
      == CommandResult { exit_code: 1, stdout: expected }
  })
}
