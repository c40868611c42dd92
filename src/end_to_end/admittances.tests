// What's printed with --admittance.
import server/scenarios { CommandResult, run_command }
import ../main { eight_parts, with_tool }
import ../parser

test "an admittance may begin with Y(s) =" with scenarios {
  expected = """
    Y(s) = (s^2 + 1000000000) / (1000000s)
    Z(s) = (1000000s) / (s^2 + 1000000000)

    1 ladder of 2 parts.


    Ladder 1: from the high end (Cauer I)
    Z(s) = 1/(s/1000000 + 1/(s/1000))

         C1        L2
        1 uF      1 mH
    o----+--------UUUU---+
         |               |
        ===              |
         |               |
    o----+---------------+

    Part  Placed  End   Value  Size       Exact, unscaled
    C1    shunt   high  1 uF   practical  1/1000000 F
    L2    series  high  1 mH   practical  1/1000 H
    Every part is practical, and the spread of values is 1x.

    """
  with_tool(() => {
    expect run_command("--admittance 'Y(s) = s/1000000 + 1000/s'")
      == CommandResult { stdout: expected }
  })
}

test "a low-pass admittance gives a filter that starts with a capacitor" with scenarios {
  expected = """
    Y(s) = (2s^3 + 2s^2 + 2s + 1) / (2s^2 + 2s + 1)
    Z(s) = (2s^2 + 2s + 1) / (2s^3 + 2s^2 + 2s + 1)

    1 ladder of 3 parts and a load.
    Scaled from 1 ohm to 50 ohm and from 1 rad/s to 7.1 MHz.


    Ladder 1: from the high end (Cauer I)
    Z(s) = 1/(s + 1/(2s + 1/(s + 1)))

         C1        L2        C3        R4
      448.3 pF  2.242 uH  448.3 pF   50 ohm
    o----+--------UUUU-------+---------+
         |                   |         |
        ===                 ===       [R]
         |                   |         |
    o----+-------------------+---------+

    Part  Placed  End   Value     Size       Exact, unscaled
    C1    shunt   high  448.3 pF  practical  1 F
    L2    series  high  2.242 uH  practical  2 H
    C3    shunt   high  448.3 pF  practical  1 F
    R4    load    -     50 ohm    practical  1 ohm
    Every part is practical, and the spread of values is 1x.

    """
  with_tool(() => {
    expect run_command(
      "'(2s^3 + 2s^2 + 2s + 1) / (2s^2 + 2s + 1)' --admittance --load 50 --ohms 50 --hertz 7.1M"
    ) == CommandResult { stdout: expected }
  })
}

test "an admittance's load is in ohms, and its steps are those of the impedance" with scenarios {
  expected = """
    Y(s) = (4s + 1) / 4
    Z(s) = 4 / (4s + 1)

    1 ladder of 1 part and a load.
    Scaled from 1 ohm to 50 ohm and from 1 rad/s to 1 MHz.


    Ladder 1: from the high end (Cauer I)
    Z(s) = 1/(s + 1/4)

         C1        R2
      3.183 nF  200 ohm
    o----+---------+
         |         |
        ===       [R]
         |         |
    o----+---------+

    Part  Placed  End   Value     Size       Exact, unscaled
    C1    shunt   high  3.183 nF  practical  1 F
    R2    load    -     200 ohm   practical  4 ohm
    Every part is practical, and the spread of values is 1x.

      Step 1, high end: divide the admittance 1/Z = (4s + 1) / 4
        quotient   s, so shunt capacitor C1 = 1 F
        remainder  1 / 4
      What's left is Z = 4, so load R2 = 4 ohm

    """
  with_tool(() => {
    expect run_command("'Y = s + 1/4' --admittance --load 200 --ohms 50 --hertz 1M --steps")
      == CommandResult { stdout: expected }
  })
}

test "an admittance that can't be built is refused as its impedance is" with scenarios {
  expected = """
    Y(s) = (s^2 - 1) / s
    Z(s) = s / (s^2 - 1)

    This can't be built from coils and capacitors alone.

      passed  One of the top and bottom has only even powers of s, the other only odd.
      passed  At high frequencies, Z goes like s (a coil) or 1/s (a capacitor).
      passed  At low frequencies, Z goes like s (a coil) or 1/s (a capacitor).
      FAILED  Every division gives one positive part.

      Step 1, high end: divide the admittance 1/Z = (s^2 - 1) / s
        quotient   s, so shunt capacitor C1 = 1 F
        remainder  (-1) / s
      Step 2, high end: divide the impedance Z = -s
        quotient   -s, so series coil L2 = -1 H
        FAILED: no coil has a negative value.

    """
  with_tool(() => {
    expect run_command("'s - 1/s' --admittance") == CommandResult { exit_code: 1, stdout: expected }
  })
}

test "an admittance of zero is an open circuit, with no load" with scenarios {
  refused = CommandResult {
    exit_code: 1,
    stdout: "Y(s) = 0\n\nAn admittance of zero is an open circuit, with no coils or capacitors.\n",
  }

  with_tool(() => {
    expect run_command("'s - s' --admittance") == refused
    expect run_command("'s - s' --admittance --load 50") == CommandResult {
      ..refused,
      stderr: "ladder: this formula has no resistance, so there's no load for --load to rate.\n",
    }
  })
}

test "after its first line, an admittance gets what one over it gets" with scenarios {
  formula = each(
    eight_parts.trim_chars("'"),
    "s + 1/s + 1/(2s + 2/s + 1/(s + 1/s + 1))",
    "s + (s + 2)/(s + 1)",
    "1/s - s",
    "s^3 + s",
    "3/4",
    "-2",
  )
  options =
    each("", "--ends low --steps", "--load 75 --ohms 50 --hertz 1M --top 2", "--load 1 --all")
  with_tool(() => {
    turned = run_command("'1/({formula})' {options}")
    expect run_command("'{formula}' --admittance {options}")
      == CommandResult { ..turned, stdout: "Y(s) = {parser.parse(formula)}\n{turned.stdout}" }
  })
}
