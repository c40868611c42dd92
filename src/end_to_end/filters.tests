// The ladders that are printed with --load.
import server/scenarios { CommandResult, run_command }
import ../main { eight_parts, with_tool }

test "a low-pass filter ends in its load" with scenarios {
  expected = """
    Z(s) = (2s^3 + 2s^2 + 2s + 1) / (2s^2 + 2s + 1)

    1 ladder of 3 parts and a load.
    Scaled from 1 ohm to 50 ohm and from 1 rad/s to 7.1 MHz.


    Ladder 1: from the high end (Cauer I)
    Z(s) = s + 1/(2s + 1/(s + 1))

         L1        C2        L3        R4
      1.121 uH  896.6 pF  1.121 uH   50 ohm
    o---UUUU-------+--------UUUU-------+
                   |                   |
                  ===                 [R]
                   |                   |
    o--------------+-------------------+

    Part  Placed  End   Value     Size       Exact, unscaled
    L1    series  high  1.121 uH  practical  1 H
    C2    shunt   high  896.6 pF  practical  2 F
    L3    series  high  1.121 uH  practical  1 H
    R4    load    -     50 ohm    practical  1 ohm
    Every part is practical, and the spread of values is 1x.

    """
  with_tool(() => {
    expect run_command(
      "'(2s^3 + 2s^2 + 2s + 1) / (2s^2 + 2s + 1)' --load 50 --ohms 50 --hertz 7.1M"
    ) == CommandResult { stdout: expected }
  })
}

test "a high-pass filter's load comes from the formula, and can be the worst part" with scenarios {
  expected = """
    Z(s) = (2s^2 + s + 4) / (s^2 + 4s)

    1 ladder of 2 parts and a load.
    Scaled from 1 ohm to 600 ohm and from 1 rad/s to 1 kHz.


    Ladder 1: from the low end (Cauer II)
    Z(s) = 1/s + 1/(2/s + 1/2)

         C1        L2        R3
      265.3 nF  47.75 mH  1.2 kohm
    o----||--------+---------+
                   )         |
                   )        [R]
                   )         |
    o--------------+---------+

    Part  Placed  End  Value     Size              Exact, unscaled
    C1    series  low  265.3 nF  practical         1 F
    L2    shunt   low  47.75 mH  practical         1/2 H
    R3    load    -    1.2 kohm  1.905x too large  2 ohm
    The worst part is 1.905x out of range, and the spread of values is 1x.

    """
  with_tool(() => {
    expect run_command("'(2s^2 + s + 4) / (s^2 + 4s)' --load 600 --ohms 600 --hertz 1k")
      == CommandResult { stdout: expected }
  })
}

test "a band-pass filter's ladders with the load that's wanted come first" with scenarios {
  formula = "'(2s^4 + 2s^3 + 5s^2 + 2s + 2) / (s^3 + s^2 + s)'"
  expected = """
    Z(s) = (2s^4 + 2s^3 + 5s^2 + 2s + 2) / (s^3 + s^2 + s)

    The most practical 2 of 3 ladders of 4 parts and a load. For more, use --top or --all.
    Scaled from 1 ohm to 50 ohm and from 1 rad/s to 3.5 MHz.


    Ladder 1: from both ends
    Z(s) = 2s + 1/(s/3 + 1/(6/s + 1/(1/(9s) + 1/9)))

         L1        C2        C3        L4        R5
      4.547 uH  303.2 pF  151.6 pF  20.46 uH  450 ohm
    o---UUUU-------+---------||--------+---------+
                   |                   )         |
                  ===                  )        [R]
                   |                   )         |
    o--------------+-------------------+---------+

    Part  Placed  End   Value     Size       Exact, unscaled
    L1    series  high  4.547 uH  practical  2 H
    C2    shunt   high  303.2 pF  practical  1/3 F
    C3    series  low   151.6 pF  practical  1/6 F
    L4    shunt   low   20.46 uH  practical  9 H
    R5    load    -     450 ohm   practical  9 ohm
    Every part is practical, and the spread of values is 9x.


    Ladder 2: from both ends
    Z(s) = 2/s + 1/(1/(3s) + 1/(6s + 1/(s/9 + 1/9)))

         C1        L2        L3        C4        R5
      454.7 pF  6.821 uH  13.64 uH  101.1 pF  450 ohm
    o----||--------+--------UUUU-------+---------+
                   )                   |         |
                   )                  ===       [R]
                   )                   |         |
    o--------------+-------------------+---------+

    Part  Placed  End   Value     Size       Exact, unscaled
    C1    series  low   454.7 pF  practical  1/2 F
    L2    shunt   low   6.821 uH  practical  3 H
    L3    series  high  13.64 uH  practical  6 H
    C4    shunt   high  101.1 pF  practical  1/9 F
    R5    load    -     450 ohm   practical  9 ohm
    Every part is practical, and the spread of values is 9x.

    """
  with_tool(() => {
    expect run_command("{formula} --load 450 --ohms 50 --hertz 3.5M --top 2")
      == CommandResult { stdout: expected }
  })
}

test "the options choose which of a filter's ladders are shown" with scenarios {
  with_tool(() => {
    band_pass = "'s + 1/s + 1/(2s + 2/s + 1/(s + 1/s + 1))' --load 1"
    all = run_command("{band_pass} --top 1 --all").stdout
    expect all.contains("\n7 ladders of 6 parts and a load, the most practical first.\n")
    expect all.count("\nLadder ") == 7
    expect run_command("{band_pass} --ends {each("high", "low")}").exit_code == 1
    expect run_command("'s + 1' --load 1 --ends high") == run_command("'s + 1' --load 1")
    expect run_command("'1/s + 1' --load 1 --ends low") == run_command("'1/s + 1' --load 1")
  })
}

test "with no resistance, --load only adds a line that says there's no load" with scenarios {
  with_tool(() => {
    formula = each("'s/1000 + 1/(1e-6 s)'", eight_parts, "0", "'s^3 + s'", "'s - 1/s'")
    expect run_command("{formula} --load 50") == CommandResult {
      ..run_command(formula),
      stderr: "ladder: this formula has no resistance, so there's no load for --load to rate.\n",
    }
  })
}
