// The ladders that are printed for a formula with no resistance.
import server/scenarios { CommandResult, run_command }
import ../main { eight_parts, with_tool }
import ../parser

test "a ladder is shown as a continued fraction, a diagram and a list of parts" with scenarios {
  expected = """
    Z(s) = (s^2 + 2000000000) / (2000s)

    1 ladder of 2 parts.


    Ladder 1: from the high end (Cauer I)
    Z(s) = s/2000 + 1/(s/1000000)

         L1        C2
       500 uH     1 uF
    o---UUUU-------+
                   |
                  ===
                   |
    o--------------+

    Part  Placed  End   Value   Size       Exact, unscaled
    L1    series  high  500 uH  practical  1/2000 H
    C2    shunt   high  1 uF    practical  1/1000000 F
    Every part is practical, and the spread of values is 1x.

    """
  with_tool(() => {
    expect run_command("'0.5e-3 s + 1e6/s'") == CommandResult { stdout: expected }
  })
}

test "a ladder of nine parts is cut at the page's edge, and a part can be barely too large"
    with scenarios {
  expected = """
    Z(s) = (2835567s^9 + 1116895500000000s^7 + 101607187500000000000000s^5 + 2508281250000000000000000000000s^3 + 9689062500000000000000000000000000000s) / (28350000s^8 + 11025000000000000s^6 + 984375000000000000000000s^4 + 23437500000000000000000000000000s^2 + 78125000000000000000000000000000000000)

    1 ladder of 9 parts.
    If the formula is normalized, scale it with --ohms and --hertz before you trust the ranking.


    Ladder 1: from the high end (Cauer I)
    Z(s) = 5001s/50000 + 1/(s/500000 + 1/(3s/1000 + 1/(s/250000 + 1/(s/200 + 1/(3s/500000 + 1/(7s/1000 + 1/(s/125000 + 1/(9s/1000))))))))

         L1        C2        L3        C4        L5        C6        L7
       100 mH     2 uF      3 mH      4 uF      5 mH      6 uF      7 mH
    o---UUUU-------+--------UUUU-------+--------UUUU-------+--------UUUU--->
                   |                   |                   |
                  ===                 ===                 ===
                   |                   |                   |
    o--------------+-------------------+-------------------+--------------->

         C8        L9
        8 uF      9 mH
    >----+--------UUUU---+
         |               |
        ===              |
         |               |
    >----+---------------+

    Part  Placed  End   Value   Size              Exact, unscaled
    L1    series  high  100 mH  barely too large  5001/50000 H
    C2    shunt   high  2 uF    practical         1/500000 F
    L3    series  high  3 mH    practical         3/1000 H
    C4    shunt   high  4 uF    practical         1/250000 F
    L5    series  high  5 mH    practical         1/200 H
    C6    shunt   high  6 uF    practical         3/500000 F
    L7    series  high  7 mH    practical         7/1000 H
    C8    shunt   high  8 uF    practical         1/125000 F
    L9    series  high  9 mH    practical         9/1000 H
    The worst part is barely out of range, and the spread of values is 133.4x.

    """
  with_tool(() => {
    expect run_command(
      "'0.10002s + 1/(2e-6s + 1/(0.003s + 1/(4e-6s + 1/(0.005s + 1/(6e-6s + 1/(0.007s + 1/(8e-6s + 1/(0.009s))))))))' --ends high"
    ) == CommandResult { stdout: expected }
  })
}

test "each printed continued fraction, entered again, is the original formula" with scenarios {
  with_tool(() => {
    formula = each(eight_parts, "'(2/3 s^2 + 1) / (s^3 + 7/2 s)'")
    output = run_command("{formula} --all").stdout
    printed = output.lines().filter(line => line.starts_with("Z(s) = "))
    expect printed.size == 1 + output.count("\nLadder ") and printed.size > 2
    for line in printed {
      expect parser.parse(line) == parser.parse(formula.trim_chars("'"))
    }
  })
}

test "the options choose which ladders are shown" with scenarios {
  with_tool(() => {
    best = run_command(eight_parts).stdout
    expect best.count("\nLadder ") == 10 and best.contains("The most practical 10 of 27 ladders")
    all = run_command("{eight_parts} --all").stdout
    expect all.count("\nLadder ") == 27 and all.contains("27 ladders of 8 parts, the most")
    expect all.count("(Cauer I)") == 1 and all.count("(Cauer II)") == 1
    expect run_command("{eight_parts} --top 2").stdout.count("\nLadder ") == 2
    low = run_command("{eight_parts} --ends low").stdout
    expect low.contains("1 ladder of 8 parts.") and low.contains("Ladder 1: from the low end")
    expect run_command("{eight_parts} --top 0").exit_code == 2
  })
}

test "a search that may be long is announced, along with the quick way" with scenarios {
  formula = "'s + 1/s{List.filled_by(9, at => " + s/(s^2 + {at + 1})").join("")}'"
  with_tool(() => {
    ranked = run_command("{formula} --top 1")
    expect ranked.exit_code == 0 and ranked.stdout.count("\nLadder ") == 1
    expect ranked.stderr
      == "ladder: ranking 19683 ladders may take very long and use gigabytes of memory. "
        + "--ends high or low gives one quickly.\n"
    expect run_command("{formula} --ends high").stderr == ""

    // Two parts fewer make 6,561 ladders, which is under the limit.
    shorter = run_command("{formula.replace(" + s/(s^2 + 9)", "")} --top 1")
    expect shorter.stdout.contains("1 of 6561 ladders") and shorter.stderr == ""
  })
}

const textbook = "'(s^2 + 1)(s^2 + 9) / s(s^2 + 4)'"

test "values are scaled, and the exact ones are kept" with scenarios {
  with_tool(() => {
    output = run_command("{textbook} --ohms 50 --hertz 1M --ends high").stdout
    expect output.contains("Scaled from 1 ohm to 50 ohm and from 1 rad/s to 1 MHz.")
    expect output.contains("  7.958 uH  530.5 pF  19.1 uH   884.2 pF\n")
    expect output.contains("C2    shunt   high  530.5 pF  practical  1/6 F\n")
    expect run_command(textbook).stdout.contains("scale it with --ohms and --hertz")
  })
}

test "the scale decides which ladder is the most practical" with scenarios {
  with_tool(() => {
    // At 1 ohm and 1 GHz the coils are too small, and the low end has the largest. At 100 Hz
    // they're too large, and the mixed ladder has the smallest.
    radio = run_command("{textbook} --ohms 1 --hertz 1G --top 1").stdout
    expect radio.contains("Ladder 1: from the low end") and radio.contains("x too small")
    audio = run_command("{textbook} --ohms 600 --hertz 100 --top 1").stdout
    expect audio.contains("Ladder 1: from both ends") and audio.contains("x too large")
  })
}

test "at an audio scale, a ladder from both ends outranks Cauer's two forms" with scenarios {
  expected = """
    Z(s) = (s^4 + 8s^2 + 12) / (s^3 + 3s)

    3 ladders of 4 parts, the most practical first.
    Scaled from 1 ohm to 600 ohm and from 1 rad/s to 400 Hz.


    Ladder 1: from both ends
    Z(s) = s + 4/s + 1/(3/s + 1/(1/s))

         L1        C2        L3        C4
      238.7 mH  165.8 nF  79.58 mH  663.1 nF
    o---UUUU-------||--------+---------||----+
                             )               |
                             )               |
                             )               |
    o------------------------+---------------+

    Part  Placed  End   Value     Size              Exact, unscaled
    L1    series  high  238.7 mH  2.387x too large  1 H
    C2    series  low   165.8 nF  practical         1/4 F
    L3    shunt   low   79.58 mH  practical         1/3 H
    C4    series  low   663.1 nF  practical         1 F
    The worst part is 2.387x out of range, and the spread of values is 12x.


    Ladder 2: from the low end (Cauer II)
    Z(s) = 4/s + 1/(3/(4s) + 1/(16/s + 1/(1/(4s))))

         C1        L2        C3        L4
      165.8 nF  318.3 mH  41.45 nF  954.9 mH
    o----||--------+---------||--------+
                   )                   )
                   )                   )
                   )                   )
    o--------------+-------------------+

    Part  Placed  End  Value     Size              Exact, unscaled
    C1    series  low  165.8 nF  practical         1/4 F
    L2    shunt   low  318.3 mH  3.183x too large  4/3 H
    C3    series  low  41.45 nF  practical         1/16 F
    L4    shunt   low  954.9 mH  9.549x too large  4 H
    The worst part is 9.549x out of range, and the spread of values is 12x.


    Ladder 3: from the high end (Cauer I)
    Z(s) = s + 1/(s/5 + 1/(25s/3 + 1/(s/20)))

         L1        C2        L3        C4
      238.7 mH  132.6 nF  1.989 H   33.16 nF
    o---UUUU-------+--------UUUU-------+
                   |                   |
                  ===                 ===
                   |                   |
    o--------------+-------------------+

    Part  Placed  End   Value     Size              Exact, unscaled
    L1    series  high  238.7 mH  2.387x too large  1 H
    C2    shunt   high  132.6 nF  practical         1/5 F
    L3    series  high  1.989 H   19.89x too large  25/3 H
    C4    shunt   high  33.16 nF  practical         1/20 F
    The worst part is 19.89x out of range, and the spread of values is 33.33x.

    """
  with_tool(() => {
    expect run_command("'(s^2 + 2)(s^2 + 6) / s(s^2 + 3)' --ohms 600 --hertz 400")
      == CommandResult { stdout: expected }
  })
}

test "scaling is only suggested if even the best ladder is out of range" with scenarios {
  with_tool(() => {
    output = run_command("'0.05s + 1/(1e-6s + 1/(0.09s))'").stdout
    expect output.count("Every part is practical") == 1 and output.count("The worst part is") == 1
    expect not output.contains("scale it with")
    expect run_command("s").stdout.contains("\n1 ladder of 1 part.\nIf the formula is normalized")
  })
}

test "--steps shows each division, down to a remainder of zero" with scenarios {
  expected = """
      Step 1, low end: divide the admittance 1/Z = (2s^2 + 1) / (s^3 + 3s)
        quotient   1/(3s), so shunt coil L1 = 3 H
        remainder  (5s) / (3s^2 + 9)
      Step 2, low end: divide the impedance Z = (3s^2 + 9) / (5s)
        quotient   9/(5s), so series capacitor C2 = 5/9 F
        remainder  (3s) / 5
      Step 3, low end: divide the admittance 1/Z = 5 / (3s)
        quotient   5/(3s), so shunt coil L3 = 3/5 H
        remainder  0

    """
  with_tool(() => {
    command = "'(s^3 + 3s) / (2s^2 + 1)' --ends low"
    expect run_command("{command} --steps").stdout == "{run_command(command).stdout}\n{expected}"
  })
}

test "--steps follows a ladder from the low end that starts with a shunt" with scenarios {
  expected = """
    Z(s) = (2s^3 + 6s) / (s^2 + 1)

    1 ladder of 3 parts.
    If the formula is normalized, scale it with --ohms and --hertz before you trust the ranking.


    Ladder 1: from the low end (Cauer II)
    Z(s) = 1/(1/(6s) + 1/(9/s + 1/(1/(3s))))

         L1        C2        L3
        6 H     111.1 mF    3 H
    o----+---------||--------+
         )                   )
         )                   )
         )                   )
    o----+-------------------+

    Part  Placed  End  Value     Size               Exact, unscaled
    L1    shunt   low  6 H       60x too large      6 H
    C2    series  low  111.1 mF  11,110x too large  1/9 F
    L3    shunt   low  3 H       30x too large      3 H
    The worst part is 11,110x out of range, and the spread of values is 2x.

      Step 1, low end: divide the admittance 1/Z = (s^2 + 1) / (2s^3 + 6s)
        quotient   1/(6s), so shunt coil L1 = 6 H
        remainder  s / (3s^2 + 9)
      Step 2, low end: divide the impedance Z = (3s^2 + 9) / s
        quotient   9/s, so series capacitor C2 = 1/9 F
        remainder  3s
      Step 3, low end: divide the admittance 1/Z = 1 / (3s)
        quotient   1/(3s), so shunt coil L3 = 3 H
        remainder  0

    """
  with_tool(() => {
    expect run_command("'(2s^3 + 6s) / (s^2 + 1)' --ends low --steps")
      == CommandResult { stdout: expected }
  })
}

test "README.md's first example runs as shown" with scenarios {
  expected = """
    Z(s) = (2s^4 + 5s^2 + 1) / (2s^3 + 3s)

    The most practical 1 of 3 ladders of 4 parts. For more, use --top or --all.
    Scaled from 1 ohm to 50 ohm and from 1 rad/s to 7.1 MHz.


    Ladder 1: from the high end (Cauer I)
    Z(s) = s + 1/(s + 1/(s + 1/(2s)))

         L1        C2        L3        C4
      1.121 uH  448.3 pF  1.121 uH  896.6 pF
    o---UUUU-------+--------UUUU-------+
                   |                   |
                  ===                 ===
                   |                   |
    o--------------+-------------------+

    Part  Placed  End   Value     Size       Exact, unscaled
    L1    series  high  1.121 uH  practical  1 H
    C2    shunt   high  448.3 pF  practical  1 F
    L3    series  high  1.121 uH  practical  1 H
    C4    shunt   high  896.6 pF  practical  2 F
    Every part is practical, and the spread of values is 2x.

    """
  with_tool(() => {
    expect run_command("'(s^4 + 5/2 s^2 + 1/2) / (s^3 + 3/2 s)' --ohms 50 --hertz 7.1M --top 1")
      == CommandResult { stdout: expected }
  })
}
