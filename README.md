# ladder

Expands an impedance formula as a continued fraction, and prints the ladders of coils and capacitors
that make it, the most practical first. If there are none, it shows the test or the division that
failed.

Build it with `stet release -o out/ladder`, and then:

    $ out/ladder '(s^4 + 5/2 s^2 + 1/2) / (s^3 + 3/2 s)' --ohms 50 --hertz 7.1M --top 1
    Z(s) = (2s^4 + 5s^2 + 1) / (2s^3 + 3s)

    The most practical 1 of 3 ladders of 4 parts. For more, use --top or --all.
    Scaled from 1 ohm to 50 ohm and from 1 rad/s to 7.1 MHz.


    Ladder 1: from the high end (Cauer I)
    Z(s) = s + 1/(s + 1/(s + 1/(2s)))

         L1        C2        L3        C4
      1.121 uH  448.3 pF  1.121 uH  896.6 pF
    o---UUUU-------+--------UUUU-------+
                   |                   |
                  ===                 ===
                   |                   |
    o--------------+-------------------+

    Part  Placed  End   Value     Size       Exact, unscaled
    L1    series  high  1.121 uH  practical  1 H
    C2    shunt   high  448.3 pF  practical  1 F
    L3    series  high  1.121 uH  practical  1 H
    C4    shunt   high  896.6 pF  practical  2 F
    Every part is practical, and the spread of values is 2x.

A coil is drawn as `UUUU` or a column of `)`, and a capacitor as `||` or `===`. For a formula that
can't be built, try `out/ladder '(s^2 + 1)(s^2 + 2) / s(s^2 + 4)'`.

| Option | What it does |
|-|-|
| `--ohms R` | Scales from 1 ohm to R, such as `50` or `1.2k` |
| `--hertz F` | Scales from 1 rad/s to F hertz, such as `440` or `7.1M` |
| `--top N`, `--all` | Shows the best N ladders (10 by default), or all of them |
| `--ends high`, `--ends low` | Peels from one end only, which gives Cauer's first or second form |
| `--steps` | Shows each division, with its quotient and remainder |

It exits with 0 if there's a ladder, 1 if there's none, and 2 for a mistake in the formula or an
option.

## Formulas
Put the formula in quotes. It can use `s`, `+ - * /`, whole powers with `^`, parentheses, and numbers
such as `3`, `0.25` and `4.7e-6`, which are all exact. Write a fractional coefficient as `3/4 s`,
`(3/4)s` or `3s/4`, and put the s below as `3/(4s)`. Apart from that, factors side by
side stay together, so `/ s(s^2 + 4)` divides by both. The first line of output shows what was read.

## Ranking
Coils from 100 nH to 100 mH are practical, and so are capacitors from 10 pF to 10 uF. The best ladder
is the one whose worst part is least out of range after scaling. A tie goes to the smaller *spread*,
which is the largest coil over the smallest, times the same for the capacitors.

Ranking usually takes a moment, but the number of ladders triples with every two parts. At worst it
takes about a second for 16 parts, half a minute for 20, and too long to wait for at 30. `--ends high`
and `--ends low` take seconds at most, even for 100 parts.

## What's proved, and what's tested
Proved, for every formula:
- Folding any offered ladder's exact values back up, by the series and parallel laws, gives exactly
  the formula that was read. Canceling common factors doesn't change that formula's value.
- No part is negative or zero, before or after scaling.

Checked on every run: canceling a common factor leaves no remainder, and no step fails once a formula
has passed the tests. The program would stop if either were false.

Only tested:
- Reading the formula, and printing the continued fractions, diagrams, values and explanations.
- That a formula which can be built is never refused. This is compared with Foster's theorem, and
  tried on random circuits.
- That each ladder is listed once and in order, which is compared with trying every choice of ends.
- The scaled values, which are rounded to four digits.
