# ladder

`ladder` turns an impedance formula into circuits of coils and capacitors. It's for someone who designs
passive filters from their impedance, and wants to know which parts to wind or buy.

You type the impedance as a ratio of polynomials in s. The program expands it as a continued fraction,
in exact arithmetic. Each division peels off one coil or capacitor, by taking the whole pole at the high
or the low end of the frequencies. Different choices of ends give different ladders with the same
impedance, so the program draws them with the most practical first. If there's no ladder, it shows the
test or the division that failed.

## Running it
Build the program with `stet release -o out/ladder`. This command then finds the best ladder for a
formula that was designed for 1 ohm and 1 rad/s, and scales it to 50 ohms and 7.1 MHz:

    $ out/ladder '(s^4 + 5/2 s^2 + 1/2) / (s^3 + 3/2 s)' --ohms 50 --hertz 7.1M --top 1
    Z(s) = (2s^4 + 5s^2 + 1) / (2s^3 + 3s)

    The most practical 1 of 3 ladders of 4 parts. For more, use --top or --all.
    Scaled from 1 ohm to 50 ohm and from 1 rad/s to 7.1 MHz.


    Ladder 1: from the high end (Cauer I)
    Z(s) = s + 1/(s + 1/(s + 1/(2s)))

         L1        C2        L3        C4
      1.121 uH  448.3 pF  1.121 uH  896.6 pF
    o---UUUU-------+--------UUUU-------+
                   |                   |
                  ===                 ===
                   |                   |
    o--------------+-------------------+

    Part  Placed  End   Value     Size       Exact, unscaled
    L1    series  high  1.121 uH  practical  1 H
    C2    shunt   high  448.3 pF  practical  1 F
    L3    series  high  1.121 uH  practical  1 H
    C4    shunt   high  896.6 pF  practical  2 F
    Every part is practical, and the spread of values is 2x.

The first line shows the formula as it was read. In the diagram, the terminals are on the left, a coil
is `UUUU` or a column of `)`, and a capacitor is `||` or `===`. To see a refusal, try
`out/ladder '(s^2 + 1)(s^2 + 2) / s(s^2 + 4)'`, which would need a negative capacitor.

| Option | What it does |
|-|-|
| `--admittance` | Reads the formula as an admittance, Y = 1/Z |
| `--ohms R` | Scales from 1 ohm to R, such as `50` or `1.2k` |
| `--hertz F` | Scales from 1 rad/s to F hertz, such as `440` or `7.1M` |
| `--load R` | Lets a ladder end in a resistor, and rates that against R real ohms |
| `--top N`, `--all` | Shows the best N ladders (10 by default), or all of them |
| `--ends high`, `--ends low` | Peels from one end only, which gives Cauer's first or second form |
| `--steps` | Shows each division, with its quotient and remainder |

The program exits with 0 if there's a ladder, 1 if there's none, and 2 for a mistake in the formula or an
option. An argument that begins with `--` and a letter, and is neither an option nor an option's value,
is refused as an unknown option, unless it follows a lone `--`. If there are several, the first is
named.

## Writing a formula
Put the formula in quotes. It can use `s`, `+ - * /`, whole powers with `^`, parentheses, and numbers
such as `3`, `0.25` and `4.7e-6`, which are all exact.

Write a fractional coefficient as `3/4 s`, `(3/4)s` or `3s/4`, and put the s below as `3/(4s)`. An `s`
or a `(` can only follow a number over a number that's written as in `3/4 s`: both numbers are digits
alone, the slash has no blank on either side, and a blank comes after the fraction. Any other, such as
`1/2s`, `1 / 3 s` or `1/1e-6 s`, is refused, with the two spellings to choose from. The rule can't
catch every slip: `1/3 s` is still a third of s, which is a coil. A capacitor of 3 F is `1/(3 s)`.

Apart from that, factors side by side stay together, so `/ s(s^2 + 4)` divides by both, and so does
`(s^2 + 1) / 3 s`. To divide by a term with a fraction in it, use parentheses, as in `/ (3/4 s)`.

An exponent after `^`, `e` or `E` may be 999 at most, with either sign, and so may one in `--ohms`,
`--hertz` or `--load`. Its value counts, so `s^0001` is fine. A larger one is refused at once. Only
what's written is limited: `s^999 * s^999` is read, though its first line of output can't be entered
again, and powers of powers, such as `((s + 1)^999)^999`, may still take too long or run out of memory.

## Ranking
Coils from 100 nH to 100 mH are practical, and so are capacitors from 10 pF to 10 uF. The best ladder
is the one whose worst part is least out of range after scaling. A tie goes to the smaller *spread*,
which is the largest coil over the smallest, times the same for the capacitors. If that ties too,
the ladder that takes the high end sooner comes first. A scaled load is practical from 0.95 to 1.05
times `--load`. It can be the worst part, but doesn't count in the spread.

Ranking usually takes a moment, but the number of ladders triples with every two parts, and long
coefficients slow every step. With 16-digit coefficients it can take two seconds for 16 parts, half a
minute for 20, and several minutes for 24. At 30 it can be too long to wait for, and use gigabytes.
`--ends high` and `--ends low` take a few seconds for 50 such parts, or for 100 with 4-digit
coefficients. With 100 parts and 16 digits they can take minutes.

A band-pass filter's load is only known once its ladder is finished, so if no load is practical, every
ladder may have to be worked out. With five-digit parts that takes under a second for 20 of them, and
up to about 30 seconds and a gigabyte for 26. One end alone can't build it, so there's no quick way.
With more than 10,000 ladders to rank, you're first warned of the time and memory that it may take.

## Filters that end in a load
A filter that drives a resistor is refused unless you give `--load`:

    $ out/ladder '(2s^3 + 2s^2 + 2s + 1) / (2s^2 + 2s + 1)' --load 50 --ohms 50 --hertz 7.1M
    …
         L1        C2        L3        R4
      1.121 uH  896.6 pF  1.121 uH   50 ohm
    o---UUUU-------+--------UUUU-------+
                   |                   |
                  ===                 [R]
                   |                   |
    o--------------+-------------------+

Parts are peeled off at an end where what's left goes like s or 1/s, until a number above zero is left.
That number is the ladder's load. The formula decides it, `--ohms` scales it and `--hertz` doesn't. The
R that you give is the resistance that you want to drive. It's written as for `--ohms`, and only counts
in the ranking.

Low-pass, high-pass and band-pass filters all work. A low-pass filter has one ladder, from the high
end, and a high-pass filter has one from the low end. A band-pass filter needs both ends, and its
ladders can have very different loads.

A refusal shows the steps that worked, which take the high end whenever it's allowed and has a pole.
Resonant traps aren't tried, so even a sound elliptic or band-stop filter is refused. The refusal says
so just when what's left goes like s or 1/s at neither end, and no formula is suggested.

### Rounded coefficients
Most formulas from tables don't divide out exactly. They're refused, and never rounded for you, but a
nearby formula is suggested after the steps, ready to enter with the same options:

    Rounding may be the cause. This formula is within 0.0059% of yours, and can be built:
    Z(s) = 0.61803s + 1/(1.618s + 1/(2s + 1/(1.618s + 1/(0.61803s + 1))))

In lowest terms, and with each bottom's highest coefficient made 1, it has the same powers of s as
yours, and no coefficient differs from yours by over 0.1% of yours. The percentage is the largest such
difference, rounded up to two significant digits.

It needn't be the nearest, and isn't always found. It is found for Butterworth and 0.5 dB Chebyshev
filters with five-digit coefficients: low-pass and high-pass of up to seven parts, and band-pass of up
to six whose bandwidth is at least a tenth of the center frequency. Others are often found too, but
none is looked for with more than 20 parts, or given if a value would need an exponent over 999. One
that's only just within 0.1% may be missed.

### When a suggestion is a different filter
A narrow band-pass filter's response can move by far more than its coefficients do, however many digits
you enter. So the suggestion is also compared with your formula, as complex numbers, at s = jw for
every w above zero. With `--admittance`, the admittances are compared. If at any w they're further
apart than 25% of the size of yours, this follows on standard error:

    ladder: at some frequencies this suggestion is over 25% from your formula. Check its response before you build it.

The comparison is exact, so no peak is too narrow to count. But it compares with what you typed, which
rounding may already have spoiled. A suggestion with no warning can still be far from the filter that
you meant. Comparing usually takes no time that you'd notice, but can add a few seconds for 20 parts
whose values have exponents in the hundreds.

The way round is to enter the low-pass filter's continued fraction, with each `s` replaced by
`(50(s + 1/s))` for a 2% bandwidth. That's a ladder however its values are rounded, so it needs no
suggestion. The four-part 0.5 dB Chebyshev filter is
`1.6703s + 1/(1.1926s + 1/(2.3661s + 1/(0.8419s + 1/1.9841)))`, which gives:

    $ out/ladder '1.6703(50(s + 1/s)) + 1/(1.1926(50(s + 1/s)) + 1/(2.3661(50(s + 1/s)) + 1/(0.8419(50(s + 1/s)) + 1/1.9841)))' --load 100 --ohms 50 --hertz 455k

## Admittances
With `--admittance`, the formula is an admittance, Y = 1/Z, and is written by the same rules. Read that
way, the low-pass filter above starts with a capacitor, and needs one coil less:

    $ out/ladder '(2s^3 + 2s^2 + 2s + 1) / (2s^2 + 2s + 1)' --admittance --load 50 --ohms 50 --hertz 7.1M
    Y(s) = (2s^3 + 2s^2 + 2s + 1) / (2s^2 + 2s + 1)
    Z(s) = (2s^2 + 2s + 1) / (2s^3 + 2s^2 + 2s + 1)
    …
         C1        L2        C3        R4
      448.3 pF  2.242 uH  448.3 pF   50 ohm
    o----+--------UUUU-------+---------+
         |                   |         |
        ===                 ===       [R]
         |                   |         |
    o----+-------------------+---------+

The first line shows what was read. The rest, and the exit code, are what one over the formula gets
without the option, apart from a suggestion. `--ohms` and `--load` are still in ohms. An admittance of
zero has no `Z(s)` line, and is refused as an open circuit.

An admittance may begin with `Y =` or `Y(s) =`, and an impedance with `Z =` or `Z(s) =`. A `Z` label
with `--admittance` is a mistake, and so is a `Y` label without it. So leave the option out to enter a
printed `Z(s)` line again.

A suggestion is written as `Y(s) = ...`, so that it can be entered with the same options, and its
percentage is measured from your admittance. It's the circuit that's suggested for one over your
formula, unless that's over 0.1% from your admittance. Then it's fitted again, and left out if it's
still too far.

## What's proved, and what's only tested
The proofs follow exact values from the formula that you type to the ladder or the refusal that's about
to be printed. They don't cover the printing itself, and don't rule out a crash or a long wait.
`stet prove --thorough` checks them, and `stet test --thorough --scripts` runs the tests.

### Proved for every formula
**A formula that's accepted is read as you wrote it.** It has exactly the value that src/grammar.stet
gives its text, with nothing rounded. Its text has no exponent over 999, and no label that disagrees
with `--admittance`. Nor has it an `s` or `(` straight after a number over a number, unless that's
written as in `3/4 s` and doesn't come straight after a `/`. An exponent doesn't count as the top
number, so `s^2/4 s` is read as s^2 over 4s.

**Every ladder folds back to your formula.** Its exact, unscaled parts and its load give exactly the
impedance or the admittance that you entered. The two are proved equal at each whole s from 1 to
2^63 - 1, which is far more points than two different formulas can share. No part or load is negative
or zero, before or after scaling.

**A refusal's reason is true.** The impedance fails the test that's named, and passes those before it.
If a division fails, the steps before it are right and take the high end when they can, and what they
leave has the fault that's named. Only a number above zero is called a plain resistor, and only an
admittance of zero is called an open circuit.

**Scaling and rating follow the rules above.** At the new frequency, a part's impedance is `--ohms`
times what it was at 1 rad/s, and a load is `--ohms` times the exact one. A ladder is rated by its worst
part or load and then by its spread, and is rated as practical just when all of them are. Adding a part,
with or without a load behind it, never improves a rating.

### Checked as it runs
The program stops rather than list a ladder out of order. It also stops if canceling a common factor
leaves a remainder, or if a step fails for a formula that it has already found it can build.

Before a suggestion is printed, its line is read back, divided down to a load with the same
`--admittance` and `--ends`, and compared with your formula. It's left out unless it can be built, has
the same powers of s, and is within 0.1% in every coefficient. It's proved that these checks are never
skipped, and that the coefficients are compared correctly. It's also proved that its response is always
compared with that of your formula, and that the warning follows just when the comparison finds too wide
a gap.

### Only tested
**Nothing proves that a good formula is accepted.** Random formulas test that the grammar has its usual
meaning, that only mistakes such as a division by zero are refused, and that common factors are
canceled. Foster's theorem and random circuits test that what can be built is never refused, with up to
12 parts if there's a load. Other tests show that a formula with no resistance is treated the same with
`--load`, and that an admittance is treated as one over it is.

**Nothing proves that the list of ladders is complete.** Tests compare it with trying every choice of
ends for up to 10 parts, or 8 with a load, to see that none is missed or repeated and that those shown
are the best. They check the count for up to 16 parts, or 12 with a load.

**Finding a suggestion is only tested,** and so are the check that it can be built, its length and the
rounding of its percentage. test/filters.py tries hundreds of Butterworth and Chebyshev filters, and
enters each suggestion again. The comparison of responses is tested against a sweep of band-pass
filters, and on random peaks around the limit, down to a bandwidth of 1e-30.

**The options and all of the printing are only tested.** That includes how `--ohms`, `--hertz` and
`--load` are read and passed on, and the value of 2 pi, which is tested to 14 digits. It also includes
every message, such as those for a mistake, an unknown option or a trap, and that a large exponent is
pointed out at once. test/fold_back.py reads the built program's diagrams, lists of parts, figures,
steps and order back, and checks them with Python's own arithmetic. test/filters.py does that for the
lists and the order of loaded ladders.
