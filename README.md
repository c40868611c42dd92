# ladder

Expands an impedance formula as a continued fraction, and prints the ladders of coils and capacitors
that make it, the most practical first. Every step takes the whole pole at the high or the low end. If
there are no ladders, it shows the test or the division that failed.

Build it with `stet release -o out/ladder`, and then:

    $ out/ladder '(s^4 + 5/2 s^2 + 1/2) / (s^3 + 3/2 s)' --ohms 50 --hertz 7.1M --top 1
    Z(s) = (2s^4 + 5s^2 + 1) / (2s^3 + 3s)

    The most practical 1 of 3 ladders of 4 parts. For more, use --top or --all.
    Scaled from 1 ohm to 50 ohm and from 1 rad/s to 7.1 MHz.


    Ladder 1: from the high end (Cauer I)
    Z(s) = s + 1/(s + 1/(s + 1/(2s)))

         L1        C2        L3        C4
      1.121 uH  448.3 pF  1.121 uH  896.6 pF
    o---UUUU-------+--------UUUU-------+
                   |                   |
                  ===                 ===
                   |                   |
    o--------------+-------------------+

    Part  Placed  End   Value     Size       Exact, unscaled
    L1    series  high  1.121 uH  practical  1 H
    C2    shunt   high  448.3 pF  practical  1 F
    L3    series  high  1.121 uH  practical  1 H
    C4    shunt   high  896.6 pF  practical  2 F
    Every part is practical, and the spread of values is 2x.

A coil is drawn as `UUUU` or a column of `)`, and a capacitor as `||` or `===`. For a formula that
can't be built, try `out/ladder '(s^2 + 1)(s^2 + 2) / s(s^2 + 4)'`.

| Option | What it does |
|-|-|
| `--admittance` | Reads the formula as an admittance, Y = 1/Z |
| `--ohms R` | Scales from 1 ohm to R, such as `50` or `1.2k` |
| `--hertz F` | Scales from 1 rad/s to F hertz, such as `440` or `7.1M` |
| `--load R` | Lets a ladder end in a resistor, and rates that against R real ohms |
| `--top N`, `--all` | Shows the best N ladders (10 by default), or all of them |
| `--ends high`, `--ends low` | Peels from one end only, which gives Cauer's first or second form |
| `--steps` | Shows each division, with its quotient and remainder |

It exits with 0 if there's a ladder, 1 if there's none, and 2 for a mistake in the formula or an
option. An argument that begins with `--` and a letter, and is neither an option nor an option's value,
is refused as an unknown option, unless it follows a lone `--`. If there are several, the first is
named.

## Formulas
Put the formula in quotes. It can use `s`, `+ - * /`, whole powers with `^`, parentheses, and numbers
such as `3`, `0.25` and `4.7e-6`, which are all exact. The first line of output shows what was read.

Write a fractional coefficient as `3/4 s`, `(3/4)s` or `3s/4`, and put the s below as `3/(4s)`. An `s`
or a `(` can only follow a number over a number that's written as in `3/4 s`: both numbers are digits
alone, the slash has no blank on either side, and a blank comes after the fraction. Any other, such as
`1/2s`, `1 / 3 s` or `1/1e-6 s`, is refused, with the two spellings to choose from. The rule can't
catch every slip: `1/3 s` is still a third of s, which is a coil. A capacitor of 3 F is `1/(3 s)`.

Apart from that, factors side by side stay together, so `/ s(s^2 + 4)` divides by both, and so does
`(s^2 + 1) / 3 s`. To divide by a term with a fraction in it, use parentheses, as in `/ (3/4 s)`.

An exponent after `^`, `e` or `E` may be 999 at most, with either sign, and so may one in `--ohms`,
`--hertz` or `--load`. Its value counts, so `s^0001` is fine. A larger one is refused at once. Only
what's written is limited: `s^999 * s^999` is read, though its first line of output can't be entered
again, and powers of powers, such as `((s + 1)^999)^999`, may still take too long or run out of memory.

## Filters that end in a load
A filter that drives a resistor is refused unless you give `--load`:

    $ out/ladder '(2s^3 + 2s^2 + 2s + 1) / (2s^2 + 2s + 1)' --load 50 --ohms 50 --hertz 7.1M
    …
         L1        C2        L3        R4
      1.121 uH  896.6 pF  1.121 uH   50 ohm
    o---UUUU-------+--------UUUU-------+
                   |                   |
                  ===                 [R]
                   |                   |
    o--------------+-------------------+

Each step takes a whole pole, at an end where what's left goes like s or 1/s, until a number above
zero is left. That's the load. The formula decides it, `--ohms` scales it and `--hertz` doesn't. The R
that you give is written as for `--ohms`, and only counts in the ranking.

Low-pass, high-pass and band-pass filters all work. A low-pass filter has one ladder, from the high
end, and a high-pass filter has one from the low end. A band-pass filter needs both ends, and its
ladders can have very different loads.

Resonant traps aren't tried, so even a sound elliptic or band-stop filter is refused. A refusal says so
if what's left goes like s or 1/s at neither end, and no formula is suggested.

### Rounded coefficients
Most formulas from tables don't divide out exactly. They're refused, and never rounded for you, but a
nearby formula is suggested after the steps, ready to enter with the same options:

    Rounding may be the cause. This formula is within 0.0059% of yours, and can be built:
    Z(s) = 0.61803s + 1/(1.618s + 1/(2s + 1/(1.618s + 1/(0.61803s + 1))))

In lowest terms, and with each bottom's highest coefficient made 1, it has the same powers of s as
yours, and no coefficient differs from yours by over 0.1% of yours. The percentage is the largest such
difference, rounded up to two significant digits.

It needn't be the nearest, and isn't always found. It is found for Butterworth and 0.5 dB Chebyshev
filters with five-digit coefficients: low-pass and high-pass of up to seven parts, and band-pass of up
to six whose bandwidth is at least a tenth of the center frequency. Others are often found too, but
none is looked for with more than 20 parts, or given if a value would need an exponent over 999. One
that's only just within 0.1% may be missed.

### When a suggestion is a different filter
A narrow band-pass filter's response can move by far more than its coefficients do, however many digits
you enter. So the suggestion is also compared with your formula, as complex numbers, at s = jw for
every w above zero. With `--admittance`, the admittances are compared. If at any w they're further
apart than 25% of the size of yours, this follows on standard error:

    ladder: at some frequencies this suggestion is over 25% from your formula. Check its response before you build it.

The comparison is exact, so no peak is too narrow to count. But it compares with what you typed, which
rounding may already have spoiled. A suggestion with no warning can still be far from the filter that
you meant. Comparing usually takes no time that you'd notice, but can add a few seconds for 20 parts
whose values have exponents in the hundreds.

The way round is to enter the low-pass filter's continued fraction, with each `s` replaced by
`(50(s + 1/s))` for a 2% bandwidth. That's a ladder however its values are rounded, so it needs no
suggestion. The four-part 0.5 dB Chebyshev filter is
`1.6703s + 1/(1.1926s + 1/(2.3661s + 1/(0.8419s + 1/1.9841)))`, which gives:

    $ out/ladder '1.6703(50(s + 1/s)) + 1/(1.1926(50(s + 1/s)) + 1/(2.3661(50(s + 1/s)) + 1/(0.8419(50(s + 1/s)) + 1/1.9841)))' --load 100 --ohms 50 --hertz 455k

## Admittances
With `--admittance`, the formula is an admittance, Y = 1/Z, and is written by the same rules. Read that
way, the low-pass filter above starts with a capacitor, and needs one coil less:

    $ out/ladder '(2s^3 + 2s^2 + 2s + 1) / (2s^2 + 2s + 1)' --admittance --load 50 --ohms 50 --hertz 7.1M
    Y(s) = (2s^3 + 2s^2 + 2s + 1) / (2s^2 + 2s + 1)
    Z(s) = (2s^2 + 2s + 1) / (2s^3 + 2s^2 + 2s + 1)
    …
         C1        L2        C3        R4
      448.3 pF  2.242 uH  448.3 pF   50 ohm
    o----+--------UUUU-------+---------+
         |                   |         |
        ===                 ===       [R]
         |                   |         |
    o----+-------------------+---------+

The first line shows what was read. The rest, and the exit code, are what one over the formula gets
without the option, apart from a suggestion. `--ohms` and `--load` are still in ohms. An admittance of
zero has no `Z(s)` line, and is refused as an open circuit.

An admittance may begin with `Y =` or `Y(s) =`, and an impedance with `Z =` or `Z(s) =`. A `Z` label
with `--admittance` is a mistake, and so is a `Y` label without it. So leave the option out to enter a
printed `Z(s)` line again.

A suggestion is written as `Y(s) = ...`, so that it can be entered with the same options, and its
percentage is measured from your admittance. It's the circuit that's suggested for one over your
formula, unless that's over 0.1% from your admittance. Then it's fitted again, and left out if it's
still too far.

## Ranking
Coils from 100 nH to 100 mH are practical, and so are capacitors from 10 pF to 10 uF. The best ladder
is the one whose worst part is least out of range after scaling. A tie goes to the smaller *spread*,
which is the largest coil over the smallest, times the same for the capacitors. A scaled load is
practical from 0.95 to 1.05 times `--load`. It can be the worst part, but doesn't count in the spread.

Ranking usually takes a moment, but the number of ladders triples with every two parts, and long
coefficients slow every step. With 16-digit coefficients it can take two seconds for 16 parts, half a
minute for 20, and several minutes for 24. At 30 it can be too long to wait for, and use gigabytes.
`--ends high` and `--ends low` take a few seconds for 50 such parts, or for 100 with 4-digit
coefficients. With 100 parts and 16 digits they can take minutes.

A band-pass filter's load is only known once its ladder is finished, so if no load is practical, every
ladder may have to be worked out. With five-digit parts that takes under a second for 20 of them, and
up to about 30 seconds and a gigabyte for 26. One end alone can't build it, so there's no quick way.
With more than 10,000 ladders to rank, you're first warned of the time and memory that it may take.

## What's proved, and what's tested
The proofs follow exact values from the formula that you type to the ladder or the refusal that's
about to be printed. The printing is only tested, and so is the way that `--ohms`, `--hertz` and
`--load` are read and passed on. The proofs don't rule out a crash or a long wait.

Proved, for every formula:
- **Reading.** If a formula is accepted, it has exactly the value that its text has under the rules
  in src/grammar.stet. No number is rounded, and canceling common factors doesn't change the value.
- **No guessing.** A formula is never accepted with an `s` or a `(` straight after a number over a
  number, unless that's written as in `3/4 s` and doesn't come straight after a `/`. An exponent
  doesn't count as the top number, so `s^2/4 s` is accepted, as s^2 over 4s.
- **Labels.** A formula that begins with `Z` is never accepted with `--admittance`, nor one that begins
  with `Y` without it.
- **Exponents.** A formula is never accepted with an exponent over 999 written in it.
- **Folding back.** Folding any offered ladder's exact, unscaled values back up, with its load if it
  has one, gives exactly the formula that was entered. With `--admittance`, it's the ladder's
  admittance that does. The two are proved equal at each whole s from 1 to 2^63 - 1, which is far more
  points than two different formulas can share.
- **No negative parts.** No part or load is negative or zero, before or after scaling.
- **Refusals.** The formula does fail the test that's named, and passes those before it. If a division
  fails, the steps before it are right, and what they leave does have the fault that's named. With
  `--admittance`, that's true of one over the formula, and only zero is called an open circuit.
- **Refusals with a load.** The steps are right, and take the high end whenever it's allowed and has a
  pole. What they leave does have the fault that's named. Only a number above zero is called a plain
  resistor.
- **The response warning.** Every suggestion's response is compared with that of the formula that you
  entered, and the warning follows just if the comparison finds them too far apart. The comparison
  itself is only tested.
- **Scaling.** At the new frequency, a scaled part's impedance is `--ohms` times what it was at
  1 rad/s, and a scaled load is `--ohms` times the exact one. The value used for 2 pi is only tested,
  to 14 digits.
- **Rating.** A ladder is rated as Ranking says: by how far its worst part or load is out of range, and
  then by its spread. It's rated as practical just when every part and the load are. Adding a part,
  with or without a load behind it, never improves a rating.

Checked on every run, where the program would stop if one were false:
- No ladder is listed after a less practical one, or after an equally practical one that takes the
  high end later.
- Canceling a common factor leaves no remainder, and no step fails once a formula has passed the
  tests, or been divided down to a load.

Checked before every suggestion, which is left out if it fails:
- The line that's to be printed is read back and divided down to a load, with the same `--admittance`
  and `--ends`. It's proved that this check is never skipped, but what it does is only tested.
- The suggestion has the same powers of s as your formula, and its coefficients are within 0.1% of
  yours, as Rounded coefficients defines that. This comparison is proved.

Only tested:
- That every well-formed formula is accepted, that a division by zero is refused, and that the
  grammar gives formulas their usual meaning. This is tried on random formulas.
- A mistake's message and pointer, and that both spellings offered for `1/2s` and its like are
  accepted and mean what they show.
- That an exponent over 999 is pointed out at once, wherever it stands.
- That every common factor is canceled, and that a formula which can be built is never refused. This
  is compared with Foster's theorem, and tried on random circuits.
- That with `--load` and both ends, a ladder with one load is never refused, and that a formula with
  no resistance is treated as it is without `--load`. The first is tried on random ladders of up to
  12 parts.
- That a suggestion is found and is short enough, that its percentage is rounded up, and that it's
  built when you enter it. test/filters.py tries hundreds of Butterworth and Chebyshev
  filters, as impedances and as admittances, and enters each suggestion again.
- That the comparison of responses finds any gap over 25%, and no other. This is tried on random peaks
  just under, at and just over the limit, down to a bandwidth of 1e-30. test/filters.py checks the
  warning against its own sweep of band-pass filters.
- That with `--load` and both ends, a filter with a trap gets a suggestion or is told that traps aren't
  tried, and that a refusal for any other fault doesn't mention them.
- That after its first line, an admittance gets the output and exit code of one over the formula.
- That no ladder is missed or listed twice, that those shown are the best of all, and that their
  count is right. This is compared with trying every choice of ends for up to 10 parts, and with
  the expected count for up to 16. With a load, those are 8 and 12 parts.
- The options, including the prefixes and exponents of `--ohms`, `--hertz` and `--load`, and the
  divisions that `--steps` shows.
- That an unknown option is named, and never blamed on the formula. This is tried on random command
  lines.
- All printing: formulas, continued fractions, diagrams, values rounded to four digits, the figures
  under a ladder, and a refusal's wording and step numbers. test/fold_back.py reads the diagrams,
  parts lists, figures, steps and order back from the built program, and checks them in Python.
  test/filters.py does that for loaded ladders' parts lists and order.
