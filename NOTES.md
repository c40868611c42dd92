# Notes

## Open questions
None.

## Rules that must always hold
1. Folding a ladder back up, with its load if it has one, gives exactly the formula that I entered.
   With `--admittance`, that's the ladder's admittance.
2. No ladder that I'm offered has a part or a load that's negative or zero.
3. A formula that coils and capacitors can make is never refused. With `--load` and both ends, nor is
   one that a ladder of them with one load can make. Any other is refused with the test or the
   division step that failed. Text that is refused under rule 7 or 8 is a mistake in writing, and
   doesn't break this rule.
4. My formula is read as I wrote it, and no coefficient is rounded.
5. No ladder is missed or listed twice, and a more practical one never comes after a less practical
   one.
6. The diagram and the scaled values are those of the ladder that was found.
7. An `s` or `(` straight after a number over a number is never guessed at, unless the fraction is
   written as in `3/4 s`.
8. One exponent that's too large, which is over 999 with either sign, is pointed out at once, wherever
   it stands.
9. A suggested formula is always built when I enter it with the same options, and is as near as stated.
10. A formula that I label as an impedance is never read as an admittance, or the reverse.
11. An unknown `--` option is never blamed on my formula.
12. A suggestion that comes with no warning is within 25% of my formula at every frequency.

## Other rules
The owner has settled these:
- Coils from 100 nH to 100 mH and capacitors from 10 pF to 10 uF are practical. A ladder is ranked by
  its worst part, and then by the spread of its values.
- The possible ladders are those in which every step takes the whole pole at the high or the low end.
  The best ten are shown, unless another number is asked for.
- A long search warns of its time and its memory, and never gives up, since waiting is better than
  missing the best ladder.
- The formula decides each ladder's load, and `--load R` only rates it. After `--ohms` has scaled it,
  it's practical from 0.95 R to 1.05 R. It can be the worst part, but doesn't count in the spread.
- Two loaded ladders are one circuit only if they differ just in the order of neighbors that are both
  in series or both shunts.
- A loaded refusal's steps take the high end whenever it's allowed and has a pole. A positive number
  alone is refused as a plain resistor.
- Zero, and a formula with no resistance, get the same output and exit code with `--load` as without,
  and a line on standard error says that there's no load.
- After a loaded refusal, a formula within 0.1% is suggested if one is found, in at most 300
  characters for up to seven parts. One must be found for Butterworth and 0.5 dB Chebyshev filters
  with five-digit coefficients: low-pass and high-pass of up to seven parts, and band-pass of up to six
  whose bandwidth is at least a tenth of the center frequency.
- A loaded refusal ends by saying that resonant traps aren't tried just when what's left goes like s or
  1/s at neither end, and no suggestion follows.
- A suggestion's percentage is rounded up to two significant digits.
- A suggestion is followed by a warning on standard error just when, at s = jw for some w above zero,
  it's further from my formula than 25% of that formula's size. With `--admittance`, the admittances
  are compared. The refusal is still prompt.
- For a filter with a load, the warning of a long search gives no advice about `--ends`.
- With `--admittance`, the first line is `Y(s) = ...`. The rest of the output and the exit code are
  those for one over the formula, apart from a suggestion. `--ohms` and `--load` are still in ohms.
- An admittance's suggestion is written as `Y(s) = ...` and measured from the admittance. It may be
  left out even though one over the formula gets one.
- A formula may begin with `Y =` or `Y(s) =` only with `--admittance`, and with `Z =` or `Z(s) =` only
  without it. The wrong one is a mistake, whose message names `--admittance`.
- An admittance of zero has no `Z(s)` line, and is refused as an open circuit.

These are the program's own choices:
- Common factors are canceled before any test, so one that cancels never causes a refusal.
- The tests are made in this order, and the first failure is shown: no resistance, the high end, the
  low end, and then the divisions from the high end. An impedance of zero is refused as a plain wire.
- Two ladders with no load are one circuit, and are listed once, if they differ only in the order of
  neighbors that are both in series or both shunts, or in whether the last part is drawn as a shunt.
- Of two ladders with the same rating, the one that takes the high end sooner comes first.
- Without `--ohms` or `--hertz`, values are rated as real henries and farads. If even the best ladder
  is then out of range, if only by its load, the output suggests scaling.
- With more than 10,000 ladders to rank, a warning goes to standard error before the search starts.
- Values and factors are printed to four digits but rated exactly, so a part that's less than 0.05%
  out of range is called `barely too large` or `barely too small`.
- A printed `Z(s)` line can be entered again, and so can a `Y(s)` line with `--admittance`, unless it
  has a power over 999, or is longer than the system allows an argument to be, as it can be with
  40 parts.
- A fractional coefficient straight after a `/`, as in `(s^2 + 1) / 3/4 s`, is refused, since it can
  be read in three ways. `/ 3s/4` and `/ 3/4 * s` are read from left to right, as usual.
- The two spellings that are offered for `1/2s` and its like have `s` in place of whatever factors
  follow the fraction. `1 / 0 s` gets neither, since it divides by zero either way.
- A number can't directly follow another factor, so `s2` and `1 1/2` are refused.
- An exponent that's too large is reported ahead of any other mistake in the formula, even the wrong
  label.
- A suggestion is a continued fraction with five-digit values, or nine-digit ones if five aren't near
  enough. Of a band-pass filter's possible shapes, the one with the most even split of parts between
  the two ends is tried first.
- An unknown option is named as it was typed, with any `=` and value. It's reported ahead of any other
  mistake, but `--help` still prints the help.
- What stands straight after an option that needs a value is never called an unknown option. So
  `--ohms --fifty` is refused as a mistake in `--ohms`.
- Parentheses can nest 1,999 deep.
- A diagram that's wider than 80 columns goes on below, with `>` at the cut.
