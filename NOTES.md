# Notes

## Open questions
None.

## Rules that must always hold
1. Folding a ladder back up, with its load if it has one, gives exactly the formula that I entered.
   With `--admittance`, that's the ladder's admittance.
2. No ladder that I'm offered has a part or a load that's negative or zero.
3. A formula that coils and capacitors can make is never refused. With `--load` and both ends, nor is
   one that a ladder of them with one load can make. Any other is refused with the test or the
   division step that failed. Text that is refused under rule 4 or 7 is a mistake in writing, and
   doesn't break this rule.
4. My formula is read as I wrote it. No coefficient is rounded, and what I label as an impedance is
   never read as an admittance, or the reverse. An `s` or `(` straight after a number over a number is
   never guessed at, unless the fraction is written as in `3/4 s`.
5. No ladder is missed or listed twice, and a more practical one never comes after a less practical
   one. So a long search never gives up.
6. The diagram and the scaled values are those of the ladder that was found.
7. One exponent that's too large, which is over 999 with either sign, is pointed out at once, wherever
   it stands.
8. A suggested formula is always built when I enter it with the same options, and is as near as stated.
   If it comes with no warning, it's within 25% of my formula at every frequency.
9. An unknown `--` option is never blamed on my formula.

## Other rules
These are the ones that neither SPEC.md nor README.md gives.

### Mistakes in what's typed
- Of several mistakes, an unknown option is reported first, though `--help` still prints the help.
  Within the formula, an exponent that's too large comes first, even ahead of the wrong label.
- An unknown option is named as it was typed, with any `=` and value. What stands straight after an
  option that needs a value is taken for that value, so `--ohms --fifty` is a mistake in `--ohms`.
- The message for the wrong label names `--admittance`.
- A fractional coefficient straight after a `/`, as in `(s^2 + 1) / 3/4 s`, is refused, since it can
  be read in three ways. `/ 3s/4` and `/ 3/4 * s` are read from left to right, as usual.
- The two spellings that are offered for `1/2s` and its like have `s` in place of whatever factors
  follow the fraction. `1 / 0 s` gets neither, since it divides by zero either way.
- A number can't directly follow another factor, so `s2` and `1 1/2` are refused.
- Parentheses can nest 1,999 deep.

### Refusals and suggestions
- Common factors are canceled before any test, so one that cancels never causes a refusal.
- The tests are made in this order, and the first failure is shown: no resistance, the high end, the
  low end, and then the divisions from the high end.
- An impedance of zero is refused as a plain wire. With `--load`, a positive number alone is refused
  as a plain resistor.
- Zero, and a formula with no resistance, get the same output and exit code with `--load` as without,
  and a line on standard error says that there's no load.
- A suggestion is a continued fraction with five-digit values, or nine-digit ones if five aren't near
  enough, and has at most 300 characters for up to seven parts. Of a band-pass filter's possible
  shapes, the one with the most even split of parts between the two ends is tried first.

### The list of ladders
- Two ladders are one circuit, and are listed once, if they differ only in the order of neighbors that
  are both in series or both shunts or, with no load, in whether the last part is drawn as a shunt.
- The warning of a long search goes to standard error. It advises `--ends` only if there's no load.
- Without `--ohms` or `--hertz`, values are rated as real henries and farads. If even the best ladder
  is then out of range, if only by its load, the output suggests scaling.
- Values and factors are printed to four digits but rated exactly, so a part that's less than 0.05%
  out of range is called `barely too large` or `barely too small`.
- A printed `Z(s)` line can be entered again, and so can a `Y(s)` line with `--admittance`, unless it
  has a power over 999, or is longer than the system allows an argument to be, as it can be with
  40 parts.
- A diagram that's wider than 80 columns goes on below, with `>` at the cut.
