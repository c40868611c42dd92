# Reviews

## 2027-01-09, of commit 5a9356d
**No bug was found.**

### For the owner to decide
Both are gaps that README.md names, and neither breaks a stated rule.

1. **Should a suggestion be left out, or carry a warning, when it's a very different filter?** This is
   an eight-part 0.5 dB Chebyshev band-pass filter with a 2% bandwidth, to ten digits:

       ladder '(83.51528135s^8 + s^7 + 334.1065054s^6 + 3.000342565s^5 + 501.1824514s^4 + 3.000342565s^3 + 334.1065054s^2 + s + 83.51528135) / (s^7 + 0.01197385657s^6 + 3.000342565s^5 + 0.0239494105s^4 + 3.000342565s^3 + 0.01197385657s^2 + s)' --load 1

   The suggestion is "within 0.035% of yours", which is true of its coefficients. But from a 1 ohm
   source it loses 21 dB at the center frequency, where the formula entered loses at most 0.54 dB in
   the whole band. Its load is 528.71 ohm, and the handbook's is 1.9841. The handbook's own circuit, to
   five digits, is nearer (0.009%) and loses 0.52 dB.

   README.md says to enter all the digits that you have, but 16 digits get the same suggestion. Wider
   filters with more parts go wrong too, with 16 digits: a ten-part Butterworth with a 10% bandwidth
   loses up to 8 dB and not 3, and a 14-part Chebyshev with 30% loses 5.3 dB and not 0.5. In these three
   cases the only hint is that values are out of range once the suggestion is entered. Where a
   suggestion is promised, it did well: the worst of 1,500 six-part Chebyshev filters with a 10% to
   13% bandwidth lost 0.56 dB.

2. **Should the refusal mention resonant traps?** `ladder 's + 1/(s + 1/(1/(s + 2/s) + 1))' --load 1`
   is a series coil, a shunt capacitor, a trap and a load. It gets "This can't be built as a ladder of
   coils and capacitors with a load." Only README.md says that traps are left out, so someone with a
   sound elliptic filter may conclude that the formula is wrong.

### What was tried
- 55,000 random formulas, with and without a load, a negative part, `--admittance`, `--ends` and scaling,
  against a separate model in Python's fractions: the exit code, the whole set of ladders, their count,
  order and ties, `--top`, the printed values and ratings, and folding back. An admittance's output
  was compared with that of one over it.
- 280,000 five-digit Butterworth and Chebyshev filters in the promised range, at many scales, as
  impedances and admittances, and with equal, unequal and single terminations. Every refusal had a
  suggestion, which was built, was as near as stated, and had at most 170 characters.
- Entering about 2,500 printed `Z(s)` and `Y(s)` lines again, which gave the same output.
- Odd formulas and options: a leading minus, labels, exponents at the limit, line breaks, bytes that
  aren't UTF-8, repeated options and a full disk. `s + 1/3 s` and `s^2/4 s` are read as README.md says.
- Ranking up to 20 parts, one end of up to 100 parts, and exponents mistyped as 100 or 999. The slowest
  run took 9 seconds. The longer searches that README.md warns of weren't run.
