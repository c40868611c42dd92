# Reviews

## 2027-01-09, second review, of commit b2739e7
**No bug was found.** This review used the release build, and looked where the one below didn't.

### For the owner to decide
None of these breaks a rule in NOTES.md. The two questions in the review below are still open.

1. **Should `--admittance` lose a suggestion that one over the formula gets?** This is a case of the
   open question in NOTES.md, a three-part Chebyshev filter to three digits:

       ladder '(6.22s^3 + 3.9s^2 + 7.11s + 2.23) / (3.9s^2 + 2.44s + 2.23)' --load 1 --admittance

   It's refused with no word about rounding. Turned over by hand and entered without the option, it
   gets a suggestion "within 0.097%", and the ticket asks for the same output. Of 2,359 three- and
   four-digit low-pass filters that got a suggestion when turned over, 39 got none as admittances.
   All 39 had three digits.

2. **Should a mistyped option be named?** `ladder 's + 1/s' --admitance` exits with 2, as it should, but
   says "too many arguments for FORMULA: expected 1", and so does `--hz=7M`. That's also the message
   for a formula with no quotes, so a user may look for the mistake in the formula.

3. **Should a long search warn of memory as well as time?** A 30-part 0.5 dB Chebyshev band-pass
   filter, whose bandwidth equals its center frequency, was entered as a continued fraction with
   five-digit values and `--ohms 50 --hertz 7M`. It takes 0.1 seconds with `--load 50`, and 12 seconds
   and 560 MB with `--load 75`. With a far-off load, `--load 1m`, it had used 4.9 GB and was still
   running when it was stopped after 150 seconds. README.md mentions memory, but the warning only says
   "may take very long".

### What was tried
- 40,000 random texts, full of slashes, signs, powers and factors side by side, against a separate
  reader in Python. The two refused the same texts, and gave the other 21,000 the same values.
- 10,000 random ladders with `--steps`, many with a negative part or a changed coefficient. Each printed
  dividend, quotient, remainder, part and step number was checked exactly, in refusals too.
- 68,000 loaded formulas that test the fit: up to 20 parts, 2 to 16 digits, bandwidths down to 0.001%,
  factors that nearly cancel, and random coefficients with exponents up to 999. None panicked or took a
  second, and all 22,000 suggestions were built when entered.
- 10,000 handbook filters entered in other ways: with digits cut off and not rounded, or as a low-pass
  prototype with s replaced, as by `((s/6283.2 + 6283.2/s)/0.1)`. Each was built or got a suggestion.
- The passband loss of suggested low-pass filters of 5 to 20 parts. With 8 or 16 digits it was the
  handbook's, to 0.01 dB. With 4 or 5 it drifts as parts are added, to 2.8 dB for a 20-part 0.5 dB
  Chebyshev with four digits, but by then the rounded formula is itself far off.
- The long searches, whose times agree with README.md: 72 seconds for 24 parts with 16 digits, 38 for
  30 parts with 4 digits, 68 for one end of 100 parts with 16 digits, and 27 seconds and 835 MB for a
  26-part band-pass filter. Ctrl-C stops a search at once.
- Parentheses 1,999, 2,000 and 30,000 deep, a ladder of 1,999 parts, entering a printed continued
  fraction of 117,000 characters again, and the pointer after tabs and line breaks.

## 2027-01-09, of commit 5a9356d
**No bug was found.**

### For the owner to decide
Both are gaps that README.md names, and neither breaks a stated rule.

1. **Should a suggestion be left out, or carry a warning, when it's a very different filter?** This is
   an eight-part 0.5 dB Chebyshev band-pass filter with a 2% bandwidth, to ten digits:

       ladder '(83.51528135s^8 + s^7 + 334.1065054s^6 + 3.000342565s^5 + 501.1824514s^4 + 3.000342565s^3 + 334.1065054s^2 + s + 83.51528135) / (s^7 + 0.01197385657s^6 + 3.000342565s^5 + 0.0239494105s^4 + 3.000342565s^3 + 0.01197385657s^2 + s)' --load 1

   The suggestion is "within 0.035% of yours", which is true of its coefficients. But from a 1 ohm
   source it loses 21 dB at the center frequency, where the formula entered loses at most 0.54 dB in
   the whole band. Its load is 528.71 ohm, and the handbook's is 1.9841. The handbook's own circuit, to
   five digits, is nearer (0.009%) and loses 0.52 dB.

   README.md says to enter all the digits that you have, but 16 digits get the same suggestion. Wider
   filters with more parts go wrong too, with 16 digits: a ten-part Butterworth with a 10% bandwidth
   loses up to 8 dB and not 3, and a 14-part Chebyshev with 30% loses 5.3 dB and not 0.5. In these three
   cases the only hint is that values are out of range once the suggestion is entered. Where a
   suggestion is promised, it did well: the worst of 1,500 six-part Chebyshev filters with a 10% to
   13% bandwidth lost 0.56 dB.

2. **Should the refusal mention resonant traps?** `ladder 's + 1/(s + 1/(1/(s + 2/s) + 1))' --load 1`
   is a series coil, a shunt capacitor, a trap and a load. It gets "This can't be built as a ladder of
   coils and capacitors with a load." Only README.md says that traps are left out, so someone with a
   sound elliptic filter may conclude that the formula is wrong.

### What was tried
- 55,000 random formulas, with and without a load, a negative part, `--admittance`, `--ends` and scaling,
  against a separate model in Python's fractions: the exit code, the whole set of ladders, their count,
  order and ties, `--top`, the printed values and ratings, and folding back. An admittance's output
  was compared with that of one over it.
- 280,000 five-digit Butterworth and Chebyshev filters in the promised range, at many scales, as
  impedances and admittances, and with equal, unequal and single terminations. Every refusal had a
  suggestion, which was built, was as near as stated, and had at most 170 characters.
- Entering about 2,500 printed `Z(s)` and `Y(s)` lines again, which gave the same output.
- Odd formulas and options: a leading minus, labels, exponents at the limit, line breaks, bytes that
  aren't UTF-8, repeated options and a full disk. `s + 1/3 s` and `s^2/4 s` are read as README.md says.
- Ranking up to 20 parts, one end of up to 100 parts, and exponents mistyped as 100 or 999. The slowest
  run took 9 seconds. The longer searches that README.md warns of weren't run.
