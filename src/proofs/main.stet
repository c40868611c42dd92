// A lemma for the claims in main.stet.
part of main

proof fn folding_reaches_the_text(written: [u8], quantity: Quantity, shown: Ladder) {
  about folds_back_to(written, quantity, shown)
  claim if has_value_of(written, quantity, shown.formula.value) {
    folds_back_to(written, quantity, shown)
  }

  // The ladder folds back to its formula, and that has the value of the text.
  if has_value_of(written, quantity, shown.formula.value)
      and grammar.formula(written, quantity) is some(entered) {
    prove every s: Int {
      if s > 0 {
        quantity.of(folded(shown.parts, shown.load, s)).gives(entered.at(s))
      }
    } by {
      built = quantity.of(folded(shown.parts, shown.load, s))
      quotient.giving_is_transitive(built, quantity.of(shown.formula.at(s)), entered.at(s))
    }
  }
}
