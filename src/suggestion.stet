// Looks for a formula that's near a refused one, and can be built. The fit proposes one, and an
// exact check of the very line that's to be printed decides.
import ./continued_fraction
import ./distance { is_distance }
import ./expansion { Ends }
import ./filter { Filter }
import ./fit { Guess }
import ./formula { Formula }
import ./fraction { Fraction }
import ./parser
import ./quantity { Quantity }
import ./quotient { Quotient }
import ./reactance
import ./units

pub data Suggestion {
  line: Text,
  formula: Formula,  // what the line is read as
  // the largest difference in a coefficient, as a share of the refused formula's
  distance: Fraction,
}

// Rounding is only blamed for a difference of up to 0.1% in a coefficient. That's the owner's
// limit, and leaves room for a table's five digits.
const furthest = Fraction(1, 1000)

// The line is built when it's entered as this quantity, and is as near as stated, which is within
// 0.1%.
pub spec fn Suggestion.is_true_of(self, refused: Formula, quantity: Quantity, ends: Ends) -> Bool {
  built_formula(@line, quantity, ends) == @formula
    and is_distance(refused, @formula, @distance.exact())
    and @distance.exact().is_at_most(Quotient { top: 1, bottom: 1000 })
}

// The formula is the one that was entered, and has to be in lowest terms.
pub fn find(refused: Formula, quantity: Quantity, ends: Ends) -> Suggestion? {
  require not refused.is_zero()
  claim if result is some(found) { found.is_true_of(refused, quantity, ends) }

  impedance = quantity.to_impedance(refused) else panic("only zero has no impedance")
  for shape in fit.shapes(impedance) {
    guess = fit.closest(impedance, shape) else continue
    found = suggest(guess, impedance, :impedance, ends) else continue
    if quantity == :impedance { return found }

    // An admittance gets the same circuit if it can. But its bottom is the impedance's top, which
    // changes the distance, so it may need a fit of its own.
    if suggest(guess, refused, quantity, ends) is some(same) { return same }
    refitted = fit.closest(impedance, shape, quantity) else continue
    if suggest(refitted, refused, quantity, ends) is some(nearer) { return nearer }
  }

  none
}

// Five digits are easier to read, but may take a fit that's only just near enough too far.
fn suggest(guess: Guess, refused: Formula, quantity: Quantity, ends: Ends) -> Suggestion? {
  claim if result is some(found) { found.is_true_of(refused, quantity, ends) }

  for digit_count in [5, 9] {
    line = line_for(guess, quantity, digit_count)
    if checked(line, refused, quantity, ends) is some(found) { return found }
  }

  none
}

fn checked(line: Str, refused: Formula, quantity: Quantity, ends: Ends) -> Suggestion? {
  claim if result is some(found) { found.is_true_of(refused, quantity, ends) }

  formula = try built_formula(line, quantity, ends)
  share = try distance.between(refused, formula)
  if furthest.is_below(share) { none } else { Suggestion { line, formula, distance: share } }
}

// Does what main does with this formula and --load, and returns none if that finds no filter.
fn built_formula(line: Str, quantity: Quantity, ends: Ends) -> Formula? {
  formula = parser.parse(line, quantity) catch _ { return none }
  impedance = try quantity.to_impedance(formula)
  if not reactance.has_resistance(impedance) { return none }
  _ = Filter(impedance, ends) catch _ { return none }
  formula
}

// A continued fraction stays exact with rounded values. Multiplied out, it would need the digits of
// all of them in each coefficient.
fn line_for(guess: Guess, quantity: Quantity, digit_count: Int) -> Text {
  text = continued_fraction.written(guess.parts, guess.load, quantity, :decimal(digit_count))
  "{quantity.label} = {text}"
}

pub fn describe(suggestion: Suggestion) -> Text {
  share = units.percentage(suggestion.distance)
  """
    Rounding may be the cause. This formula is within {share} of yours, and can be built:
    {suggestion.line}
    """
}
