fn read_as(text: Str) -> Text { "{parse(text)}" }

test "fractions and decimals are exact" {
  expect read_as("1/2 s^3 + 3/4 s") == "(2s^3 + 3s) / 4"
  expect read_as("(1/2)s + 1/2*s + s/2") == "(3s) / 2"
  expect read_as("0.1s + .2s - 0.3s") == "0"
  expect read_as("4.7e-6s + 1E+3/s") == "(47s^2 + 10000000000) / (10000000s)"
  expect read_as("0.333333333333333333333") == "333333333333333333333 / 1000000000000000000000"
}

test "factors side by side are divided by together, as in a textbook" {
  expect read_as("Z(s) = (s^2+1)(s^2+9) / s(s^2+4)") == "(s^4 + 10s^2 + 9) / (s^3 + 4s)"
  expect read_as("(s^2+1)/2s") == "(s^2 + 1) / (2s)"
  expect read_as("(s^2+1)/2*s") == "(s^3 + s) / 2"
}

test "operators have their usual order" {
  expect read_as("s/2/3") == "s / 6"
  expect read_as("1/2/3") == "1 / 6"
  expect read_as("2/3^2 * s") == "(2s) / 9"
  expect read_as("-s^2 - 1 - -3") == "-s^2 + 2"
  expect read_as("Z = 2s^-1") == "2 / s"
}

test "common factors cancel" { expect read_as("(s^3+s^2+s+1)/(s^2+s)") == "(s^2 + 1) / s" }

fn mistake(text: Str, quantity: Quantity = :impedance) -> Text {
  _ = parse(text, quantity) catch e { return "{e.offset}: {e.message}" }
  "none"
}

test "a mistake is named and placed" {
  expect mistake("") == "0: expected a number, s or ("
  expect mistake("s + x") == "4: expected a number, s or ("
  expect mistake("(s + 1") == "6: expected )"
  expect mistake("s + 1)") == "5: expected +, -, * or /"
  expect mistake("1 1/2 s") == "2: expected +, -, * or /"
  expect mistake("s2") == "1: expected +, -, * or /"
  expect mistake(".") == "1: expected a digit"
  expect mistake("s^2.5") == "2: an exponent has to be a whole number"
  expect mistake("s^99999999999999999999")
    == "2: this exponent is too large. The limit is 999, with either sign"
  expect mistake("1 / (s - s)") == "4: this divides by zero"
  expect mistake("1/0 s") == "2: this divides by zero"
  expect mistake("0^-1") == "0: this divides by zero"
  expect mistake("(".repeat(3000)).ends_with("the parentheses are nested too deeply")
}

test "a formula is only read as the quantity that it's labeled as" {
  (before, argument, gap) = (each("", " \t"), each("", "(s)"), each("", " ", "\r\n"))
  impedance = "{before}Z{argument}{gap}={gap}s + 1/s"
  admittance = "{before}Y{argument}{gap}={gap}s + 1/s"
  expect parse(impedance, :impedance) == parse("s + 1/s")
  expect parse(admittance, :admittance) == parse("s + 1/s")
  expect mistake(impedance, :admittance)
    == "{before.size}: Z is an impedance. To enter one, leave out --admittance"
  expect mistake(admittance, :impedance)
    == "{before.size}: Y is an admittance. To enter one, add --admittance"
}

test "what only looks like a label gets the usual message" {
  (quantity, own, other): (Quantity, Str, Str) =
    each((:impedance, "Z", "Y"), (:admittance, "Y", "Z"))
  for rest in ["", " + s", "(s)", " (s) = s"] {
    expect mistake("{other}{rest}", quantity) == "0: expected a number, s or ("
    expect mistake("{own}{rest}", quantity).ends_with(": expected =")
  }

  expect mistake("{own} = {other} = s", quantity) == "4: expected a number, s or ("
}

test "an exponent over 999 is pointed out ahead of the wrong label" {
  expect mistake("{each("Z", "Y")} = s^1000", each(Quantity.all))
    == "6: this exponent is too large. The limit is 999, with either sign"
}

test "a fraction that touches what follows it isn't guessed at" {
  expect mistake("s + 1/2s")
    == "7: this could multiply or divide. Add parentheses, as in (1/2)s or 1/(2s)"
  expect mistake("3/4(s^2 + 1)").starts_with("3: this could multiply or divide")
}

test "a fractional coefficient straight after a / isn't guessed at" {
  advice = "a fraction after a / could mean several things. Add parentheses, as in / (3/4 s)"
  expect mistake("(s^2 + 1) / 3/4 s") == "12: {advice}"
  expect mistake("(s^2 + 1) / 3/4s") == "12: {advice}"
  expect mistake("(s^2 + 1)(s^2 + 9) / 1/2 s(s^2 + 4)") == "21: {advice}"
  expect mistake("1 / 3/4 (s + 1/s)") == "4: {advice}"

  expect read_as("(s^2 + 1) / (3/4 s)") == "(4s^2 + 4) / (3s)"
  expect read_as("(s^2 + 1) / (3/4)s") == "(4s^2 + 4) / (3s)"
  expect read_as("(s^2 + 1) / 3/4 * s") == "(s^3 + s) / 12"
  expect read_as("(s^2 + 1) / 3/(4s)") == "(s^2 + 1) / (12s)"
  expect read_as("(s^2 + 1) / s^2/4 s") == "(s^2 + 1) / (4s^3)"
}

// Each of these ends where the digits of an exponent begin.
const exponent_openings: List<Text> = [
  "s^", "s^-", "s ^ + ", "s^\t-\n", "(2s)^", "1^", "2e3^", "1e", "1E", "1e-", "1.E+", ".5e", "0e",
]

// This is within the limit, and would take far too long to work out.
const slow_power = "((s + 1)^999)^999"

// The ? stands for a power or a number.
const places: List<Text> = [
  "?",
  "Z(s) = -?",
  "s + (1/(?))",
  "3/? * s",
  "s / 3/?",
  "? * {slow_power}",
  "{slow_power} + ?",
  "{slow_power} / (s - ?)",
  "1 / 2^999 / {slow_power} / ?",
]

test "an exponent over 999 is pointed out at once, wherever it stands" {
  (before, some(after)) = each(places).cut('?') else panic("a place has a ?")
  for opening in exponent_openings {
    for exponent in ["1000", "0001000", "999999999", "9".repeat(23)] {
      expect mistake("{before}{opening}{exponent}{after}")
        == "{before.size + opening.size}: this exponent is too large. The limit is 999, with either sign"
    }
  }
}

test "an exponent up to 999 is read, however many zeros it begins with" {
  (opening, exponent) = (each(exponent_openings), each("1", "999"))
  expect parse("{opening}{"0".repeat(each(1, 30))}{exponent}") == parse("{opening}{exponent}")
}

test "only an exponent that's written is limited" {
  expect read_as("s^999 * s^999") == "s^1998"
  expect read_as("(s^50)^-50") == "1 / (s^2500)"
  expect read_as("s^2 - 1000 + 1e3-1000 + 1e+3+1000") == "s^2 + 1000"
  expect read_as("1e999 * 1e999") == "1{"0".repeat(1998)}"
}

test "what only looks like a large exponent gets its own message" {
  expect mistake("s^1000.5") == "2: an exponent has to be a whole number"
  expect mistake("1e 1000") == "2: an exponent has to be a whole number"
  expect mistake("s^2e1000") == "3: expected +, -, * or /"
  expect mistake("2 e1000") == "2: expected +, -, * or /"
  expect mistake("é + s^2.5") == "0: expected a number, s or ("
}

table Token | text: Str {
  s         | "s"
  zero      | "0 "
  two       | "2 "
  half      | ".5 "
  plus      | "+"
  minus     | "-"
  times     | "*"
  over      | "/"
  squared   | "^2 "
  open      | "("
  close     | ")"
  stray     | "é"
}

test "any text is refused, or is read as a formula that reads back the same" (tokens: List<Token>) {
  text = tokens.first_items(12).map(token => token.text).join("")
  parsed = parse(text) catch e {
    expect e.offset <= text.size
    return
  }

  expect parse("{parsed}") == parsed
}

test "an admittance is written by the same rules, with the same mistakes" (tokens: List<Token>) {
  text = tokens.first_items(12).map(token => token.text).join("")
  expect mistake(text, :admittance) == mistake(text, :impedance)
  expect mistake("Y = {text}", :admittance) == mistake("Z = {text}", :impedance)
  if mistake(text) == "none" { expect parse(text, :admittance) == parse(text, :impedance) }
}

const plain_numbers: List<Text> = ["1", "011"]
const other_numbers: List<Text> = ["0.5", ".25", "2.", "2e3", "1E-6", "2^2", "10 ^ -6"]
const gaps: List<Text> = ["", " ", "\t", "\r\n"]

// Returns every way to write a fraction and the gap after it, with its top and its bottom.
fn fraction_spellings() -> List<(Text, Text, Text)> {
  numbers = plain_numbers + other_numbers
  slashes = gaps.flat_map(left => gaps.map(right => "{left}/{right}"))
  numbers.flat_map(top => numbers.flat_map(bottom => slashes.flat_map(slash => {
    gaps.map(gap => ("{top}{slash}{bottom}{gap}", top, bottom))
  })))
}

test "a factor after a fraction is only read as in 3/4 s, and any other gets both spellings" {
  (before, factor) = (each("", "s + ", "-", "2 * ", "s / ("), each("s", "(s)"))
  after = ")".repeat(before.count("("))
  for (fraction, top, bottom) in fraction_spellings() {
    text = "{before}{fraction}{factor}{after}"
    multiplied = parse("{before}({top}) / ({bottom}) * s{after}")
    is_plain = plain_numbers.has(top)
      and plain_numbers.has(bottom)
      and fraction.trim() == "{top}/{bottom}"
      and fraction.trim() != fraction
    if is_plain {
      expect parse(text) == multiplied
      continue
    }

    place = before.size + fraction.size
    advice = "{place}: this could multiply or divide. Add parentheses, as in "
    refusal = mistake(text)
    expect (text, refusal.first_bytes(advice.size)) == (text, advice)

    // A spelling with a line break or another control character wouldn't be printed as it is.
    expect not refusal.chars.any(character => character < ' ')
    (first, some(second)) = refusal[advice.size..].cut_text(" or ") else panic("one spelling")
    expect parse("{before}{first}{after}") == multiplied
    expect parse("{before}{second}{after}") == parse("{before}({top}) / ({bottom}) / s{after}")
  }
}

test "a fraction with no factor straight after it can be written in any way" {
  after = each("", "* s", "/ s", "+ s")
  for (fraction, top, bottom) in fraction_spellings() {
    expect parse("{fraction}{after}") == parse("({top}) / ({bottom}) {after}")
  }
}

test "what isn't a number over a number needs no parentheses" {
  expect read_as("1.5s/4") == "(3s) / 8"
  expect read_as("(1.5/4)s") == "(3s) / 8"
  expect read_as("(s^2 + 1) / 3 s") == "(s^2 + 1) / (3s)"
  expect read_as("s^2 / 4 s") == "s / 4"
  expect read_as("1/(1e-6 s)") == "1000000 / s"
}

// Returns every text of up to this many tokens.
fn texts_of(token_count: Size) -> List<Text> {
  if token_count == 0 { return [""] }
  var texts: List<Text> = [""]
  for rest in texts_of(token_count - 1) {
    for token in Token.all { texts.push("{token.text}{rest}") }
  }

  texts
}

// The grammar could share a misreading with the parser, so this asks only what README.md promises.
test "whatever comes before a fractional coefficient, it's read whole or refused" {
  (fraction, factor) = (each("3/4", ".3 / 4e1", "3^2/4^-1"), each("s", "(s + 5)"))
  for before in texts_of(4) {
    closing = ")".repeat(before.count("("))
    spaced = "{before} {fraction} {factor}{closing}"
    if mistake(spaced) == "none" {
      expect "{spaced} = {read_as(spaced)}"
        == "{spaced} = {read_as("{before} ({fraction}){factor}{closing}")}"
    }

    expect mistake("{before} {fraction}{factor}{closing}") != "none"
  }
}

// The claims say what an accepted text means. The tests from here on show that a formula is
// accepted, and check the grammar itself against trees that are written out by the usual rules.
type Hundredths = Int where 0 <= it <= 1200
type SmallExponent = Int where -2 <= it <= 3
type Operator = plus | minus | times | over | beside

type Tree =
  | variable
  | number(Hundredths)
  | negated(Tree)
  | raised(Tree, SmallExponent)
  | joined(Tree, Operator, Tree)

// Each move changes a stack of trees, which keeps a tree's size in proportion to their number.
type Move = variable | number(Hundredths) | negate | raise(SmallExponent) | join(Operator)

fn tree_of(moves: [Move]) -> Tree {
  var stack = List<Tree>(), powers = 0
  for move in moves.first_items(14) {
    match move {
      :variable => stack.push(:variable)
      :number(hundredths) => stack.push(:number(hundredths))
      :negate => stack.push(:negated(stack.pop() else :variable))
      :raise(exponent) => if powers < 3 {
        powers += 1
        stack.push(:raised(stack.pop() else :variable, exponent))
      }
      :join(operator) => {
        right = stack.pop() else :variable
        stack.push(:joined(stack.pop() else :number(300), operator, right))
      }
    }
  }

  var tree = stack.pop() else :variable
  while stack.pop() is some(left) { tree = :joined(left, :plus, tree) }
  tree
}

// From the loosest to the tightest.
type Level = sum | signed | product | factors | power | atom

// Writes a tree with just the parentheses that it needs, to stand where this level is expected.
fn Tree.written(self, expected: Level, gap: Str) -> Text {
  (level, text): (Level, Text) = match self {
    :variable => (:atom, "s")
    :number(hundredths) => (:atom, "{hundredths / 100}.{(hundredths % 100).zero_pad(2)}")
    :negated(inner) => (:signed, "-{gap}{inner.written(:product, gap)}")
    :raised(base, exponent) => (:power, "{base.written(:atom, gap)}{gap}^{gap}{exponent}")
    :joined(left, operator, right) => {
      (own, sign, right_level): (Level, Str, Level) = match operator {
        :plus => (:sum, "+", :signed)
        :minus => (:sum, "-", :signed)
        :times => (:product, "*", :factors)
        :over => (:product, "/", :factors)
        :beside => (:factors, "", :power)
      }

      before = left.written(own, gap)
      var after = right.written(right_level, gap)

      // A number can't follow a factor, and 1/2 s would be half of s.
      is_product = right is :joined(_, :beside, _)
      if after.bytes[0].is_digit() and (operator == :beside or (operator == :over and is_product)) {
        after = "({after})"
      }

      (own, "{before}{gap}{sign}{gap}{after}")
    }
  }

  if Int(level) < Int(expected) { "({gap}{text}{gap})" } else { text }
}

data Ratio { top: Integer, bottom: Integer }

// Returns none if it divides by zero at this s.
fn Tree.value(self, s: Int) -> Ratio? {
  ratio = match self {
    :variable => Ratio { top: Integer.from_int(s), bottom: Integer.from_int(1) }
    :number(hundredths) => Ratio {
      top: Integer.from_int(hundredths),
      bottom: Integer.from_int(100),
    }
    :negated(inner) => {
      a = try inner.value(s)
      Ratio { top: a.top.neg(), bottom: a.bottom }
    }
    :raised(base, exponent) => {
      a = try base.value(s)
      (top, bottom) = (a.top.pow(exponent.abs()), a.bottom.pow(exponent.abs()))
      if exponent < 0 { Ratio { top: bottom, bottom: top } } else { Ratio { top, bottom } }
    }
    :joined(left, operator, right) => {
      (a, b) = (try left.value(s), try right.value(s))
      bottom = a.bottom.mul(b.bottom)
      match operator {
        :plus => Ratio { top: a.top.mul(b.bottom).add(b.top.mul(a.bottom)), bottom }
        :minus => Ratio { top: a.top.mul(b.bottom).sub(b.top.mul(a.bottom)), bottom }
        :times | :beside => Ratio { top: a.top.mul(b.top), bottom }
        :over => Ratio { top: a.top.mul(b.bottom), bottom: a.bottom.mul(b.top) }
      }
    }
  }

  if ratio.bottom.is_zero() { none } else { ratio }
}

fn evaluated(coefficients: [Integer], s: Int) -> Integer {
  var total = Integer.from_int(0)
  for coefficient in reverse coefficients { total = total.mul_int(s).add(coefficient) }
  total
}

// No small polynomial has this as a root by chance.
const far_point = 1_000_000_007

test "a formula is accepted, with its usual value, unless it divides by zero" (
  moves: List<Move>,
  is_spaced: Bool,
) {
  tree = tree_of(moves)
  text = tree.written(:sum, if is_spaced { " " } else { "" })
  if tree.value(far_point) is none {
    expect mistake(text).ends_with("this divides by zero")
    return
  }

  parsed = parse(text)
  for s in [-3, 2, far_point] {
    value = tree.value(s) else continue
    (top, bottom) =
      (evaluated(parsed.top.coefficients, s), evaluated(parsed.bottom.coefficients, s))
    expect not bottom.is_zero() and top.mul(value.bottom) == value.top.mul(bottom)
  }
}

// A factor that was left in could have a good formula refused, and no claim rules that out.
test "whatever a formula is multiplied and divided by cancels" (
  moves: List<Move>,
  other: List<Move>,
) {
  (tree, factor) = (tree_of(moves), tree_of(other.first_items(8)))
  padded = Tree.joined(:joined(tree, :times, factor), :over, factor)
  if padded.value(far_point) is none { return }
  expect parse(padded.written(:sum, " ")) == parse(tree.written(:sum, " "))
}
