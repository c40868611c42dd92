fn read_as(text: Str) -> Text { "{parse(text)}" }

test "fractions and decimals are exact" {
  expect read_as("1/2 s^3 + 3/4 s") == "(2s^3 + 3s) / 4"
  expect read_as("(1/2)s + 1/2*s + s/2") == "(3s) / 2"
  expect read_as("0.1s + .2s - 0.3s") == "0"
  expect read_as("4.7e-6s + 1E+3/s") == "(47s^2 + 10000000000) / (10000000s)"
  expect read_as("0.333333333333333333333") == "333333333333333333333 / 1000000000000000000000"
}

test "factors side by side are divided by together, as in a textbook" {
  expect read_as("Z(s) = (s^2+1)(s^2+9) / s(s^2+4)") == "(s^4 + 10s^2 + 9) / (s^3 + 4s)"
  expect read_as("(s^2+1)/2s") == "(s^2 + 1) / (2s)"
  expect read_as("(s^2+1)/2*s") == "(s^3 + s) / 2"
}

test "operators have their usual order" {
  expect read_as("s/2/3") == "s / 6"
  expect read_as("1/2/3") == "1 / 6"
  expect read_as("2/3^2 s") == "(2s) / 9"
  expect read_as("-s^2 - 1 - -3") == "-s^2 + 2"
  expect read_as("Z = 2s^-1") == "2 / s"
}

test "common factors cancel" { expect read_as("(s^3+s^2+s+1)/(s^2+s)") == "(s^2 + 1) / s" }

fn mistake(text: Str) -> Text {
  _ = parse(text) catch e { return "{e.offset}: {e.message}" }
  "none"
}

test "a mistake is named and placed" {
  expect mistake("") == "0: expected a number, s or ("
  expect mistake("s + x") == "4: expected a number, s or ("
  expect mistake("(s + 1") == "6: expected )"
  expect mistake("s + 1)") == "5: expected +, -, * or /"
  expect mistake("1 1/2 s") == "2: expected +, -, * or /"
  expect mistake("s2") == "1: expected +, -, * or /"
  expect mistake(".") == "1: expected a digit"
  expect mistake("s^2.5") == "2: an exponent has to be a whole number"
  expect mistake("s^99999999999999999999") == "2: this exponent is too large"
  expect mistake("1 / (s - s)") == "4: this divides by zero"
  expect mistake("1/0 s") == "2: this divides by zero"
  expect mistake("0^-1") == "0: this divides by zero"
  expect mistake("(".repeat(3000)).ends_with("the parentheses are nested too deeply")
}

test "a fraction that touches what follows it isn't guessed at" {
  expect mistake("s + 1/2s")
    == "7: this could multiply or divide. Add parentheses, as in (1/2)s or 1/(2s)"
  expect mistake("3/4(s^2 + 1)").starts_with("3: this could multiply or divide")
}

table Token | text: Str {
  s         | "s"
  zero      | "0 "
  two       | "2 "
  half      | ".5 "
  plus      | "+"
  minus     | "-"
  times     | "*"
  over      | "/"
  squared   | "^2 "
  open      | "("
  close     | ")"
  stray     | "é"
}

test "any text is refused, or is read as a formula that reads back the same" (tokens: List<Token>) {
  text = tokens.first_items(12).map(token => token.text).join("")
  parsed = parse(text) catch e {
    expect e.offset <= text.size
    return
  }

  expect parse("{parsed}") == parsed
}
