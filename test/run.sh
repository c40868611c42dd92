#!/bin/sh
# Tests the output and exit codes of the built program, $PROGRAM. It runs in an empty folder.
set -eu

# Runs a command, saves what it prints in the files out and err, and checks its exit code.
expect_exit() {
  expected_code=$1
  shift
  code=0
  "$@" > out 2> err || code=$?
  if [ "$code" != "$expected_code" ]; then
    echo "$*: expected exit code $expected_code, but got $code: $(cat err)"
    exit 1
  fi
}

expect_text() {
  grep -qF -- "$2" "$1" || { echo "expected '$2' in $1, but got: $(cat "$1")"; exit 1; }
}

expect_exit 0 "$PROGRAM" '1/2 s + 1/s'
expect_text out 'Z(s) = (s^2 + 2) / (2s)'

expect_exit 1 "$PROGRAM" '(s^2 - 1) / s'
expect_text out 'no capacitor has a negative value'

expect_exit 2 "$PROGRAM" 's +'
expect_text err 'expected a number'

# The deepest nesting that's allowed fits on the real stack.
deep=$(awk 'BEGIN { for (i = 0; i < 1999; i++) { l = l "1/("; r = r ")" }; print l "s" r }')
expect_exit 0 "$PROGRAM" "$deep"
expect_text out 'Z(s) = 1 / s'
expect_exit 0 "$PROGRAM" "Y = $deep" --admittance
expect_text out 'Y(s) = 1 / s'
expect_exit 2 "$PROGRAM" "($deep)"
expect_text err 'nested too deeply'

# The largest exponents are worked out, and a larger one is refused before any slow power is tried.
expect_exit 0 "$PROGRAM" '1e999 s + 1e-999/s' --ohms 1e-999f --hertz 1e999G
expect_text out '1 ladder of 2 parts.'
expect_exit 1 "$PROGRAM" 's^999 * s^999'
expect_text out 'Z(s) = s^1998'
expect_exit 1 "$PROGRAM" 's^999 * s^999' --admittance
expect_text out 'Z(s) = 1 / (s^1998)'
expect_exit 2 timeout 20 "$PROGRAM" '((s + 1)^999)^999 + s^1000'
expect_text err 'this exponent is too large'

# A warning follows its suggestion, even if both go down one pipe.
x='(1e5(s + 1/s))'
"$PROGRAM" "($x^2 + 1.0000001$x + 4/3) / ($x + 1)" --load 1 2>&1 | tail -n 1 > out
expect_text out 'Check its response before you build it.'

expect_exit 0 "$PROGRAM" --help
expect_text out usage
