// The nearby formula that follows a refusal, and the warning about its response.
import server/scenarios { CommandResult, run_command }
import ../main { with_tool }

test "rounded coefficients are refused, and the formula that's suggested is built" with scenarios {
  bottom = "3.2361s^4 + 5.2361s^3 + 5.2361s^2 + 3.2361s + 1"
  with_tool(() => {
    refused = run_command("'(2s^5 + {bottom}) / ({bottom})' --load 1")
    expect refused.exit_code == 1 and refused.stderr == ""
    [failed, blank, distance, line] = refused.stdout.lines().last_items(4) else panic("too short")
    expect failed.starts_with("    FAILED: ") and blank == ""
    expect distance
      == "Rounding may be the cause. This formula is within 0.0059% of yours, and can be built:"
    expect line == "Z(s) = 0.61803s + 1/(1.618s + 1/(2s + 1/(1.618s + 1/(0.61803s + 1))))"
    expect run_command("'{line}' --load 1").stdout.contains("1 ladder of 5 parts and a load.")
  })
}

test "the formula that's suggested for an admittance is built with the same options"
    with scenarios {
  bottom = "3.2361s^4 + 5.2361s^3 + 5.2361s^2 + 3.2361s + 1"
  formula = "(2s^5 + {bottom}) / ({bottom})"
  with_tool(() => {
    refused = run_command("'{formula}' --admittance --load 1")
    expect refused.exit_code == 1 and refused.stderr == ""
    lines = refused.stdout.lines()
    turned = run_command("'1/({formula})' --load 1").stdout.lines()
    expect lines[1..lines.size - 2] == turned[..turned.size - 2]

    [distance, line] = lines.last_items(2) else panic("too short")
    expect distance
      == "Rounding may be the cause. This formula is within 0.0059% of yours, and can be built:"
    expect line == "Y(s) = 0.61803s + 1/(1.618s + 1/(2s + 1/(1.618s + 1/(0.61803s + 1/1))))"
    built = run_command("'{line}' --admittance --load 1")
    expect built.exit_code == 0 and built.stdout.contains("\nC1    shunt   high  618 mF")
  })
}

test "an admittance's suggestion can start with a part in series, and have a value of 1"
    with scenarios {
  expected = """
    Y(s) = (400000s^2 + 200000s) / (1200000s^2 + 400001s + 200000)
    Z(s) = (1200000s^2 + 400001s + 200000) / (400000s^2 + 200000s)

    This can't be built as a ladder of coils and capacitors with a load.

      Step 1, low end: divide the impedance Z = (1200000s^2 + 400001s + 200000) / (400000s^2 + 200000s)
        quotient   1/s, so series capacitor C1 = 1 F
        remainder  (1200000s + 1) / (400000s + 200000)
      Step 2: what's left is Z = (1200000s + 1) / (400000s + 200000)
        FAILED: it isn't a resistor, and goes like s or 1/s at neither end.

    Rounding may be the cause. This formula is within 0.00025% of yours, and can be built:
    Y(s) = 1/(1/(1s) + 1/(1/(6s) + 1/3))

    """
  with_tool(() => {
    expect run_command("'(4s^2 + 2s) / (12s^2 + 4.00001s + 2)' --admittance --load 3")
      == CommandResult { exit_code: 1, stdout: expected }
  })
}

test "a suggestion that's the same filter comes with no warning" with scenarios {
  expected = """
    Z(s) = (100000s^2 + 70711s + 50010) / (70711s + 50000)

    This can't be built as a ladder of coils and capacitors with a load.

      Step 1, high end: divide the impedance Z = (100000s^2 + 70711s + 50010) / (70711s + 50000)
        quotient   100000s/70711, so series coil L1 = 100000/70711 H
        remainder  (45521s + 3536257110) / (5000045521s + 3535550000)
      Step 2: what's left is Z = (45521s + 3536257110) / (5000045521s + 3535550000)
        FAILED: it isn't a resistor, and goes like s or 1/s at neither end.

    Rounding may be the cause. This formula is within 0.0027% of yours, and can be built:
    Z(s) = 1.4142s + 1/(1.4139s + 1/1.0002)

    """
  with_tool(() => {
    expect run_command("'(s^2 + 0.70711s + 0.5001) / (0.70711s + 0.5)' --load 1")
      == CommandResult { exit_code: 1, stdout: expected }
  })
}

const response_warning =
  "ladder: at some frequencies this suggestion is over 25% from your formula. "
    + "Check its response before you build it.\n"

test "a suggestion that's a quite different filter comes with a warning" with scenarios {
  // An eight-part 0.5 dB Chebyshev band-pass filter with a 2% bandwidth.
  formula = "(83.51528135s^8 + s^7 + 334.1065054s^6 + 3.000342565s^5 + 501.1824514s^4 + "
    + "3.000342565s^3 + 334.1065054s^2 + s + 83.51528135) / (s^7 + 0.01197385657s^6 + "
    + "3.000342565s^5 + 0.0239494105s^4 + 3.000342565s^3 + 0.01197385657s^2 + s)"
  line = "Z(s) = 83.491s + 1/(0.011976s) + 1/(8.4632s + 1/(0.11821s) + 1/(5957.5s + 1/(1.6779e-4s)"
    + " + 1/(0.15795s + 1/(6.3318s) + 1/528.71)))"
  with_tool(() => {
    refused = run_command("'{formula}' --load 1")
    expect refused.stdout.ends_with("within 0.035% of yours, and can be built:\n{line}\n")
    expect refused.exit_code == 1 and refused.stderr == response_warning
  })
}

test "an admittance's suggestion that strays comes with a warning, even with 16 digits"
    with scenarios {
  // A ten-part Butterworth band-pass filter with a 10% bandwidth.
  formula = "(6.180339887498948s^10 + 0.9999999999999997s^9 + 31.06350283636973s^8 + "
    + "4.016180339887497s^7 + 62.28980907161445s^6 + 6.032391581474434s^5 + "
    + "62.28980907161445s^4 + 4.016180339887497s^3 + 31.06350283636973s^2 + 0.9999999999999997s"
    + " + 6.180339887498948) / (s^9 + 0.1618033988749894s^8 + 4.016180339887499s^7 + "
    + "0.4864101966249683s^6 + 6.032391581474435s^5 + 0.4864101966249683s^4 + "
    + "4.016180339887499s^3 + 0.1618033988749894s^2 + s)"
  line = "Y(s) = 6.1803s + 1/(0.1618s) + 1/(16.191s + 1/(0.061762s) + 1/(82.784s + 1/(0.01208s) + "
    + "1/(2.2226s + 1/(0.44992s) + 1/(44.962s + 1/(0.022241s) + 1/0.13746))))"
  with_tool(() => {
    refused = run_command("'{formula}' --admittance --load 1")
    expect refused.stdout.ends_with("within 0.0034% of yours, and can be built:\n{line}\n")
    expect refused.exit_code == 1 and refused.stderr == response_warning
  })
}

test "README.md's way round builds a narrow filter, with the handbook's load" with scenarios {
  low_pass = "1.6703s + 1/(1.1926s + 1/(2.3661s + 1/(0.8419s + 1/1.9841)))"
  band_pass = low_pass.replace("s", "(50(s + 1/s))")
  with_tool(() => {
    built = run_command("'{band_pass}' --load 100 --ohms 50 --hertz 455k")
    expect built.exit_code == 0 and built.stderr == ""
    expect built.stdout.contains("practical  19841/10000 ohm\nEvery part is practical")
  })
}
