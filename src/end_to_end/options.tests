// How the options are read, and how a bad value or an unknown option is refused.
import server/scenarios { CommandResult, run_command }
import ../main { with_tool }

test "a scale that would make a part negative or zero is refused" with scenarios {
  with_tool(() => {
    refused = run_command("s {each("--ohms", "--hertz")}={each("0", "-50", "fifty")}")
    expect refused.exit_code == 2 and refused.stdout == ""
    expect refused.stderr.contains("has to be a number above zero")
  })
}

test "--load is checked as --ohms is" with scenarios {
  with_tool(() => {
    refused = run_command("'s + 1' {each("--load 0", "--load=-50", "--load x", "--load 1e1000")}")
    expect refused.exit_code == 2 and refused.stdout == ""
    expect refused.stderr.contains("--load has to be a number above zero")
    expect run_command("'s/1000 + 1200' --load 1.2k").stdout.contains("Every part is practical")
  })
}

test "an exponent that's too large makes an option's value a bad one" with scenarios {
  with_tool(() => {
    option = each("--hertz", "--ohms")
    bad_value = run_command("s {option} fifty")
    for value in ["1e1000", "1E-1000k", "1e999999999"] {
      expect run_command("s {option} {value}") == bad_value
    }

    expect run_command("s {option} 1e999G").exit_code == 0
  })
}

test "--admittance takes no value, and is in --help" with scenarios {
  with_tool(() => {
    expect run_command("s --admittance=yes").exit_code == 2
    expect run_command("--help").stdout.contains("--admittance  read the formula as an admittance")
  })
}

fn unknown_option(name: Str) -> CommandResult {
  CommandResult { exit_code: 2, stderr: "ladder: unknown option {name} (see --help)\n" }
}

test "a mistyped option is named, even with no formula" with scenarios {
  with_tool(() => {
    expect run_command("'s + 1/s' --admitance") == unknown_option("--admitance")
    expect run_command("--hz=7M '-s + 2s'") == unknown_option("--hz=7M")
    expect run_command("--admitance") == unknown_option("--admitance")
  })
}

// Pieces of a command line, and the unknown option in each.
table Piece    | typed: Str    | unknown: Str? = none {
  formula      | "'s + 1/s'"
  minus        | "'-s + 2s'"
  two_minuses  | "--2s"
  flag         | "--steps"
  valued_flag  | "--all=yes"
  valued       | "--ohms 50"
  joined       | "--ends=high"
  bad_value    | "--top many"
  dashed_value | "--hertz --kilo"
  joined_dash  | "--load=--fifty"
  lone_dashes  | "--"
  misspelled   | "--admitance" | "--admitance"
  shortened    | "--ohm 50"    | "--ohm"
  lengthened   | "--loads=50"  | "--loads=50"
  capital      | "--All"       | "--All"
  accented     | "--étapes"    | "--étapes"
  one_letter   | "--s"         | "--s"
}

test "the first unknown option before a lone -- is named, and nothing else is called one" (
  pieces: List<Piece>,
) with scenarios {
  options_end = pieces.find(:lone_dashes) else pieces.size
  unknown = pieces[..options_end].filter_map(piece => piece.unknown)
  with_tool(() => {
    outcome = run_command(pieces.map(piece => piece.typed).join(" "))
    match unknown.first() {
      some(name) => expect outcome == unknown_option(name)
      none => expect not outcome.stderr.contains("unknown option")
    }
  })
}

test "--help outranks an unknown option, and a formula may begin with a minus" with scenarios {
  with_tool(() => {
    help = run_command("--help")
    expect help.exit_code == 0
    for command in ["--help --admitance", "s --admitance --help", "--admitance -h"] {
      expect run_command(command) == help
    }

    expect run_command("'-s + 2s'") == run_command("s")
    expect run_command("-- '-s + 2s'") == run_command("s")
  })
}
