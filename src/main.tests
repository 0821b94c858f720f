// These tests run the real main on a simulated machine. They cover its pages, a mark's lines, and
// then the command line itself.
import server/scenarios { CommandResult, read_file, run_command }
import ./inspector
import ./samples

fn with_tool(scene: fn()) { scenarios.run(main, autostart: false, files: [], scene) }

// The pages, printed and saved

test "prints a sheet, or saves the same one" with scenarios {
  set_time_limit(120s)
  with_tool(() => {
    expected = sheet.svg(puzzle.make(1, :easy))
    expect expected.contains("Puzzle 1, easy")
    expect run_command("1 --level easy") == CommandResult { stdout: expected }
    expect run_command("1 -l easy -o sheet.svg") == CommandResult {}
    expect read_file("sheet.svg") == expected
  })
}

test "--key prints the same puzzle's key" with scenarios {
  set_time_limit(120s)
  with_tool(() => {
    expect run_command("1 -l easy --key")
      == CommandResult { stdout: key.svg(puzzle.make(1, :easy)) }
  })
}

test "--try prints a mark's page, and -o saves either form" with scenarios {
  set_time_limit(120s)
  with_tool(() => {
    made = puzzle.make(1, :easy)
    empty = marking.judge(made, [])
    expect run_command("1 -l easy -t ''") == CommandResult { stdout: mark.svg(made, empty, false) }
    expect run_command("1 -l easy --try= --hint -o mark.svg") == CommandResult {}
    expect read_file("mark.svg") == mark.svg(made, empty, true)
    expect run_command("1 -l easy -t , -w -o mark.txt") == CommandResult {}
    expect read_file("mark.txt") is some(text) and text.starts_with("You closed no valves.\n")
    expect read_file("mark.txt") == mark.words(made, empty, false)
  })
}

test "--stuck works for the sheet, the key and a mark, with a new answer if need be"
    with scenarios {
  set_time_limit(120s)
  with_tool(() => {
    usual = puzzle.make(12, :medium)
    made = samples.with_letter(usual, "U")
    expect run_command("12 -s u") == CommandResult { stdout: sheet.svg(made) }
    expect run_command("12 --stuck U --key") == CommandResult { stdout: key.svg(made) }
    expect run_command("12 -s U -t '' -o mark.svg") == CommandResult {}
    expect read_file("mark.svg") == mark.svg(made, marking.judge(made, []), false)
  })
}

test "a page that can't be saved exits with 1, says why, and leaves no file" with scenarios {
  set_time_limit(120s)
  with_tool(() => {
    result = run_command("11 --level easy -o missing/sheet.svg")
    expect result.exit_code == 1 and result.stdout == "" and result.stderr.contains("missing")
    expect read_file("missing/sheet.svg") is none
  })
}

test "a stuck valve is named in the corner of the sheet" with scenarios {
  set_time_limit(120s)
  with_tool(() => {
    expect inspector.corner(run_command("12 --stuck u").stdout) == "Puzzle 12, medium, U stuck"
  })
}

// Returns what a guide would type, given a corner such as "Puzzle 12, medium, U stuck".
fn arguments_from(corner: Str) -> Text {
  match corner.replace(",", "").words().list() {
    ["Puzzle", seed, level] => "{seed} --level {level}"
    ["Puzzle", seed, level, letter, "stuck"] => "{seed} --level {level} --stuck {letter}"
    else => panic("a corner that names a puzzle")
  }
}

test "the corner of any page leads to the key of that page's own puzzle" with scenarios {
  set_time_limit(120s)
  with_tool(() => {
    made = each("11 -l easy", "11 -l easy -s c", "-3 -l easy -s A", "12 -s U")
    key = run_command("{made} --key")
    expect key.exit_code == 0
    for page in ["", "--key", "--try AB --hint"] {
      corner = inspector.corner(run_command("{made} {page}").stdout)
      is_own_key = run_command("{arguments_from(corner)} --key") == key
      expect (made, corner, is_own_key) == (made, corner, true)
    }
  })
}

// A mark's lines, as --words prints them

fn expect_lines(arguments: Str, lines: [Str]) {
  expect run_command(arguments) == CommandResult { stdout: lines.map(line => "{line}\n").join("") }
}

test "a try that doesn't work is told where the water goes" with scenarios {
  set_time_limit(120s)
  with_tool(() => {
    expect_lines("12 --try GKLN --words", [
      "You closed G, K, L and N.",
      "Water still gets to the burst, through F, U and Q.",
      "Every named building has water.",
      "That does not work yet.",
    ])

    expect_lines("11 -l easy -t KE -w --hint", [
      "You closed E and K.",
      "The burst runs dry.",
      "You cut off the hospital.",
      "That does not work yet.",
      "Hint: open E.",
    ])

    expect_lines("18 --level hard --try NQ --hint --words", [
      "You closed N and Q.",
      "Water still gets to the burst, through D and E.",
      "You cut off the fire station and hospital.",
      "That does not work yet.",
      "Hint: close E.",
    ])

    expect_lines("8 --try ACGMNPQ --hint --words", [
      "You closed A, C, G, M, N, P and Q.",
      "Water still gets to the burst, through J, T, S, L, D and F.",
      "Every named building has water.",
      "That does not work yet.",
      "Hint: close F.",
    ])

    expect_lines("-3 --level easy --try '' --hint --words", [
      "You closed no valves.",
      "Water still gets to the burst, through H.",
      "Every named building has water.",
      "That does not work yet.",
      "Hint: close H.",
    ])
  })
}

test "a try with too many valves is told which are spare, unless it gets a hint" with scenarios {
  set_time_limit(120s)
  with_tool(() => {
    expect_lines("12 --try GLMUAB --words", [
      "You closed A, B, G, L, M and U.",
      "The burst runs dry.",
      "Every named building has water.",
      "That works, but 4 valves are enough.",
      "You could open A or B again.",
    ])

    expect_lines("12 --try GKLNU --hint --words", [
      "You closed G, K, L, N and U.",
      "The burst runs dry.",
      "Every named building has water.",
      "That works, but 4 valves are enough.",
      "None of yours is spare, so look for a different set.",
      "Hint: open K.",
    ])

    expect_lines("1 --try FHKLNP --hint --words", [
      "You closed F, H, K, L, N and P.",
      "The burst runs dry.",
      "Every named building has water.",
      "That works, but 4 valves are enough.",
      "Hint: open K.",
    ])

    expect_lines("12 --try GLMUAB --hint --words", [
      "You closed A, B, G, L, M and U.",
      "The burst runs dry.",
      "Every named building has water.",
      "That works, but 4 valves are enough.",
      "Hint: open A.",
    ])
  })
}

test "a try may have commas, spaces and \"and\" between its letters, in any case" with scenarios {
  set_time_limit(120s)
  with_tool(() => {
    expect_lines("12 --try 'u, m l,Gg' --hint --words", [
      "You closed G, L, M and U.",
      "The burst runs dry.",
      "Every named building has water.",
      "That is the answer!",
    ])

    expect_lines("11 --level easy --try 'B, K and M' --words", [
      "You closed B, K and M.",
      "The burst runs dry.",
      "Every named building has water.",
      "That is the answer!",
    ])

    expect_lines("12 --stuck U --try 'g,l,m,q,AND r' --hint --words", [
      "You closed G, L, M, Q and R.",
      "The burst runs dry.",
      "Every named building has water.",
      "That is the answer!",
    ])

    expect_lines("12 --try 'and g' --words", [
      "You closed A, D, G and N.",
      "Water still gets to the burst, through M and K.",
      "You cut off the bakery.",
      "That does not work yet.",
    ])
  })
}

test "a mark never closes a stuck valve, and says so if the try names it" with scenarios {
  set_time_limit(120s)
  with_tool(() => {
    expect_lines("12 --stuck F --try GKLN --words", [
      "You closed G, K, L and N.",
      "Water still gets to the burst, through F, U and Q.",
      "Every named building has water.",
      "That does not work yet.",
    ])

    expect_lines("12 -s f -t FGKLN --hint -w", [
      "You closed G, K, L and N. F is stuck open.",
      "Water still gets to the burst, through F, U and Q.",
      "Every named building has water.",
      "That does not work yet.",
      "Hint: close U.",
    ])

    expect_lines("12 --stuck A --try AGLMU --hint --words", [
      "You closed G, L, M and U. A is stuck open.",
      "The burst runs dry.",
      "Every named building has water.",
      "That is the answer!",
    ])

    expect_lines("12 --stuck A --try ABGLMU --words", [
      "You closed B, G, L, M and U. A is stuck open.",
      "The burst runs dry.",
      "Every named building has water.",
      "That works, but 4 valves are enough.",
      "You could open B again.",
    ])

    expect_lines("11 --level easy --stuck C --try c --words", [
      "You closed no valves. C is stuck open.",
      "Water still gets to the burst, through K and H.",
      "Every named building has water.",
      "That does not work yet.",
    ])

    expect_lines("18 --level hard --stuck D --try DNQ --hint --words", [
      "You closed N and Q. D is stuck open.",
      "Water still gets to the burst, through D and E.",
      "You cut off the fire station and hospital.",
      "That does not work yet.",
      "Hint: close E.",
    ])

    expect_lines("12 -s U -t GLMU --hint -w", [
      "You closed G, L and M. U is stuck open.",
      "Water still gets to the burst, through F, U and Q.",
      "Every named building has water.",
      "That does not work yet.",
      "Hint: close Q.",
    ])

    expect_lines("12 --stuck U --try FGKLMNQR --words", [
      "You closed F, G, K, L, M, N, Q and R.",
      "The burst runs dry.",
      "Every named building has water.",
      "That works, but 5 valves are enough.",
      "You could open F, K, M or N again.",
    ])
  })
}

// The command line

test "the help covers marking and a stuck valve" with scenarios {
  with_tool(() => {
    words = each("-t, --try LETTERS", "--hint", "-w, --words", "-s, --stuck LETTER", "stuck open")
    expect run_command("--help").stdout.contains(words)
  })
}

test "an option with no value may be given twice" with scenarios {
  set_time_limit(120s)
  with_tool(() => {
    (once, again) = each(("-k", "--key"), ("-t KE -w --hint", "--words --hint"))
    result = run_command("11 -l easy {once} {again}")
    expect result.exit_code == 0 and result == run_command("11 -l easy {once}")
  })
}

test "a wrong command line exits with 2, says why, and prints and saves nothing" with scenarios {
  set_time_limit(120s)
  with_tool(() => {
    (arguments, reason) = each(
      // The seed or the level is wrong.
      ("", "SEED"),
      ("x", "SEED"),
      ("1.5", "SEED"),
      ("9223372036854775808", "SEED"),
      ("1 2", "too many arguments"),
      ("1 --level huge", "--level"),

      // The options don't go together.
      ("11 --level easy --try B --key", "--try can't be used with --key"),
      ("11 --level easy --try '' --key", "--try can't be used with --key"),
      ("11 --level easy --hint", "--hint needs --try"),
      ("11 --level easy --key --words", "--words needs --try"),

      // An option with a value is given twice.
      ("12 --try GL --try MU --words", "--try was given twice"),
      ("12 -t GL -w --try=MU", "--try was given twice"),
      ("12 -t '' -tGL", "--try was given twice"),
      ("12 --stuck C --stuck F --key", "--stuck was given twice"),
      ("12 -s C -s C", "--stuck was given twice"),
      ("-l hard 12 --level easy", "--level was given twice"),
      ("12 -o page.svg --out other.svg", "--out was given twice"),

      // The try can't be read.
      ("11 --level easy --try BKQ --words", "no valve Q"),
      ("11 --level easy --try bi", "no valve I"),
      ("11 --level easy --try 'B;K'", ";"),
      ("11 --level easy --try 'B;K' --words", "commas"),
      ("11 --level easy --try Bé", "é"),
      ("11 -l easy -s C -t Q", "no valve Q"),

      // The stuck valve's letter can't be read.
      ("11 --level easy --stuck Q", "Q: this map has no such valve"),
      ("11 -l easy -s i -t B", "i: this map has no such valve"),
      ("12 --stuck AB --key", "AB: it has to be a single letter"),
      ("11 -l easy -s AA", "AA: it has to be a single letter"),
      ("11 -l easy -s 'A '", "\"A \": it has to be a single letter"),
      ("11 -l easy -s ''", "\"\": it has to be a single letter"),
      ("11 -l easy -s 7", "7: it has to be a single letter"),
      ("11 -l easy -s é", "é"),

      // The stuck valve would spoil the puzzle.
      ("12 --stuck L --key", "L: with that valve stuck, no set of valves works"),
      ("11 -l easy -s M", "M: with that valve stuck, no set of valves works"),
      ("11 -l easy -s B --key", "B: with that valve stuck, there's more than one answer"),
      ("2 -l easy -s G -t A -w", "G: with that valve stuck, the nearest valves are the answer"),
      (
        "5000 --level easy --stuck G",
        "G: with that valve stuck, the nearest valves are the answer",
      ),
    )
    for out in ["", "-o page.svg"] {
      result = run_command("{arguments} {out}")
      expect result.exit_code == 2 and result.stdout == "" and result.stderr.contains(reason)
      expect read_file("page.svg") is none and read_file("other.svg") is none
    }
  })
}
