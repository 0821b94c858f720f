// shut-off-the-leak SEED [--level LEVEL] [--stuck LETTER]
//   [--key | --try LETTERS [--hint] [--words]] [-o FILE]
import cli
import io
import ./key
import ./lettering
import ./level { Level }
import ./mark
import ./marking
import ./puzzle { Puzzle }
import ./sheet
import ./stuck

// Makes a water main puzzle as an SVG page. The same seed and level always give the same puzzle.
data Options {
  seed: Int,               // any whole number
  level: Level = :medium,  // how large the town is
  stuck: Text?,            // make this valve stuck open, so that nobody can close it
  key: Bool,               // make the answer key instead of the sheet
  letters: Text?,          // mark a try that closes these valves, instead of making the sheet
  hint: Bool,              // with --try, add a hint toward the answer
  words: Bool,             // with --try, give just the mark's lines, as plain text
  out: cli.File?,          // save the page or the words here instead of printing them
}
  where letters is none or not key, "--try can't be used with --key",
    letters is not none or not hint, "--hint needs --try",
    letters is not none or not words, "--words needs --try"

Options is cli.Cli {
  seed as "SEED",
  level as "-l --level",
  stuck as "-s --stuck LETTER",
  key as "-k --key",
  letters as "-t --try LETTERS",
  words as "-w --words",
  out as "-o --out"
}

fn output(options: Options, made: Puzzle) -> Text {
  letters = options.letters else return if options.key { key.svg(made) } else { sheet.svg(made) }
  judged = marking.judge(made, lettering.read_try(made.town, letters))
  if options.words {
    mark.words(made, judged, options.hint)
  } else {
    mark.svg(made, judged, options.hint)
  }
}

fn main() -> u8 {
  options = cli.read<Options>("shut-off-the-leak", reject_repeats: true) catch e {
    return cli.report(e)
  }

  usual = puzzle.make(options.seed, options.level) catch _ {
    return io.report(1, "shut-off-the-leak: found no puzzle for this seed, so try another")
  }

  made = match options.stuck {
    none => usual
    some(letter) => usual.with_stuck(lettering.read_one(usual.town, letter)) catch e {
      reason = match e {
        lettering.BadLetter(problem) => problem.reason
        stuck.Refusal(refusal) => refusal.reason
      }

      return io.report(2, "shut-off-the-leak: can't use --stuck {letter}: {reason}")
    }
  }

  text = output(options, made) catch e { return io.report(2, "shut-off-the-leak: {e.reason()}") }
  io.save_or_print(options.out?.path(), add => add(text)) catch e {
    return io.report(1, "shut-off-the-leak: {e}")
  }

  0
}
