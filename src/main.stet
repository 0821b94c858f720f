// shut-off-the-leak SEED [--level LEVEL] [--key] [-o FILE]
import cli
import io
import ./key
import ./level { Level }
import ./puzzle
import ./sheet

// Makes a water main puzzle as an SVG page. The same seed and level always give the same puzzle.
data Options {
  seed: Int,               // any whole number
  level: Level = :medium,  // how large the town is
  key: Bool,               // make the answer key instead of the sheet
  out: cli.File?,          // save the page here instead of printing it
}

Options is cli.Cli {
  seed as "SEED", level as "-l --level", key as "-k --key", out as "-o --out"
}

fn main() -> u8 {
  options = cli.read<Options>("shut-off-the-leak") catch e { return cli.report(e) }
  made = puzzle.make(options.seed, options.level) catch _ {
    return io.report(1, "shut-off-the-leak: found no puzzle for this seed, so try another")
  }

  svg = if options.key { key.svg(made) } else { sheet.svg(made) }
  io.save_or_print(options.out?.path(), add => add(svg)) catch e {
    return io.report(1, "shut-off-the-leak: {e}")
  }

  0
}
