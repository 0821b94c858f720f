import ./canvas
import ./inspector
import ./key
import ./level { Level }
import ./mark
import ./marking
import ./puzzle
import ./samples
import ./sheet

test "whichever valve is stuck, each page names it in full, and has room with the longest seed" {
  set_time_limit(120s)
  level = each(Level.all)
  usual = puzzle.make(Int.min_value(), level)
  for (letter, made) in samples.every_stuck(usual) {
    name = "Puzzle -9223372036854775808, {level.name}, {letter} stuck"
    for source in [sheet.svg(made), key.svg(made), mark.svg(made, marking.judge(made, []), true)] {
      expect inspector.corner(source) == name and source.contains(": {name}</title>")
      inspector.expect_room_for_words(canvas.paint(source))
    }
  }
}
