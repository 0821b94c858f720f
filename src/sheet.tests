import ./canvas { Canvas }
import ./inspector
import ./level { Level }
import ./looks
import ./puzzle
import ./samples

fn picture_beside(paper: Canvas, words: Str) -> canvas.Point {
  (x, y) = paper.find(words)
  (x - 44, y + 4)
}

test "each picture in the legend is what its words say" {
  set_time_limit(120s)
  paper = canvas.paint(svg(puzzle.make(1, :easy)))
  expect looks.look(paper, picture_beside(paper, "The burst.")) == :running_burst
  expect looks.look(paper, picture_beside(paper, "A valve, which")) == :open_valve
  expect looks.look(paper, picture_beside(paper, "A dot: these")) == :dot
  looks.expect_clear_hop(
    paper,
    picture_beside(paper, "A hop: these"),
    art.plain_pipe,
    art.plain_pipe,
  )
}

test "there's one blank for each valve in the answer, and the words give that number" {
  set_time_limit(120s)
  made = puzzle.make(1, each(Level.all))
  count = made.findings.answer.size
  paper = canvas.paint(svg(made))
  (left, top) = paper.find("It can be done with just {count} valves.")
  (_, bottom) = paper.find("Only one set of {count} works. Write its letters here.")

  // A blank is white, with room for a letter, on a tinted panel.
  row = (top + bottom) / 2
  stripes = paper.stripes((left, row), (799, row))
  expect stripes.count(((color, width)) => looks.shade(color) is :white and width >= 40) == count
}

test "the instructions end before the paper does, in a wide font too" {
  set_time_limit(120s)
  paper = canvas.paint(svg(puzzle.make(1, :easy)))
  first = paper.labels.first_where(label => label.words.starts_with("A water main has burst!"))
    else panic("the instructions")
  expect first.high.0 <= 780
}

test "the legend explains a stuck valve, and everything still has room" {
  set_time_limit(120s)
  made = puzzle.make(11, :easy)
  source = svg(samples.with_letter(made, "C"))
  paper = canvas.paint(source)
  (x, y) = paper.find("Stuck open: C has rusted. Water passes it, and nobody can close it.")
  expect looks.look(paper, (x - 44, y - 5)) == :stuck_valve
  inspector.expect_room_for_words(paper)
  inspector.expect_room_for_maps(source)
}

// Counts the blanks that lie across a row of the answer's panel, from the end of its words.
fn blanks_across(paper: Canvas, row: Int, least_width: Int) -> Int {
  stripes = paper.stripes((paper.labels[paper.labels.size - 1].high.0, row), (779, row))
  stripes.count(((color, width)) => looks.shade(color) is :white and width >= least_width)
}

test "a stuck valve's larger answer has its own number of blanks" {
  set_time_limit(120s)
  made = puzzle.make(12, :medium)
  paper = canvas.paint(svg(samples.with_letter(made, "U")))
  _ = paper.find("It can be done with just 5 valves.")
  _ = paper.find("Only one set of 5 works. Write its letters here.")
  expect blanks_across(paper, 996, 40) == 5
}

// No answer of more than 10 valves is known, but a hard town has 23 that can be closed.
test "any number of blanks fit in their panel, clear of its words and of each other" {
  count = each(6..24)
  paper = canvas.paint("<svg>{answer_blanks(count).xml()}</svg>")
  inspector.expect_room_for_words(paper)
  least_width = if count <= 12 { 38 } else { 14 }
  expect blanks_across(paper, 972, least_width) + blanks_across(paper, 1020, least_width) == count
  for row in [945, 996, 1047] { expect paper.stripes((21, row), (779, row)).size == 1 }
}
