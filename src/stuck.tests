import ./canvas { Point }
import ./lettering
import ./page
import ./puzzle { Puzzle }
import ./reader
import ./samples { with_letter }
import ./sheet

test "the answer changes only if it had the stuck valve, and the mistakes only as they must" {
  set_time_limit(120s)
  made = puzzle.make(12, :medium)
  (letter, expected) = each(
    ("F", ["G, L, M and U", "G, K, L and N", "G, M, T and U"]),
    ("K", ["G, L, M and U", "G, L and N", "G, M, T and U"]),
    ("U", ["G, L, M, Q and R", "G, K, L and N", "F, G, H and M"]),
  )
  Findings { answer, nearest, shortcut, .. } = with_letter(made, letter).findings
  expect [answer, nearest, shortcut].map(set => page.named(made.town, set))
    == expected.map(set => "{set}")
}

test "a valve is refused if no set works without it, or two tie, or the nearest are the answer" {
  set_time_limit(120s)
  expect with_letter(puzzle.make(11, :easy), "M") fails Refusal.no_answer
  expect with_letter(puzzle.make(11, :easy), "B") fails Refusal.answers_tie
  expect with_letter(puzzle.make(2, :easy), "G") fails Refusal.answer_is_nearest
}

type Outcome = solved(List<Point>) | refused(Refusal)

// What should become of a stuck valve, given every set that works on the sheet with none stuck.
fn plain_outcome(working: [List<Point>], valves: [Point], burst: Point, stuck: Point) -> Outcome {
  allowed = working.filter(set => not set.has(stuck))
  answer = allowed.min_by(set => set.size) else return :refused(:no_answer)
  if allowed.count(set => set.size == answer.size) > 1 { return :refused(:answers_tie) }

  // Of valves that are equally near, a visitor might pick just the answer's.
  ranked = valves.filter(valve => valve != stuck).sorted_by(valve => {
    ((valve.0 - burst.0).pow(2) + (valve.1 - burst.1).pow(2), not answer.has(valve))
  })

  is_nearest = ranked[..answer.size].sorted() == answer.sorted()
  if is_nearest { :refused(:answer_is_nearest) } else { :solved(answer) }
}

test "each valve of an easy town has the outcome that trying every set on its sheet gives" {
  set_time_limit(120s)
  made = puzzle.make(each(0..20), :easy)
  drawing = reader.maps(sheet.svg(made))[0]
  (points, burst) = (drawing.points("valve"), drawing.points("burst")[0])
  working = drawing.zones().working_sets(points.size)
  point_of = Map.of(points, at => (lettering.read_try(made.town, drawing.letters([at])[0])[0], at))
  for valve, at in point_of {
    found: Outcome = {
      answer = made.with_stuck(valve).findings.answer
      :solved(points.filter(point => answer.any(each => point_of.get(each) == point)))
    } catch refusal {
      :refused(refusal)
    }

    expect found == plain_outcome(working, points, burst, at)
  }
}
