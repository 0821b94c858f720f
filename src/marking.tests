import ./lettering { read_try }
import ./puzzle
import ./samples

test "a try is the answer, works with too many valves, or doesn't work" {
  set_time_limit(120s)
  made = puzzle.make(12, :medium)
  town = made.town
  expect judge(made, read_try(town, "GLMU")).verdict == :the_answer
  expect judge(made, read_try(town, "GLMUAB")).verdict == :too_many(read_try(town, "AB"))
  expect judge(made, read_try(town, "GKLNU")).verdict == :too_many([])
  expect judge(made, read_try(town, "GKLN")).verdict == :not_yet
  expect judge(made, read_try(town, "GMTU")).verdict == :not_yet
}

test "from every try on an easy town, the hints reach the answer and touch no valve twice" {
  set_time_limit(120s)
  made = puzzle.make(11, :easy)
  tries = samples.every_set(made.town)
  marks = Map.of(tries, closed => (closed.sorted(), judge(made, closed)))
  expect marks.size == 8192 and marks.count((_, mark) => mark.verdict is :the_answer) == 1
  for start in tries {
    var closed = Set.of(start), touched = List<Size>()
    while marks.get(closed.keys().sorted())?.hint is some(step) {
      valve = match step {
        :close(each) | :open(each) => each
      }

      expect not touched.has(valve) and closed.has(valve) == (step is :open(_))
      touched.push(valve)
      if step is :close(_) { closed.add(valve) } else { _ = closed.swap_remove(valve) }
    }

    expect closed == Set.of(made.findings.answer)
  }
}
