import ./level { Level }
import ./puzzle

fn valves_of(town: Town, letters: Str) -> List<Size> {
  town.network().valves().filter(valve => letters.contains(map.letter(town, valve)))
}

test "a try is the answer, works with too many valves, or doesn't work" {
  set_time_limit(120s)
  made = puzzle.make(12, :medium)
  town = made.town
  expect judge(made, valves_of(town, "GLMU")).verdict == :the_answer
  expect judge(made, valves_of(town, "GLMUAB")).verdict == :too_many(valves_of(town, "AB"))
  expect judge(made, valves_of(town, "GKLNU")).verdict == :too_many([])
  expect judge(made, valves_of(town, "GKLN")).verdict == :not_yet
  expect judge(made, valves_of(town, "GMTU")).verdict == :not_yet
}

test "from every try on an easy town, the hints reach the answer and touch no valve twice" {
  set_time_limit(120s)
  made = puzzle.make(11, :easy)
  var tries: List<List<Size>> = [[]]
  for valve in made.town.network().valves() { tries += tries.map(closed => closed + [valve]) }

  marks = Map.of(tries, closed => (closed.sorted(), judge(made, closed)))
  expect marks.size == 8192 and marks.count((_, mark) => mark.verdict is :the_answer) == 1
  for start in tries {
    var closed = Set.of(start), touched = List<Size>()
    while marks.get(closed.keys().sorted())?.hint is some(step) {
      valve = match step {
        :close(each) | :open(each) => each
      }

      expect not touched.has(valve) and closed.has(valve) == (step is :open(_))
      touched.push(valve)
      if step is :close(_) { closed.add(valve) } else { _ = closed.swap_remove(valve) }
    }

    expect closed == Set.of(made.findings.answer)
  }
}
