import ./page
import ./puzzle

// The empty set comes first.
fn every_set(town: Town) -> List<List<Size>> {
  var sets: List<List<Size>> = [[]]
  for valve in town.network().valves() { sets += sets.map(set => set + [valve]) }
  sets
}

test "a try's letters come in any order and case, with any commas and spaces" {
  set_time_limit(120s)
  town = puzzle.make(11, :easy).town
  expect read_try(town, "n, b k,Bb").map(valve => "{map.letter(town, valve)}").sorted()
    == ["B", "K", "N"]
  expect read_try(town, "").is_empty() and read_try(town, " , ").is_empty()
}

test "any set of valves, listed as the pages list it, is read as just that set" {
  set_time_limit(120s)
  town = puzzle.make(11, :easy).town
  for set in every_set(town)[1..] {
    listed = page.named(town, set)
    expect (listed, read_try(town, listed)) == (listed, set)
  }
}

test "every letter of a try counts, but for an \"and\" with a space or a comma on each side" {
  set_time_limit(120s)
  town = puzzle.make(11, :easy).town
  pieces: List<Text> = [each("and", "AND", "aNd"), "d", "K", " ", ","]
  var tries: List<List<Text>> = [[]]
  for _ in 0..5 {
    tries = tries.flat_map(start => pieces.map(piece => start + [piece]))
    for typed in tries {
      gaps = typed.map(piece => piece == " " or piece == ",")
      var counted = ""
      for at, piece in typed {
        is_between_gaps = gaps.get(at - 1) == true and gaps.get(at + 1) == true
        if not (piece == pieces[0] and is_between_gaps) { counted.add(piece.upper_ascii()) }
      }

      text = typed.join("")
      found = read_try(town, text).map(valve => "{map.letter(town, valve)}").sorted()
      expect (text, found.join("").bytes)
        == (text, "ADKN".bytes.filter(letter => counted.has(letter)))
    }
  }
}

test "any other character is refused, and so is a letter that the map doesn't have" {
  set_time_limit(120s)
  town = puzzle.make(11, :easy).town
  for char in "1;-@[`\{\t\néı\u{212a}\u{a0}".chars {
    expect read_try(town, "A{char}B") fails BadTry.not_a_letter(char)
  }

  for char in "IOPZiopz".chars {
    expect read_try(town, "A{char}B") fails BadTry.no_such_valve(char.upper_ascii())
  }
}

test "a try is the answer, works with too many valves, or doesn't work" {
  set_time_limit(120s)
  made = puzzle.make(12, :medium)
  town = made.town
  expect judge(made, read_try(town, "GLMU")).verdict == :the_answer
  expect judge(made, read_try(town, "GLMUAB")).verdict == :too_many(read_try(town, "AB"))
  expect judge(made, read_try(town, "GKLNU")).verdict == :too_many([])
  expect judge(made, read_try(town, "GKLN")).verdict == :not_yet
  expect judge(made, read_try(town, "GMTU")).verdict == :not_yet
}

test "from every try on an easy town, the hints reach the answer and touch no valve twice" {
  set_time_limit(120s)
  made = puzzle.make(11, :easy)
  tries = every_set(made.town)
  marks = Map.of(tries, closed => (closed.sorted(), judge(made, closed)))
  expect marks.size == 8192 and marks.count((_, mark) => mark.verdict is :the_answer) == 1
  for start in tries {
    var closed = Set.of(start), touched = List<Size>()
    while marks.get(closed.keys().sorted())?.hint is some(step) {
      valve = match step {
        :close(each) | :open(each) => each
      }

      expect not touched.has(valve) and closed.has(valve) == (step is :open(_))
      touched.push(valve)
      if step is :close(_) { closed.add(valve) } else { _ = closed.swap_remove(valve) }
    }

    expect closed == Set.of(made.findings.answer)
  }
}
