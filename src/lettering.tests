import ./page
import ./puzzle
import ./samples

test "a try's letters come in any order and case, with any commas and spaces" {
  set_time_limit(120s)
  town = puzzle.make(11, :easy).town
  expect spelled(town, read_try(town, "n, b k,Bb")).sorted() == ["B", "K", "N"]
  expect read_try(town, "").is_empty() and read_try(town, " , ").is_empty()
}

test "any set of valves, listed as the pages list it, is read as just that set" {
  set_time_limit(120s)
  town = puzzle.make(11, :easy).town
  for set in samples.every_set(town)[1..] {
    listed = page.named(town, set)
    expect (listed, read_try(town, listed)) == (listed, set)
  }
}

test "every letter of a try counts, but for an \"and\" with a space or a comma on each side" {
  set_time_limit(120s)
  town = puzzle.make(11, :easy).town
  pieces: List<Text> = [each("and", "AND", "aNd"), "d", "K", " ", ","]
  var tries: List<List<Text>> = [[]]
  for _ in 0..5 {
    tries = tries.flat_map(start => pieces.map(piece => start + [piece]))
    for typed in tries {
      gaps = typed.map(piece => piece == " " or piece == ",")
      var counted = ""
      for at, piece in typed {
        is_between_gaps = gaps.get(at - 1) == true and gaps.get(at + 1) == true
        if not (piece == pieces[0] and is_between_gaps) { counted.add(piece.upper_ascii()) }
      }

      text = typed.join("")
      found = spelled(town, read_try(town, text)).sorted()
      expect (text, found.join("").bytes)
        == (text, "ADKN".bytes.filter(letter => counted.has(letter)))
    }
  }
}

test "any other character is refused, and so is a letter that the map doesn't have" {
  set_time_limit(120s)
  town = puzzle.make(11, :easy).town
  for char in "1;-@[`\{\t\néı\u{212a}\u{a0}".chars {
    expect read_try(town, "A{char}B") fails BadTry.not_a_letter(char)
  }

  for char in "IOPZiopz".chars {
    expect read_try(town, "A{char}B") fails BadTry.no_such_valve(char.upper_ascii())
  }
}
