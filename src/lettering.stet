// Each valve's letter, and which valves someone means by the letters that they type.
import ./solver { is_valve_set }
import ./town { Town }

// I and O would pass for digits.
const alphabet = "ABCDEFGHJKLMNPQRSTUVWXYZ"

// Returns each main's letter, or a space if it has no valve. Valves are lettered in reading order,
// so that their letters give nothing away.
pub fn by_main(town: Town) -> List<u8> {
  var valves = List<(Int, Int, Size)>()
  for index, main in town.mains {
    if main.has_valve {
      valves.push((main.from.row + main.to.row, main.from.column + main.to.column, index))
    }
  }

  var letters = List<u8>.filled(town.mains.size, ' ')
  for rank, (_, _, valve) in valves.sorted() { letters[valve] = alphabet[rank] }
  letters
}

// Returns these valves' letters, in the same order.
pub fn spelled(town: Town, valves: [Size]) -> List<Text> {
  letters = by_main(town)
  valves.map(valve => Char(letters[valve]).text())
}

pub fn letter(town: Town, valve: Size) -> Text { spelled(town, [valve])[0] }

// Returns the valve that a letter from A to Z names, in either case.
fn find_valve(letters: [u8], typed: Char) -> Size? {
  letters.find_where(own => Char(own) == typed.upper_ascii())
}

pub table BadLetter | reason: LogLine {
  not_one_letter    | "it has to be a single letter from A to Z"
  no_such_valve     | "this map has no such valve"
}

// Returns the valve that a single letter names.
pub fn read_one(town: Town, typed: Str) -> Size {
  if typed.size != 1 or not typed[0].is_letter() { fail BadLetter.not_one_letter }
  find_valve(by_main(town), Char(typed[0])) else fail BadLetter.no_such_valve
}

pub type BadTry = not_a_letter(Char) | no_such_valve(Char)

pub fn BadTry.reason(self) -> LogLine {
  match self {
    :not_a_letter(char) =>
      "--try takes only the letters A to Z, commas and spaces, and not {char.text()}"
    :no_such_valve(capital) => "this map has no valve {capital.text()}"
  }
}

const separators = ascii_set(", ")

// Leaves out a try's commas and spaces, and each "and" that has one of those on both sides.
fn without_separators(typed: Str) -> Text {
  words = typed.split_in(separators)
  var kept = ""
  for index, word in words {
    is_joiner = 0 < index < words.size - 1 and word.equals_no_case_ascii("and")
    if not is_joiner { kept.add(word) }
  }

  kept
}

// Returns the valves that a try such as "u, m l,Gg" or "B, K and M" names.
pub fn read_try(town: Town, typed: Str) -> List<Size> {
  claim if succeeds { is_valve_set(town.network(), result) }

  letters = by_main(town)
  kept = without_separators(typed)
  var named = List<Size>()
  for char in kept.chars {
    if char.upper_ascii() is not 'A'..='Z' { fail BadTry.not_a_letter(char) }
    valve = find_valve(letters, char) else fail BadTry.no_such_valve(char.upper_ascii())
    _ = named.push_unique(valve)
  }

  town.network().valves().filter(valve => named.has(valve))
}
