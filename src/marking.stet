// Judges a visitor's try, and picks a hint for it.
import ./lettering
import ./network { Network, Trail, path_supplies }
import ./puzzle { Puzzle }
import ./route
import ./solver { includes, is_only_answer, is_valve_set, works }

// A try that works with too many valves holds those that could each be opened alone.
pub type Verdict = the_answer | too_many(spare: List<Size>) | not_yet

pub type Hint = close(Size) | open(Size)

pub data Mark {
  closed: List<Size>,
  stuck: Size?,        // The stuck valve, if the try named it.
  route: List<Size>?,  // Its mains lead back from the burst. There's none if the burst is dry.
  verdict: Verdict,
  hint: Hint?,
}

spec fn is_same_set(one: [Size], other: [Size]) -> Bool {
  includes(one, other) and includes(other, one)
}

pub fn judge(puzzle: Puzzle, tried: [Size]) -> Mark {
  proved require is_valve_set(puzzle.town.network(), tried)

  // The try closes all that it names but a stuck valve, and is judged by what it closes.
  claim result.closed == tried.filter(valve => puzzle.stuck != valve)
  claim every valve: Size {
    (result.stuck == valve) == (puzzle.stuck == valve and tried.has(valve))
  }

  spec pipework = puzzle.network()
  claim if puzzle.stuck is some(valve) { not result.closed.has(valve) }
  claim (result.route is none) == not pipework.is_supplied(result.closed, pipework.burst)
  claim if result.route is some(path) {
    route.is_route(pipework, lettering.by_main(puzzle.town), result.closed, path)
  }

  claim is_true_verdict(pipework, puzzle.findings.answer, result.closed, result.verdict)
  claim leads_to(puzzle.findings.answer, result.closed, result.hint)

  closed = tried.filter(valve => puzzle.stuck != valve)
  network = puzzle.network()
  letters = lettering.by_main(puzzle.town)
  answer = puzzle.findings.answer
  path = route.find(network, letters, closed)
  Mark {
    closed,
    stuck: tried.first_where(valve => puzzle.stuck == valve),
    route: path,
    verdict: verdict(network, answer, closed),
    hint: hint(network, letters, answer, closed, path),
  }
}

fn does_work(network: Network, closed: [Size]) -> Bool {
  proved require solver.are_valves(network, closed)
  claim result == works(network, closed)

  flow = network.flow(closed)
  not flow.is_wet(network.burst) and network.buildings.all(place => flow.is_wet(place))
}

spec fn is_true_verdict(
  network: Network,
  answer: [Size],
  closed: [Size],
  verdict: Verdict,
) -> Bool {
  match verdict {
    :the_answer => is_same_set(answer, closed)
    :not_yet => not works(network, closed) and not is_same_set(answer, closed)
    :too_many(spare) => works(network, closed)
      and closed.size > answer.size
      and not is_same_set(answer, closed)
      and every valve: Size { spare.has(valve) == is_spare(network, closed, valve) }
  }
}

spec fn is_spare(network: Network, closed: [Size], valve: Size) -> Bool {
  closed.has(valve) and works(network, closed.filter(other => other != valve))
}

fn spare_valves(network: Network, closed: [Size]) -> List<Size> {
  proved require solver.are_valves(network, closed)
  claim every valve: Size { result.has(valve) == is_spare(network, closed, valve) }

  var spare = List<Size>()
  for done, valve in closed {
    invariant every each: Size {
      spare.has(each) == (closed[..done].has(each) and is_spare(network, closed, each))
    }

    if does_work(network, closed.filter(other => other != valve)) { spare.push(valve) }
  }

  spare
}

fn verdict(network: Network, answer: [Size], closed: [Size]) -> Verdict {
  proved require is_only_answer(network, answer), is_valve_set(network, closed)
  claim is_true_verdict(network, answer, closed, result)

  if closed.all(valve => answer.has(valve)) and answer.all(valve => closed.has(valve)) {
    return :the_answer
  }

  if not does_work(network, closed) { return :not_yet }
  :too_many(spare_valves(network, closed))
}

// Whether a hint sets one valve as the answer has it, and there's one until the try is the answer.
// No later hint can touch that valve again, and so the hints run out, at the answer.
spec fn leads_to(answer: [Size], closed: [Size], hint: Hint?) -> Bool {
  match hint {
    none => is_same_set(answer, closed)
    some(:close(valve)) => answer.has(valve) and not closed.has(valve)
    some(:open(valve)) => closed.has(valve) and not answer.has(valve)
  }
}

fn hint(
  network: Network,
  letters: [u8],
  answer: [Size],
  closed: [Size],
  leak: List<Size>?,
) -> Hint? {
  proved require is_only_answer(network, answer), is_valve_set(network, closed)
  proved require match leak {
    some(path) => network.is_open_path(closed, path, network.burst)
    none => not network.is_supplied(closed, network.burst)
  }

  claim leads_to(answer, closed, result)

  if leak is some(path) {
    // The answer dries the burst, so it has a valve on every path there.
    proof path_supplies(network, answer, path, network.burst)
    return :close(try path.first_where(pipe => answer.has(pipe)))
  }

  // A part of the answer leaves every building wet, so if it dried the burst it would work too.
  proof if includes(answer, closed) { only_the_whole_answer_dries(network, answer, closed) }
  :open(try closed.filter(valve => not answer.has(valve)).min_by(valve => letters[valve]))
}

proof fn only_the_whole_answer_dries(network: Network, answer: [Size], part: [Size]) {
  require is_only_answer(network, answer), is_valve_set(network, part), includes(answer, part)
  require not network.is_supplied(part, network.burst)
  claim includes(part, answer)

  // The part works and is no larger than the answer, which has no rival.
  prove works(network, part)

  pigeonhole(part, valve => valve, answer)
}
