import ./canvas
import ./looks

const frame = Frame { x: 0, y: 0, width: 500, height: 500 }

// Each of the two mains can have a valve just before the crossing, just after it, or not at all.
test "a crossing is unmistakable, whichever valves are beside it" {
  set_time_limit(120s)
  crossing = Spot { column: 2, row: 2 }
  valves = [(2, each(0, 1, 2)), (each(0, 1, 2), 2)]
  var town = Town.grid(5, 5)
  town.mains.retain(main => if main.runs_east() {
    main.from.row == 2
  } else {
    main.from.column == 2
  })

  town.set_site(crossing, :crossing)
  town.set_site(Spot { column: 0, row: 2 }, :reservoir)
  town.set_site(Spot { column: 2, row: 4 }, :burst)
  for edit main in town.mains {
    start = (main.from.column, main.from.row)
    main.has_valve = main.touches(crossing) and start == valves[Int(main.runs_east())]
  }

  // The valves are only drawn closed, so that each main keeps one color.
  network = town.network()
  closed: List<Size> = if each(false, true) { network.valves() } else { [] }
  svg = Scene { town, seed: 1, closed, flow: network.flow([]) }.draw(frame).xml()
  Point { x, y } = position(crossing)
  looks.expect_clear_hop(canvas.paint(svg), (x, y), art.dry_pipe, art.wet_pipe)
}
