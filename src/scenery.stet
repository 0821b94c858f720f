// Houses and trees for the blocks between the mains. They're pale, so that nobody takes one for a
// marked building, and they stay within 20 units of a block's middle, clear of pipes and valves.
import markup
import random { Rng }
import ./art
import ./town { Spot, Town }

const roofs: List<Text> = ["#e3c2b2", "#d3ccc4", "#e6d2ab"]

// Returns pictures for the blocks to the south-east of these spots.
pub fn blocks(town: Town, seed: Int) -> List<(Spot, Html)> {
  var rng = random.new(seed), pictures = List<(Spot, Html)>()
  for spot in town.spots() {
    if has_room(town, spot) { pictures.push((spot, any_block(edit rng))) }
  }

  pictures
}

// A landmark and its name spread into the four blocks around it.
fn has_room(town: Town, spot: Spot) -> Bool {
  if spot.column == town.columns - 1 or spot.row == town.rows - 1 { return false }
  not town.spots_with(site => site.is_landmark()).any(landmark => {
    landmark.column - spot.column is 0 | 1 and landmark.row - spot.row is 0 | 1
  })
}

fn any_block(edit rng: Rng) -> Html {
  roof = roofs[rng.below(roofs.size)]
  parts: List<Html> = match rng.below(7) {
    0 => [house(0, 0, roof)]
    1 | 2 => [tree(12, -5), house(-6, 4, roof)]
    3 => [tree(-12, -4), house(6, 3, roof)]
    4 => [house(-8, -8, roof), house(8, 9, roof)]
    5 => [flats(roof)]
    else => [tree(-10, -6), tree(10, -3), tree(-1, 9)]
  }

  "{parts}"
}

fn house(x: Int, y: Int, roof: Str) -> Html {
  art.placed(x, y, """
    <path d='M-9 10V-1H9V10Z' fill='#e9e1cd'/><path d='M-12 0 0-11 12 0Z' fill='{roof}'/>
    <path d='M-2 10V3H3V10Z' fill='{art.ground}'/>
    """)
}

fn flats(wall: Str) -> Html {
  """
    <path d='M-14 16V-16H14V16Z' fill='{wall}' opacity='0.75'/>
    <path d='M-10-9H10M-10 0H10M-10 9H10' stroke='{art.ground}' stroke-width='5' stroke-dasharray='4'/>
    """
}

fn tree(x: Int, y: Int) -> Html {
  art.placed(
    x,
    y,
    "<path d='M0 0V10' stroke='#d3c4a8' stroke-width='3'/><circle cy='-3' r='8' fill='#cbdeb8'/>",
  )
}
