// The small pictures on a map. Each is drawn around (0, 0), in units of which a block has 80.
import markup
import ./town { Building }

pub const ink = "#22303c"
pub const ground = "#f7f4ea"
pub const water = "#1c8be0"
pub const alarm = "#c42818"

// The key's two colors differ in lightness, so that they still work when it's printed in gray.
pub const wet_pipe = "#1579d0"
pub const dry_pipe = "#fff1cf"
pub const plain_pipe = "#a9d3f0"
pub const leak_path = "#ffab2e"

pub fn placed(x: Int, y: Int, picture: Html) -> Html {
  "<g transform='translate({x} {y})'>{picture}</g>\n"
}

pub fn junction() -> Html { "<circle class='junction' r='10' fill='{ink}'/>" }

pub fn valve(letter: Str) -> Html {
  """
    <g class='valve'><circle r='14' fill='#fff' stroke='{ink}' stroke-width='3'/>
    <text y='6' font-size='17' font-weight='bold' text-anchor='middle' fill='{ink}'>{letter}</text></g>
    """
}

pub fn closed_valve(letter: Str) -> Html {
  """
    <g class='valve closed'><rect x='-16' y='-16' width='32' height='32' rx='5' fill='{alarm}' stroke='{ink}' stroke-width='2'/>
    <text y='8' font-size='23' font-weight='bold' text-anchor='middle' fill='#fff'>{letter}</text></g>
    """
}

// In gray, the rust is halfway between an open valve's white and a closed one's dark. Its drips
// hang clear of its pipe, so that a hop or the leak's band still shows beside it.
pub fn stuck_valve(letter: Str) -> Html {
  """
    <g class='valve stuck'><path d='{corroded}' fill='#e39d5b' stroke='{ink}' stroke-width='2' stroke-linejoin='round'/>
    <path d='{pits}' fill='none' stroke='#6b300f' stroke-width='3.5' stroke-linecap='round'/>
    <text y='6' font-size='17' font-weight='bold' text-anchor='middle' fill='{ink}'>{letter}</text></g>
    """
}

const corroded = "M-2-15 4-15 6-12 11-14 15-9 13-5 15-2 15 5 13 8 14 18 11 21 8 18 7 13 3 15-3 15-5 13-7 17-10 18-12 15-11 10-15 7-15 1-13-2-15-6-12-13-6-12Z"
const pits = "M-10-9-9-9M0-11H2M10-9 11-8M-11 4V5M11 2V3M10 10 11 16M-2 11H0M-8 11V13"

const star = "M0-20 6-12 18-19 13-6 21 0 12 6 19 18 6 13 0 21-6 12-18 19-13 6-21 0-12-6-19-18-6-13Z"

pub fn burst() -> Html {
  """
    <g class='burst' stroke='{ink}' stroke-width='2' stroke-linejoin='round'>
    <path d='{star}' fill='#ffcf33'/>
    <path d='M0-11C4-5 7-2 7 3A7 7 0 0 1-7 3C-7-2-4-5 0-11Z' fill='{water}'/></g>
    """
}

pub fn dry_burst() -> Html {
  "<path class='burst' d='{star}' fill='{dry_pipe}' stroke='{ink}' stroke-width='2' stroke-linejoin='round'/>"
}

pub fn reservoir() -> Html {
  """
    <g class='reservoir' stroke-linecap='round'>
    <rect x='-31' y='-23' width='62' height='46' rx='16' fill='#d5dadd' stroke='{ink}' stroke-width='2.5'/>
    <rect x='-25' y='-17' width='50' height='34' rx='11' fill='{water}'/>
    <path d='M-16-6q4-5 8 0t8 0 8 0 8 0M-16 6q4-5 8 0t8 0 8 0 8 0' fill='none' stroke='#fff' stroke-width='2.5'/></g>
    """
}

pub fn building(kind: Building) -> Html {
  picture: Html = match kind {
    :hospital => """
      <path d='M-28 22V-10H-15V-23H15V-10H28V22Z' fill='#fff'/>
      <path d='M0-17V-1M-8-9H8' stroke='{alarm}' stroke-width='6'/>
      <path d='M-6 22V8H6V22ZM-22-2h8v8h-8ZM14-2h8v8h-8Z' fill='#bfe3f7'/>
      """
    :school => """
      <path d='M-27 22V-3H27V22Z' fill='#f6c667'/>
      <path d='M-30-3-24-13H24L30-3Z' fill='#b5573a'/>
      <path d='M-11 22V-14L0-24 11-14V22Z' fill='#fbe3ab'/>
      <circle cy='-7' r='6' fill='#fff'/>
      <path d='M0-11V-7H3' fill='none' stroke-width='1.5'/>
      <path d='M-5 22V8H5V22ZM-22 4h6v9h-6ZM16 4h6v9h-6Z' fill='#fff'/>
      """
    :fire_station => """
      <path d='M-28 22V-11H12V-17L20-24 28-17V22Z' fill='#de5a48'/>
      <path d='M-22 22V4q0-6 6-6t6 6V22ZM-4 22V4q0-6 6-6t6 6V22ZM17-12h6v9h-6Z' fill='#fff'/>
      """
    :bakery => """
      <path d='M-25 22V-12H25V22Z' fill='#f3d9c0'/>
      <path d='M-17-12q0-11 17-11t17 11Z' fill='#d99a4e'/>
      <path d='M-28 1-25-10H25L28 1Z' fill='#fff'/>
      <path d='M-18-9V0M-6-9V0M6-9V0M18-9V0' stroke='#d9608c' stroke-width='6'/>
      <path d='M-19 7H2V16H-19ZM9 22V7H19V22Z' fill='#fff'/>
      """
  }

  "<g class='building' stroke='{ink}' stroke-width='2' stroke-linejoin='round'>{picture}</g>"
}

pub fn caption(words: Str) -> Html {
  "<text font-size='14' font-weight='bold' text-anchor='middle' fill='{ink}'>{words}</text>"
}

// A tick for a building that has water, or a cross for one that hasn't.
pub fn supply_badge(is_wet: Bool) -> Html {
  if is_wet {
    """
      <g class='supplied'><circle r='10' fill='#24843f' stroke='#fff' stroke-width='2'/>
      <path d='M-5 0-1 4 5-4' fill='none' stroke='#fff' stroke-width='3'/></g>
      """
  } else {
    """
      <g class='cut-off'><circle r='17' fill='{alarm}' stroke='#fff' stroke-width='3'/>
      <path d='M-8-8 8 8M-8 8 8-8' stroke='#fff' stroke-width='5'/></g>
      """
  }
}

pub fn arrow(degrees: Int) -> Html {
  "<path d='M-11-13 11 0-11 13Z' transform='rotate({degrees})' fill='#fff' stroke='{ink}' stroke-width='3' stroke-linejoin='round'/>"
}

pub fn leak_band(path: Str) -> Html {
  "<path d='{path}' fill='none' stroke='{leak_path}' stroke-width='36' stroke-linejoin='round'/>"
}
