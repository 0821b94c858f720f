# Notes

## Rules that must always hold
With a valve stuck, these hold for the valves that can be closed. A stuck valve that would break one
of the first three is refused.

1. With the answer's valves closed, no open path joins the burst to a reservoir, and every marked
   building still has one.
2. No smaller set of valves works, and no other set of the same size does.
3. Closing the nearest valves is a mistake: they're never the answer, however a tie in distance is
   broken. The key shows a real path by which the water still gets to the burst, and its words point
   only to what's on that map.
4. Nobody closes a stuck valve: no answer, mistake or hint does, and naming it in a try never
   changes where the water goes.
5. The picture is the puzzle: pipes that cross without joining can't be taken for pipes that join,
   and a key or a mark colors a pipe wet exactly when water reaches it.
6. A seed's town never changes at any level, so a key or a mark printed later fits its sheet. That's
   why pages have no edition number.
7. A page's corner says all that's needed to make its key: the seed, the level and any stuck valve.
8. Every line of a mark is true of the sheet's town, and its map shows the same. The answer, typed
   just as the key lists it, is marked as the answer, and no other set ever is.
9. From any try, following the hints reaches the answer, and never touches a valve twice. Nothing
   else on a mark with a hint names a valve to open or close.
10. Without `--hint`, nothing on a mark but its lines points to the answer.

## Other rules
### The town, with no valve stuck
- The nearest valves are those closest to the burst in a straight line on the paper.
- Each valve of the fence holds back some water.
- A crossing always matters: with the answer closed, a wet pipe crosses a dry one.
- Every main is on a loop, apart from the one that leads to each reservoir and building. That one
  has no valve.
- A main has at most one valve from one junction to the next.

### The key, with a valve stuck
- The nearest valves are the same ones, less the stuck one.
- If the stuck valve is in the fence, the key says that the water has to be stopped farther out,
  whether or not the path that it draws passes that valve. If the fence has become the answer, it
  says that.
- If the shortcut needs the stuck valve, the key shows another set, no larger than the answer, that
  dries the burst and a building. If there's none, it shows how the water gets past the rest of the
  shortcut, through the stuck valve.

### A mark
- A mark's route may start at any reservoir. If several pass the fewest valves, it's the one whose
  letters, from reservoir to burst, come first in the alphabet. Of the paths through just those
  valves, the map draws a shortest. So it may differ from the key's path for the same valves, which
  is a shortest of all.
- A mark lists valves and buildings alphabetically, except for the route's valves.
- While the burst runs, the hint is to close the last of the answer's valves on the route. Once it's
  dry, the hint is to open the alphabetically first closed valve that isn't in the answer.

### The pages
- Valves are lettered in reading order, with no I or O.
- A stuck valve is a ragged, rust-colored disk with a dark letter, which prints as a middle gray.
- A hop arches to the north, unless there's a valve just north of it. Then it arches to the south,
  so that the lower pipe shows on both sides.
- The leak's arrows point toward the burst. A main with a valve has none, and nor has a reservoir's.
  An arrow is at the very middle of its main, unless a hop arches toward it. Then it stands back by
  6 units, of which a block has 80, so that the lower pipe shows between them.
- If the map of the nearest valves has no room for an arrow, the key says "follow the path" in place
  of "follow the arrows".
- More than five blanks for the answer go in two rows.
- The SVG's own title, which a browser shows on its tab, names the puzzle as the corner does.

### The command line
- Only commas and plain spaces separate a try's words, so a tab or an accented letter is refused.
  The message names the first character that's wrong, and gives a letter as a capital.
- An option that takes a value is refused even if it's given the same one twice, and the message
  names it. One that takes none, such as `--key`, may be repeated.
