# Notes

## Open questions about the spec
None.

## Rules that must always hold
1. With the answer's valves closed, no open path joins the burst to a reservoir.
2. With the answer's valves closed, every marked building still has an open path to a reservoir.
3. No smaller set of valves works, and no other set of the same size does.
4. Closing the nearest valves is a mistake, and the key shows a real path by which the water still
   gets to the burst. Its words point only to what's on that map.
5. The picture is the puzzle: pipes that cross without joining can't be taken for pipes that join,
   and a key or a mark colors a pipe wet exactly when water reaches it.
6. A seed's town never changes at any level, so a key or a mark printed later fits its sheet. That's
   why pages have no edition number. Every sheet and key also stays exactly as it is.
7. Every line of a mark is true of the sheet's town, and its map shows the same. Only the one answer
   is ever called the answer.
8. From any try, following the hints reaches the answer, and never touches a valve twice. Nothing
   else on a mark with a hint names a valve to open or close.
9. Without `--hint`, nothing on a mark but its lines points to the answer.
10. Nobody closes a stuck valve: no answer, mistake or hint does, and naming it in a try never
    changes where the water goes. The rules above hold for the valves that can be closed.
11. Without `--stuck`, every page and every line stays exactly as it is.
12. The answer's valves, typed as a try just as the key lists them, are marked as the answer.
13. A page's corner says all that's needed to make its key: the seed, the level and any stuck valve.
14. The answer is never the valves nearest the burst that can be closed, however a tie in distance
    is broken. A stuck valve that would break this, or rules 1 to 3, is refused.

## Other rules
- The sheet says how many valves it takes.
- The nearest valves are those closest to the burst in a straight line on the paper, as many as the
  answer has. Each is less than two blocks from the burst, and the next valve is at least a quarter
  as far again as any of them.
- The nearest valves seem to surround the burst: some lie to its north, south, east and west. Each
  is the first valve on a way out of it, and there are only one or two such valves besides.
- Each valve of that fence of first valves holds back some water, and at least two of the answer's
  valves lie beyond it.
- The buildings always matter: some set no larger than the answer dries the burst and a building.
- A crossing always matters: with the answer closed, a wet pipe crosses a dry one.
- Every main is on a loop, apart from the one that leads to each reservoir and building. That one
  has no valve.
- A main has at most one valve from one junction to the next.
- A hop arches to the north, unless there's a valve just north of it. Then it arches to the south,
  so that the lower pipe shows on both sides.
- The leak's arrows point toward the burst. A main with a valve has none, and nor has a reservoir's.
  An arrow is at the very middle of its main, unless a hop arches toward it. Then it stands back by
  6 units, of which a block has 80, so that the lower pipe shows between them.
- Valves are lettered in reading order, with no I or O.
- A seed is any 64-bit whole number.
- A mark's route is the open path from any reservoir that passes the fewest valves. In a tie, it's
  the one whose letters, from reservoir to burst, come first in the alphabet. Of the paths through
  just those valves, the map draws a shortest. So it may differ from the key's path for the same
  valves, which is a shortest of all.
- A mark lists valves and buildings alphabetically, except for the route's valves.
- While the burst runs, the hint is to close the last of the answer's valves on the route. Once it's
  dry, the hint is to open the alphabetically first closed valve that isn't in the answer.
- Only commas and plain spaces separate a try's words, so a tab or an accented letter is refused.
  The message names the first character that's wrong, and gives a letter as a capital.
- The SVG's own title, which a browser shows on its tab, names the puzzle as the corner does.
- A stuck valve is a ragged, rust-colored disk with a dark letter, which prints as a middle gray.
- The rules above on the nearest valves, the fence, the buildings and the crossings are about the
  town with no valve stuck. With one stuck, the key's mistakes change only as they must:
  - The nearest valves are the same ones, less the stuck one.
  - If the stuck valve is in the fence, the key says that the water has to be stopped farther out.
    If the fence has become the answer, it says that.
  - If the second mistake needs the stuck valve, the key shows another set, no larger than the
    answer, that dries the burst and a building. If there's none, it shows how the water gets past
    the rest of the usual set, through the stuck valve.
- An option that takes a value is refused even if it's given the same one twice. One that takes
  none, such as `--key`, may be repeated.
- More than five blanks for the answer go in two rows.
