# Notes

## Open questions about the spec
- **Which valves are "the nearest ones"?** They can't be the first valve on every pipe out of the
  burst, if the mistake is to fail outright. That fence dries the least of the town that any answer
  can, so it works whenever anything does, and is only wasteful. We take the nearest ones to be the
  valves closest to the burst on the paper, as many as the answer has. The key covers both readings.
  Measured along the pipes instead, another valve is nearer in about a quarter of the puzzles.
- **Should the sheet say how many valves it takes?** We assume so, since a visitor at home can't
  otherwise tell when to stop looking.
- **Should a page say which edition of the program made it?** It gives just the seed and level, so
  if a later change moves a town, nothing but the map shows that a new key doesn't fit an old sheet.
  We assume that towns never change. The alternative is an edition number beside the seed.

## Rules that must always hold
1. With the answer's valves closed, no open path joins the burst to a reservoir.
2. With the answer's valves closed, every marked building still has an open path to a reservoir.
3. No smaller set of valves works, and no other set of the same size does.
4. Closing the nearest valves is a mistake, and the key shows a real path by which the water still
   gets to the burst.
5. The picture is the puzzle: pipes that cross without joining can't be taken for pipes that join,
   and the key colors a pipe wet exactly when water reaches it.
6. The same seed and level always give the same town, so a key printed later fits its sheet.

## Other rules
- "Nearest" is in a straight line on the paper. Each of the nearest valves is less than two blocks
  from the burst, and the next valve is at least a quarter as far again as any of them.
- The nearest valves seem to surround the burst: some lie to its north, south, east and west. Each
  is the first valve on a way out of it, and there are only one or two such valves besides.
- Each valve of that fence of first valves holds back some water, and at least two of the answer's
  valves lie beyond it.
- The buildings always matter: some set no larger than the answer dries the burst and a building.
- A crossing always matters: with the answer closed, a wet pipe crosses a dry one.
- Every main is on a loop, apart from the one that leads to each reservoir and building. That one
  has no valve.
- A main has at most one valve from one junction to the next.
- A hop arches to the north, unless there's a valve just north of it. Then it arches to the south,
  so that the lower pipe shows on both sides.
- The leak's arrows point toward the burst. A main with a valve has none, and nor has a reservoir's.
  An arrow stands back from a hop's arch, so that the lower pipe shows between them.
- Valves are lettered in reading order, with no I or O.
- A seed is any 64-bit whole number. A change to the layout, the adjusting or the solver's order can
  change every seed's puzzle, and then sheets that are already printed need the old program.
