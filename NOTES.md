# Notes

## Open questions about the spec
- **Which valves are "the nearest ones"?** They can't be the first valve on every pipe out of the
  burst, if the mistake is to fail outright. That fence dries the least of the town that any answer
  can, so it works whenever anything does, and is only wasteful. We take the nearest ones to be the
  valves closest to the burst on the paper, as many as the answer has. The key covers both readings.
- **Should the sheet say how many valves it takes?** We assume so, since a visitor at home can't
  otherwise tell when to stop looking.

## Rules that must always hold
1. With the answer's valves closed, no open path joins the burst to a reservoir.
2. With the answer's valves closed, every marked building still has an open path to a reservoir.
3. No smaller set of valves works, and no other set of the same size does.
4. Closing the nearest valves is a mistake, and the key shows a real path by which the water still
   gets to the burst.
5. The picture is the puzzle: pipes that cross without joining can't be taken for pipes that join,
   and the key colors a pipe wet exactly when water reaches it.
6. The same seed and level always give the same town, so a key printed later fits its sheet.
