# Reviews

## 2027-01-08, of e75943e (after `--stuck`)
**No bug found.**

### What I tried
- Seeds 5000 to 5499 at each level, with no valve stuck and with each in turn. A separate checker
  read the pipes back from the SVG and solved each town itself. It agreed with all 3,457 refusals
  and 156,258 sheets, keys and marks: the answer, the blanks, the sentences, the wet and dry pipes,
  the leak's path and the hints. A throwaway caller made those pages, and a sample of 151 matched
  the built command. The slowest town took 8 s.
- 120 pages and marks without `--stuck` are the same as before that ticket.
- In Chromium, with some pages in gray and some in DejaVu Sans: the largest answer found (12 valves,
  `5481 -l hard -s G`), a try of every letter, and stuck valves beside hops, the burst and the leak.
- Odd seeds and letters (empty, accented, control and invalid bytes, a try of 125 KB), and options
  given twice. Saving through a link, to a pipe, to a folder, twice at once, and cut short. A failed
  save or a refused letter leaves the old file as it was.

### For the owner to decide
Each follows README.md or NOTES.md, but could trip up a guide or a visitor. The worst is first.
1. **Forgetting `--stuck` gives the wrong key or mark, with no warning.** The corner of the sheet
   from `12 --stuck U` says only "Puzzle 12, medium". From that, `12 --try GLMU` says "That is the
   answer!", though on that sheet the burst still runs. Should the corner name the stuck valve?
2. **Closing the nearest valves can be right, through a tie.** For `5000 -l easy -s G`, the answer
   is C, E, H and K. Those are the three nearest, and one of the two that tie for fourth (D and K).
   So a visitor who closes the nearest four may well be right, while the key asks "Why not the
   nearest valves?". That's so for 428 of 2,543 new answers. Should a tie be refused too?
3. **More than half of an answer's valves can't be stuck** (3,457 of 6,000), such as `12 -s L`.
   This is the open question in NOTES.md. Every refusal's reason was true.
4. **The key can mention the stuck valve while its arrows go another way.** For
   `5001 -l easy -s E`, it says "follow the arrows. E is stuck open, so the water has to be stopped
   farther out", but the arrows pass D, A and B, and not E. Both sentences are true, but they read
   as one reason. That's so for 2,708 of 24,543 keys with a stuck valve.
5. **A try can be misread, and only its first line shows it.** `12 --try 'G, L, M and U'`, the
   answer as the key words it, also closes A, N and D, and is told that it cuts off the bakery.
   `12 -t GL -t MU` closes only M and U. Should these be refused?
