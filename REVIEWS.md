# Reviews

## 2027-01-08, of e75943e (after `--stuck`)
**No bug found.**

### What I tried
- Seeds 5000 to 5499 at each level, with no valve stuck and with each in turn. A separate checker
  read the pipes back from the SVG and solved each town itself. It agreed with all 3,457 refusals
  and 156,258 sheets, keys and marks: the answer, the blanks, the sentences, the wet and dry pipes,
  the leak's path and the hints. A throwaway caller made those pages, and a sample of 151 matched
  the built command. The slowest town took 8 s.
- 120 pages and marks without `--stuck` are the same as before that ticket.
- In Chromium, with some pages in gray and some in DejaVu Sans: the largest answer found (12 valves,
  `5481 -l hard -s G`), a try of every letter, and stuck valves beside hops, the burst and the leak.
- Odd seeds and letters (empty, accented, control and invalid bytes, a try of 125 KB), and options
  given twice. Saving through a link, to a pipe, to a folder, twice at once, and cut short. A failed
  save or a refused letter leaves the old file as it was.

### For the owner to decide
Each follows README.md or NOTES.md, but could trip up a guide or a visitor. The worst is first.
1. **Forgetting `--stuck` gives the wrong key or mark, with no warning.** The corner of the sheet
   from `12 --stuck U` says only "Puzzle 12, medium". From that, `12 --try GLMU` says "That is the
   answer!", though on that sheet the burst still runs. Should the corner name the stuck valve?
2. **Closing the nearest valves can be right, through a tie.** For `5000 -l easy -s G`, the answer
   is C, E, H and K. Those are the three nearest, and one of the two that tie for fourth (D and K).
   So a visitor who closes the nearest four may well be right, while the key asks "Why not the
   nearest valves?". That's so for 428 of 2,543 new answers. Should a tie be refused too?
3. **More than half of an answer's valves can't be stuck** (3,457 of 6,000), such as `12 -s L`.
   This is the open question in NOTES.md. Every refusal's reason was true.
4. **The key can mention the stuck valve while its arrows go another way.** For
   `5001 -l easy -s E`, it says "follow the arrows. E is stuck open, so the water has to be stopped
   farther out", but the arrows pass D, A and B, and not E. Both sentences are true, but they read
   as one reason. That's so for 2,708 of 24,543 keys with a stuck valve.
5. **A try can be misread, and only its first line shows it.** `12 --try 'G, L, M and U'`, the
   answer as the key words it, also closes A, N and D, and is told that it cuts off the bakery.
   `12 -t GL -t MU` closes only M and U. Should these be refused?

## 2027-01-08, of a00ded8 (a second look)
**One small bug found.** I found no wrong answer, verdict or color.

### The bug
**A key can say "follow the arrows" under a map that has none.**
- **Input:** `28 --stuck M --key`. Also `38 -l easy -s H -k` and `13 -l hard -s U -k`.
- **Right answer:** the words under "Why not the nearest valves?" point to something on that map.
  It's how the key shows why the mistake fails (SPEC.md, and rule 4 of NOTES.md). Every key that I
  made with no valve stuck has an arrow there.
- **What it did:** it says "Close L, N and Q, and the water still finds a way in: follow the
  arrows", but the page's only arrow is the legend's. The orange band is there, and is a true path,
  through A, D, E, H and M. So a reader can still work it out.
- **How often:** 57 keys from the 3,000 towns below (24 easy, 22 medium and 11 hard). Each has the
  stuck valve right beside the burst.

### What I tried
- The keys of 1,000 seeds at each level: 1 to 300, -1 to -300, dates, random 64-bit numbers, both
  ends of the range, and numbers around powers of two. A separate checker read them back and solved
  them. It agreed on the answer, the colors, the badges, the letters and the dots, and with NOTES.md
  on the nearest valves, the fence, the loops and the hops. No town came twice. The slowest took 6 s.
- Other ways that a visitor might read those maps. The answer is never the valves that are nearest
  along the pipes, even with a tie, and it never works if the hops are taken for joins.
- 300 of those keys have the same towns, answers and mistakes in the first finished build (9c21d96).
  They're also the same, byte for byte, in another locale and time zone.
- Following the hints from a random try, in 90 towns (951 marks). Each reached the answer, and none
  touched a valve twice.
- Printing a sheet, two keys and a mark to PDF in Chromium. Each is one page, on A4 and on Letter.
- About 50 slips on the command line, such as `-key`, `-t --hint`, `-o --key` and unquoted spaces.
  A full or closed standard output exits with 1, and `-o /dev/stdout >> FILE` keeps what was there.

### For the owner to decide
This follows README.md and NOTES.md. The first review's five questions still stand too.
1. **A mark's two pieces of advice can pull apart.** `1 --try FHKLNP --hint --words` ends "You could
   open F again. Hint: open K." But F is in the answer (F, H, L and U). A visitor who does both sets
   the burst running, and the hints then have to close F again. For seeds 1 to 300 at medium, I took
   the fence and one more valve. In 558 of the 3,911 such tries that work, every spare valve is one
   of the answer's. With `--hint`, should the line about spare valves be left out?
