# Notes

## Open questions
- **Should a suggestion be dropped if later ones make it needless?** Each eases a shortage, whichever of those before it are taken. But if one agent is lacking from 10:00 to 10:30, the first move may free 10:05-10:25, and the next two 10:00-10:15 and 10:15-10:30. Those two are then enough alone. For now all three are suggested, as the ranking gives them.

## Rules that must always hold
1. The need is the smallest whole number of agents that meets the target under Erlang C.
2. Nobody is counted in a minute of their break or off their shift, nobody is counted twice, and everyone else is counted.
3. A moved break keeps its length, stays in its allowed window and its shift, and doesn't run into another break.
4. No suggested move creates or deepens any minute's shortage, whichever of the suggestions I take.
5. Every suggested move eases some minute's shortage.
6. The chart shades the shortages and surpluses that the numbers give, and no others. A quarter is shaded short exactly when some minute of it has fewer on duty than it needs.
7. A mistake in my files is reported with its line, and never drawn as if it were right.

## Other rules
- A quarter with no calls needs nobody. Any other needs more agents than its load in erlangs, however long callers may wait.
- A target that's met exactly is met. The share of late calls gets one part in a trillion of slack, besides the rounding of the target as it was typed, so that rounding can't decide a tie.
- The target has to be above 0% and below 100%, since no number of agents reaches 100% under the formula.
- A quarter whose calls would keep over a million agents busy is refused as a mistake.
- Days have no clock changes, so a forecast that skips or repeats an hour is refused.
- A name may have several shifts if they don't overlap. Names are compared without case, invisible characters, or the kind and number of spaces between their words, and one with nothing to see is missing.
- A break has to be inside its window, and the window inside its shift. Breaks may touch, before or after a move, but can't overlap.
- Moves are chosen one at a time. The next is the one with the most relief, which is the shortage that the earlier moves leave, added up over the forecast's minutes in which its agent comes back. Any relief counts, even if no quarter's number changes. A tie goes to the move over the fewest minutes, then to the first in the roster by row and by column, and then to the earlier time. They stop only at the limit, or when no move is left that's legal, safe and helpful.
- A move takes its agent off duty only in minutes that had a spare agent before any move, so swaps and chains of moves aren't suggested. No two moves use the same spare agent in the same minute. Minutes that are in both the old break and the new one need none.
- A break is never moved outside the forecast's hours, where the need is unknown.
- `--out` can't name one of the two input files.
- In the panel of present minus needed, every shortage and surplus is at least two pixels high, however small it is on that scale.
- A quoted cell may have several lines. But if one has a time between separators, as a row does, the cell is refused as a pair of stray quotation marks. So is a heading of several lines, if another heading is just a time or a span, or if no row has as many cells as the headings, as a spreadsheet's would.
- Cells may be separated by commas, semicolons, tabs or bars. A fraction has a point, and thousands aren't grouped. Between semicolons, a number such as 1.200 is refused, since it could be either.
- A move's times read from left to right, whatever script the name and the heading are in.
- A title or a move's caption that may be too wide for the chart is set smaller, and never shortened.
