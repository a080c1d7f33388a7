# Notes

## Open questions
None.

## Rules that must always hold
1. The need is the smallest whole number of agents that meets the target under Erlang C.
2. Nobody is counted in a minute of their break or off their shift, nobody is counted twice, and everyone else is counted.
3. A moved break keeps its length, stays in its allowed window and its shift, and doesn't run into another break.
4. No suggested move creates or deepens any minute's shortage, whichever of the suggestions I take.
5. Every suggested move eases some minute's shortage.
6. The chart shades the shortages and surpluses that the numbers give, and no others. A quarter is shaded short exactly when some minute of it has fewer on duty than it needs.
7. A mistake in my files is reported with its line, and never drawn as if it were right.
8. Nobody is asked for time outside their available hours, beyond their longest day, or when they're already working, and the total never exceeds the budget.
9. Every block of overtime covers a minute that's short, whichever moves I take.
10. Whichever moves and requests I take, no minute's shortage is created or deepened, and nobody is counted twice or on a break.
11. No request is shorter than the minimum.
12. Nobody is counted twice under spellings that the rules for names make one name.
13. A missing heading is reported at the line of the headings, and never blamed on a row.

## Other rules
- A quarter with no calls needs nobody. Any other needs more agents than its load in erlangs, however long callers may wait.
- A target that's met exactly is met. The share of late calls gets one part in a trillion of slack, besides the rounding of the target as it was typed, so that rounding can't decide a tie.
- A quarter whose calls would keep over a million agents busy is refused as a mistake.
- Days have no clock changes, so a forecast that skips or repeats an hour is refused.
- A name may have several shifts if they don't overlap. Names are compared without case, invisible or control characters, or the kind and number of spaces between their words, and one with nothing to see is missing. Tabs and line breaks are spaces. Each row's name is shown in its own spelling.
- A break has to be inside its window, and the window inside its shift. Breaks may touch, before or after a move, but can't overlap.
- Moves are chosen one at a time. The next is the one with the most relief, which is the shortage that the earlier moves leave, added up over the forecast's minutes in which its agent comes back. Any relief counts, even if no quarter's number changes. A tie goes to the move over the fewest minutes, then to the first in the roster by row and by column, and then to the earlier time. They stop only at the limit, or when no move is left that's legal, safe and helpful.
- A move takes its agent off duty only in minutes that had a spare agent before any move, so swaps and chains of moves aren't suggested. No two moves use the same spare agent in the same minute. Minutes that are in both the old break and the new one need none.
- A break is never moved outside the forecast's hours, where the need is unknown.
- Overtime is chosen after the moves, for the shortage that all of them leave, one 15-minute block at a time. A block joins the start or the end of a shift, as extended so far, even off a quarter's edge, and brings no breaks. All of it has to fit in that row's available hours, the forecast, the budget and the person's longest day. It may touch that person's other shifts and overtime, but can't overlap them.
- The next block is the one with the most relief, which is the shortage still left, added up over its minutes. A tie goes to a person who already has overtime on any row, then to the first row, and then to the earlier time. They stop when no allowed block has any relief, so a covered stretch isn't bridged.
- The first block at an end of a shift is ranked by its own relief, and brings the whole minimum with it, as blocks that run on away from the shift. They all count as overtime and as cover from then on, and the request grows a block at a time. Each end has its own minimum.
- An end is passed over, for the next best, unless all of its minimum fits as a block has to, in what's left of the budget too, and each of its blocks has a minute that's short after the moves. That minute may be one that other requests already cover.
- The blocks at one end of a shift make one request. Requests are in the order of their starts, and then of their rows.
- A move or a block stays suggested even if later ones make it needless.
- Available hours last a day at most, so 00:00-24:00 doesn't contain the shift 22:00-06:00, and is refused there.
- With a budget above 0, the chart has "Suggested overtime", even if the budget is too small for a request. A lane shows only what's inside the forecast, so a shift that just touches its edge has no bar.
- The agents panel marks a quarter after overtime only if its number differs from the one after the moves, and the legend names the mark only if there is one. The shading, the summary and the tooltips describe the roster as written.
- In the list, line breaks and tabs in a name or a heading become a space, and other control characters are left out. If the chart can't be saved, no list is printed.
- `--out` can't name one of the two input files.
- In the panel of present minus needed, every shortage and surplus is at least two pixels high, however small it is on that scale.
- A quoted cell may have several lines. But if one has a time between separators, as a row does, the cell is refused as a pair of stray quotation marks. So is a heading of several lines, if another heading is just a time or a span, or if no row has as many cells as the headings, as a spreadsheet's would.
- Above the headings, a row is empty if it's empty with any of the four separators. If no separator gives both headings, the one that gives the most says which is missing. If a stray quotation mark or carriage return keeps that row from being read at all, both are named. A row that lacks the headings' separator is reported at its own line.
- A fraction has a point, and thousands aren't grouped. Between semicolons, a number such as 1.200 is refused, since it could be either.
- A caption's times read from left to right, whatever script the name and the heading are in. In the list, the invisible mark that does this follows only words in a right-to-left script.
- A title or a caption that may be too wide for the chart is set smaller, and never shortened.
