# Notes

## Rules that must always hold
1. The need is the smallest whole number of agents that meets the target under Erlang C.
2. Whichever moves and requests I take, nobody is counted in a minute of their break, or outside their shift and overtime, and everyone else is counted. Nobody is counted twice, even under two spellings that the rules for names make one name.
3. Whichever moves and requests I take, no minute's shortage is created or deepened.
4. Every suggested move eases some minute's shortage. Every block of overtime covers a minute that's short, whichever moves I take.
5. A moved break keeps its length, stays in its allowed window and its shift, and doesn't run into another break.
6. Nobody is asked for time outside their available hours, beyond their longest day, or when they're already working. No request is shorter than the minimum, and the total never exceeds the budget.
7. The chart shades the shortages and surpluses that the numbers give, and no others. A quarter is shaded short exactly when some minute of it has fewer on duty than it needs.
8. A mistake in my files is reported with its line, and never drawn as if it were right. For a missing heading that's the line of the headings, and never a row's.

## Other rules

### The files
- Above the headings, a row is empty if it's empty with any of the four separators. If no separator gives both headings, the one that gives the most says which is missing. If a stray quotation mark or carriage return keeps that row from being read at all, both are named. A row that lacks the headings' separator is reported at its own line.
- A quoted cell may have several lines. But if one has a time between separators, as a row does, the cell is refused as a pair of stray quotation marks. So is a heading of several lines, if another heading is just a time or a span, or if no row has as many cells as the headings, as a spreadsheet's would.
- A name may have several shifts if they don't overlap. Names are compared without invisible or control characters, or the kind and number of spaces between their words, and one with nothing to see is missing. Tabs and line breaks are spaces. Each row's name is shown in its own spelling.
- A break has to be inside its window, and the window inside its shift. Breaks may touch, before or after a move, but can't overlap.
- Available hours last a day at most, so 00:00-24:00 doesn't contain the shift 22:00-06:00, and is refused there.

### The need
- A quarter with no calls needs nobody.
- A target that's met exactly is met. The share of late calls gets one part in a trillion of slack, besides the rounding of the target as it was typed, so that rounding can't decide a tie.

### The moves
- The next move is the one with the most relief, which is the shortage that the earlier moves leave, added up over the forecast's minutes in which its agent comes back. A tie goes to the move over the fewest minutes, then to the first in the roster by row and by column, and then to the earlier time.
- No two moves use the same spare agent in the same minute. Minutes that are in both the old break and the new one need none.

### The overtime
- A block joins the start or the end of a shift, as extended so far, even off a quarter's edge, and brings no breaks. It may touch that person's other shifts and overtime.
- The next block is the allowed one with the most relief, which is the shortage still left, added up over its minutes. A tie goes to a person who already has overtime on any row, then to the first row, and then to the earlier time. They stop when no allowed block has any relief, so a covered stretch isn't bridged.
- The first block at an end of a shift is ranked by its own relief, and not by its minimum's. All of the minimum counts as cover from then on. An end whose minimum isn't allowed is passed over for the next best.
- The blocks at one end of a shift make one request. Requests are in the order of their starts, and then of their rows.

### The chart and the list
- In the panel of present minus needed, every shortage and surplus is at least two pixels high, however small it is on that scale.
- With a budget above 0, the chart has "Suggested overtime", even if the budget is too small for a request. A lane shows only what's inside the forecast, so a shift that just touches its edge has no bar.
- The agents panel marks a quarter after overtime only if its number differs from the one after the moves, and the legend names the mark only if there is one.
- A title or a caption that may be too wide for the chart is set smaller, and never shortened.
- A caption's times read from left to right, whatever script the name and the heading are in. In the list, the invisible mark that does this follows only words in a right-to-left script.
- In the list, line breaks and tabs in a name or a heading become a space, and other control characters are left out.
