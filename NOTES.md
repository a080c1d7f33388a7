# Notes

## Open questions
- **Does someone who works part of a quarter hour count in it?** The spec doesn't say. For now they don't: a break from 10:10 to 10:20 takes its agent out of both 10:00 and 10:15. So the chart may overstate a shortage, but can't hide one.
- **Which night is a shift of 22:00-06:00, when the forecast covers the whole day?** For now it's the night that begins on that day. The people who are left from the night before are entered as 00:00-06:00.
- **Who sets a break's allowed window?** For now the roster does, for each break. A break without a window is never moved.

## Rules that must always hold
1. The need is the smallest whole number of agents that meets the target under Erlang C.
2. Nobody is counted as present while on a break or off shift, nobody is counted twice, and everyone else is counted.
3. A moved break keeps its length, stays in its allowed window and its shift, and doesn't run into another break.
4. No suggested move creates or deepens a shortage, whichever of the suggestions I take.
5. Every suggested move eases a shortage.
6. The chart shades the shortages and surpluses that the numbers give, and no others.
7. A mistake in my files is reported with its line, and never drawn as if it were right.
