# Notes

## Open questions
- **Which rainflow method?** The brief doesn't say. This uses the four-point method, which gives the same totals for each size of swing as ASTM E1049. Where ASTM reports a repeated largest swing as two halves, this reports one full cycle, since it did close.
- **What does a swing outside the life table cost?** Its life follows the slope of the nearest two rows, and the screen marks it as extrapolated. Treating small swings as free, or large ones as the last row, would understate the wear.
- **What are a cycle's "both ends"?** They're taken to be its peak and its valley. The moment at which a full cycle closes is shown too.

## Rules that must always hold
1. No swing is lost or counted twice. One that doesn't close is kept as a half cycle.
2. A cycle points to the moments that made it: a real peak and a real valley of my record.
3. Panning and zooming never change the cycles or the wear.
4. The histogram's counts match the listed cycles exactly.
5. Reversals smaller than my noise threshold add no wear, and all the others do.
6. The list starts with the greatest wear, and a jump to either end of a cycle puts that end on the screen.
7. A file that can't be understood is refused with its line number, and never guessed at.
