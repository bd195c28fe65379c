# Notes

## Rules that must always hold
1. No swing is lost or counted twice. One that doesn't close is kept as a half cycle.
2. A cycle points to the moments that made it: a real peak and a real valley of my record.
3. Panning, zooming and `--bin` never change the cycles, their order or the wear.
4. The histogram's counts match the listed cycles exactly. With the same `--bin`, a swing of a given size belongs to the same bin in every record.
5. Reversals smaller than my noise threshold add no wear, and all the others do.
6. The list starts with the greatest wear, and a jump to either end of a cycle puts that end on the screen.
7. A file that can't be understood is refused with its line number, and is never guessed at or given a wear. That includes one with headings that would be misread, a life that could be read in two ways, or a line hidden inside a cell of a row of readings. In a file that's accepted, the headings make no difference to a column's cycles and wear.
8. The total has a `~` just when more than a tenth of it is extrapolated, wherever I pan or zoom. It follows the noise threshold, and a total of 0 has none.
9. The cycles, histogram and wear are exactly those of the same file with the set-aside readings left blank. So undoing an `x` gives back exactly what I'd have without it.
10. Adding the line that's printed when I quit to the same command sets aside exactly the same readings.
11. My files are never written to.
12. Keys that come quickly leave the same screen as the same keys pressed slowly. The exception is `[`, `]`, `_` or a capital that arrives together with an Esc before it, which can be taken for a terminal's own code.

## Other rules
These are the ones that neither SPEC.md nor README.md gives.

### Cycles and wear
- Cycles are counted by the four-point method. So a repeated largest swing is one full cycle, where ASTM E1049 reports two halves.
- The record's first sample and its last extreme count as turning points.
- Half cycles below the noise threshold are left out, as full ones are. Peaks aren't smoothed, so noise on top of a real peak still makes that swing larger.
- Wear depends on the swing alone, and not on the mean temperature or how long it's held. However far the table is extrapolated, one cycle uses at most one whole life.
- An extrapolated share that's over a tenth by less than one part in a billion counts as a tenth, so that rounding can't put a `~` on an exact tie.

### Files and options
- Temperatures are kept to a millionth of a degree, and times to a microsecond. A date is rounded down, and the others to the nearest. They're rounded before they're compared with a limit or a stretch.
- `--min`, `--max` and `--spike` take at most six places, as `--noise` does, and sizes up to about 9e12. A wrong option ends the program with exit code 2.
- A temperature below -273.15 or above 1,000,000 is refused as a sensor's fault, even in a stretch that's skipped, unless it's beyond `--min` or `--max`. A word such as `inf` is always refused. A fault code within that range, such as 9999, is read as a temperature.
- A reading that's blank or NaN is left out, and counted at the top of the screen. Counting and the chart carry straight on across a gap, and a stretch with no rows isn't counted as missing.
- A time that repeats or goes back is refused even in a row with no reading, or where each sensor has its own row. So is a file that mixes seconds, dates with a zone and dates without one.
- A time that's only digits is seconds, even if it looks like the date `20260301`.
- If two separators make sense of as many of a file's first rows, the shape of those rows decides.
- A word in a heading is a run of letters of any alphabet, so `N_f` has the word `N`, and `Spanne` doesn't. A refusal for a heading quotes one cell, even if both are at fault.
- A life with a sign or an exponent, such as `+1.500` or `2.500e2`, is a decimal even with three places.
- A line that isn't UTF-8 is read as Latin-1, so `--column` can name a heading that has a `°` in either.
- The first row is a heading if `--column` is given, or else if neither of its first two cells is a number and the first has no digit before its first letter. So `2,5;1,2E+07` is refused, and not skipped.

### The screen
- Dates with a zone are shown in UTC, and seconds as days and hours since 0.
- If the top line doesn't fit, the overview of the window shrinks, and then the sensor's name is cut short. If it wouldn't fit even with no name, the record's length is left out. The counts of missing and set-aside readings stay.
- A number that doesn't fit ends in `…`. The line under the chart first leaves out the window's length.
- The list's columns are as wide as the rows in view need, and the start times take the rest.
- A bin's width is always a whole number of hundredths of a degree, and a swing is shown rounded down so that it reads as in its bin. The last bin is the one with the largest listed swing.
- A bin's bar is scaled to the fullest bin, even if that's out of view. A row that adds up several bins has no bar.
- A cycle is drawn under the trace if its peak or valley is in the window, it lasts at least 1/32 of the window, and there's a lane for it. `,` and `.` pass over briefer ones. The closest zoom is four of the record's shortest steps. There the status says "no room" for those that have no lane, and selecting one gives it a lane.
- If both ends of the selected cycle fall in one cell of the chart, it shows `[` while the cursor is on the start, and otherwise `]`.
- The chart runs from the first kept reading to the last, so a set-aside reading outside those is counted but has no `×`.

### Keys
- Alt and a character act as Esc and then that character, since a terminal sends the same for both.
- While the terminal is too small, the list's own keys (Up, Down, Page Up, Page Down, Home and End) do nothing. The others still work, though the screen can't show what they do.
- `<` and `>` step through 0, 0.01, 0.02, 0.05, 0.1, 0.2, 0.3, 0.5, 1, 2, 3, 5, 10, 20, 30, 50 and 100. If the selected cycle becomes noise, the top of the list is selected.
- After `x` or `u`, the window never widens. If it's then closer than the closest zoom, it's the closest until the next change. The next move centers it on the cursor again.
- The mark stays through a `u`. The reason why an `x` was refused shows until the next key.
- The line that's printed on quitting gives dates with a zone in UTC. It isn't printed when a signal, such as SIGTERM, stops the program.
