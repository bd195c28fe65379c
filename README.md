# Temperature Cycle Explorer

Repeated warming and cooling wears out the joints in a battery pack. This full-screen terminal program reads a long record of temperatures, and estimates how much of a joint's life they used up. It shows which swings did the most harm, and takes you to the moments that made each one.

## A first run
You need two CSV files. The examples here are made up. The **record**, examples/pack.csv, has two weeks of temperatures in °C, and begins:

```
time,cell_joint,coolant
2026-01-05 00:00,6.55,7.36
2026-01-05 00:10,5.41,6.73
2026-01-05 00:20,4.72,6.16
```

The **life table**, examples/life.csv, says how many swings of each size a joint should survive. It begins:

```
swing,cycles
5,900000
10,160000
20,26000
```

**1. Load the files.** Run these from the top of the project, in a terminal of at least 72 by 18. The pictures on this page are from one of 80 by 24.

    stet build
    tmp/main examples/pack.csv examples/life.csv

**2. Read the wear.** The second line says `Wear 0.807% of life`, so these two weeks used a little under a hundredth of the joint's life. The list at the lower left has the cycles that did it, with the worst first.

**3. Press `1` to zoom to the worst cycle, and then `[` to jump to its start.** The screen is now:

```
cell_joint · 2,017 samples over 14d 0h                      █████████████░░░░░░░
Wear 0.807% of life · 92 full + 5 half cycles · noise < 0.5°
  71.68°┤            [          ⡀
        │            ⣇  ⣼       ⣷
        │  ⣤        ⡄⣿⣰⢀⣿    ⡶⢿⣄⣿     ⡀                                 ⡇
  31.99°┤  ⣿        ⣿⠉⢻⡾⠙⡆  ⡼⡇⠈⢸⣿   ⣸⢀⡇⣧⣠     ⢀⡄               ⢀⡀       ⣷ ⡀    ⢀
        │  ⣿⢰⡄⣀⣇   ⢠⡿│ ⠁ ⡇  ⡇  ⠸⠟⡆  ⡿⣼⢳⢿⡟⣆    ⢸⢹⡆⣸    ⢀  ⣧    ⡆⢸⡇ ⡀  ⢠⣆ ⣿⣰⣇   ⢠⢸
        │⡄⢀⡏⠛⠉⠁⠈⠓⠦⠤⠞⠁│   ⠙⠒⠚⠁    ⠙⠒⠶⠃⠉   ⠸⢤⣀⣀⡤⠞⠘⠻⠿⡄  ⣠⡼⣆⣷⣿   ⢸⡇⡏⢹⣴⡇  ⢸⣿⣆⡿⢿⠛⡆  ⣾⣸
  -7.70°┤⠉⠉          │                            ⠙⠒⠒⠋⠁  ⠈⠳⢤⣀⡼⠙⠃ ⠉⠳⢤]⣸⠙⠉   ⠓⠦⠴⠃
 cycles │ ▼──70.01°──▲────────────────────79.38°────────────────────▼──79.26°───
        │  ▲━━━━━━▼┄┄│    ▼━━━━━▲┄ ▼━━▲┄┄┄  ▼━━▲┄┄  ▼━━━━▲  ▼━━▲┄┄┄┄    ▲━━━━▼┄┄
        │   ▼━━▲┄    │                                ▲━━▼
        └┴2026-01-05─────┴2026-01-07──────┴2026-01-09──────┴2026-01-11──────────
Near 71.68° at 2026-01-06 11:30:00 · 8d 11h in view · zoom for 49 more
#  Swing Cycle     Wear Starts                  Swing °C Full Half Wear
1 79.38° ▼ half  0.102% 2026-01-06 11:30:00  ┃      0–15   63    1   2% ████████
2 79.26° ▲ half  0.101% 2026-01-12 03:20:00        15–30   18    0  11% ██▎
3 71.59° ▼ half 0.0743% 2026-01-16 17:00:00        30–45    7    0  18% ▉
4 70.01° ▲ half 0.0695% 2026-01-05 03:20:00        45–60    4    0  26% ▌
5 52.45° ▲ full 0.0585% 2026-01-07 03:30:00        60–75    0    2  18% ▎
6 51.98° ▼ full 0.0570% 2026-01-12 14:00:00        75–90    0    2  25% ▎
#1 Cools 79.38° in 5d 15h, and doesn't close · life 491 cycles
[ 71.68° at 2026-01-06 11:30:00   ] -7.70° at 2026-01-12 03:20:00
n p by wear  [ ] its ends  + - zoom  ← → pan  < > noise  ? help  q quit
```

This cycle is a fall of 79.38°, which used 0.102% of the life. The line that begins with `Near` gives the reading at the cursor, which is now on the peak of 71.68°.

**4. Press `]` to jump to its end.** That line now says `Near -7.70° at 2026-01-12 03:20:00`. Press `?` for help, or `q` to quit.

## Rainflow counting and wear
A **swing** is the difference in temperature between a peak and a valley. **Rainflow counting** pairs the record's peaks with its valleys, by lifting small swings out of the larger ones that they interrupt. Say that the temperature goes 20, 40, 30, 50. The dip from 40 to 30 and back is a **full cycle** of 10°, which closes when the temperature is at 40 again. What's left is one rise of 30°. That never closes, so it's a **half cycle**. A cycle's two ends are its peak and its valley.

**Wear** is the share of a joint's life that's used up. The example's joint survives 26,000 cycles of 20°, so one of those has a wear of 1/26,000. A half cycle has half the wear of a full one. The total is the sum over the cycles, which is known as Miner's rule, and at 100% the joint is expected to fail. Between the table's rows, life is interpolated on log-log axes. Beyond them, it's extrapolated from the nearest two.

Sensors jitter, so a swing that's smaller than the **noise threshold** isn't listed and adds no wear. The threshold is 0.5 °C unless `--noise` gives another.

## The screen
The top two lines sum up the whole record, and the bar at the top right shows which part of it is in view. Under those is the chart. The same command as above, and then the key `5`, gives this one:

```
  62.38°┤                                   │          ]⡆
        │                                ⢀⡀⣀⡀         ⢀⡇⢧
        │                           ⢰⢦⠏⠧⠟⠞⠙⠃⢳⡀⢠⣄⣤⣀⡀   ⢸ ⠈⣇
  35.34°┤                      ⣰⢦⣀⢠⠞⠋       │⠙⠋  ⠉⢧   ⢸  ⠘⡆
        │⡄                    ⡞⠁ ⠈⠛         │     ⠘⣆  ⡏   ⠹⡄
        │⠹⣄                  ⢸⠁             │      ⠈⠙⠲⠇    ⠹⢤⡀
   8.31°┤ ⠈⠉⠓⠒⠦⠤⠤⠤⠤⠤[⠤⠤⠤⠤⠤⠴⠒⠒⠋              │                ⠉⠙⠒⠒⠲⠤⠤⠤⢤⣀⣀⣀⣀⣀⣀⣀⣀⣀⣀
 cycles │           ▼━━━━━━━━━━━━━━52.45°━━━━━━━━━━━━━━▲┄┄┄┄┄┄┄┄┄┄┄┄       ▼━━━━
        │                       ▲━▼   ▲▼┄  ▲━━30.12°━━▼
        │                                   │▼━▲┄┄
        └────┴2026-01-07───────────────┴12:00─────────────────────┴2026-01-08───
Near 44.72° at 2026-01-07 14:10:00 · 1d 8h in view · zoom for 6 more
```

The trace has `[` and `]` on the selected cycle's ends. Under it, each bar is a cycle from its valley ▼ to its peak ▲ or back, one lane below the cycle that it interrupts. Dots follow a full cycle until it closes, and a thin bar is a half cycle. Zooming in uncovers briefer and deeper ones.

Below the chart are the list of cycles, and a histogram that counts them by the size of their swing. Both always cover the whole record. The next two lines describe the selected cycle.

A `~` marks wear that's extrapolated beyond the life table. The total has one, as in `Wear ~101% of life`, when the listed cycles outside the table give more than a tenth of it.

## The keys
| Key | What it does |
|-|-|
| `1` to `9` | Zoom to the cycle with that rank for wear |
| `n` `p` | Zoom to the next or the previous in the list |
| Up, Down, Page Up, Page Down, Home, End | Select a cycle in the list. Enter zooms to it |
| `[` `]` | Jump to the selected cycle's start or end |
| `i` `o` | Go in to its worst inner cycle, or out to the one that it interrupts |
| `,` `.` | Step to the previous or the next peak or valley, and select its cycle |
| `{` `}` | With `--bin`, select the worst cycle in the next lower or higher bin that has any |
| `+` `-` `0` | Zoom in on the cursor, out, or to the whole record |
| Left, Right, `h` `l` | Pan. With Shift, pan by half a screen |
| `<` `>` | Lower or raise the noise threshold. The one that `--noise` gave is always among the steps |
| `x` | Set aside the `Near` reading, and everything from there to the mark if there is one |
| `m` | Mark the `Near` reading, or clear the mark |
| `u` | Undo the latest `x` |
| `?` `q` | Help, and quit |

Keys that come quickly do just what they'd do slowly. The exception is `[`, `]`, `_` or a capital that arrives together with an Esc before it, since a terminal begins its own codes that way.

## The files
Both files are CSV, separated by commas, semicolons, tabs or bars (`|`). A file's separator is the one with which the most of its first 20 rows have a time and a reading (which may be blank), or a swing and a life. So the headings and the other columns may hold any of the others.

A row of headings is optional. It can't change the order or the units below, but a file whose headings ask for others may be refused.

- **The record** has a time and then a temperature in °C. Times are seconds, or ISO 8601 with dashes as in `2026-03-01 14:30:00`, and have to rise.
- **The life table** has two or more rows of a swing in °C, from valley to peak, and the number of such cycles that a joint survives.

If the record has several sensors, `--column` picks one by its heading. This explores the example's coolant, and ignores swings of less than 2°:

    tmp/main examples/pack.csv examples/life.csv --column coolant --noise 2

## Bad readings
A few bad readings can swamp the wear. Once they're set aside, the cycles, the histogram and the wear are those of the same file with them left blank. The top line counts them, and the chart has a `×` in each column that holds one. Your files are never changed.

    tmp/main examples/pack.csv examples/life.csv --min -40 --max 125 --spike 20 --skip 2026-01-10/2026-01-11

**By option.** These work together, and none has a default. At least two readings have to be left.
- `--min DEGREES` and `--max DEGREES` set aside readings below or above them, even ones such as -9999 or 9.9e37 that would otherwise be refused. A reading at the limit stays.
- `--spike DEGREES` sets aside a reading that's more than that much above both its neighbours, or below both. Those are the nearest readings on each side that aren't missing or beyond the limits, whatever is skipped. One that lacks a neighbour stays. It misses two similar bad readings in a row, and it can take a real peak from a coarsely sampled record.
- `--skip FROM/TO` sets aside the readings in that stretch, with both ends. Write the times as in a record, and of this record's kind: seconds, dates with a zone or dates without one. A date alone means midnight at the start of that day, so `--skip 2026-01-10/2026-01-11` takes one day and not two. It may be repeated.

**By eye.** `x` sets aside the reading that the `Near` line shows. For a stretch, press `m` at one end, which marks its column with `◆`, and `x` at the other. `u` undoes each `x` in turn. When you quit, by `q` or Ctrl-C, the program prints a `--skip=FROM/TO` for each `x` that's in force. Add that line to the same command to set the same readings aside again.

## The histogram's bins
The bins' width is chosen so that they all fit the terminal. To compare sensors or runs, set it with `--bin DEGREES`, which takes a whole number of hundredths from 0.01 to 1000.

    tmp/main examples/pack.csv examples/life.csv --bin 5

The bins start at 0, and each includes its lower bound and not its upper one. The width stays when you resize the terminal, change the threshold or set readings aside. It never changes the cycles, their order or the wear.

If the bins don't all fit, those around the selected cycle's are shown. The rest are added up in a dim row on each side, so every listed cycle is still counted. `{` and `}` step through the bins that have cycles, and a taller terminal shows more at once. The command above opens on this histogram:

```
Swing °C Full Half Wear
    < 55   92    1  57%
   55–60    0    0
   60–65    0    0
   65–70    0    0
   70–75    0    2  18% ▌
   75–80    0    2  25% ▌
```

## Files that are refused
A file that can't be understood is refused with exit code 1, and a message that names the file and the line at fault. That includes one with decimal commas, wherever they can be told from separators. It also includes a life table in which a swing repeats, a life is under one cycle, or a larger swing has a longer life.

These files are refused because they would be misread, and the message quotes the cell at fault. Capitals make no difference.
- A life table whose first heading has the word `cycles`, `life`, `N` or `Nf`, and whose second has none of them. The swing comes first.
- A life table with the word `amplitude`, `amplitudes` or `reversals` in either heading. It takes whole swings and whole cycles.
- A file in Fahrenheit, which isn't converted. That's when the heading of the record's column in use, or of the life table's swing, has `°F`, `degF`, `deg F`, `℉`, `(F)`, `[F]` or `Fahrenheit`, with no letter straight after it.
- A life that's written as one to three digits, a point and three digits, whatever the separator. For `160.000`, write `160000` or `160`. Swings and temperatures may have three places.

## Limits
- Only the headings above are noticed. A file with no headings, or with ones such as `temp_F`, `degrees F`, `time (ms)`, `2Nf` or `Half cycles`, is taken to be in the usual order, in °C, in seconds and in whole cycles. A first column of row numbers goes unnoticed too, and is read as the times.
- In either file, only a heading may span lines. Any other quoted cell that runs past the end of its line is refused, with the line on which it starts. A note of two lines can't be told from two ditto marks (`"`), which would hide the readings between them. Write a ditto mark as `""""`. A stray quote that opens in a heading still takes the lines up to the next quote for part of that heading.
- If no separator makes sense of any of the first 20 rows, as with decimal commas, the file is refused. The message may then quote a cell that was split in the wrong place.
- A log that spans a clock change needs its times written with their zone, as in `2026-10-25T02:30+01:00`. Without it, the hour that repeats is refused, and the hour that's skipped looks like a gap.
- A last line needs no line break, so one that's cut inside a number can't be detected. If `45.6` is cut to `4`, it's read as 4 °C.
- A decimal comma can't be detected if it's in every row of a record that's separated by commas and has no headings. The row `0,20,5` is read as 20 °C and a second sensor.
- Long bounds, or narrow bins with millions of cycles, can make the histogram need a wider terminal. The bars give way first, and a row that's still too long ends in `…`.

## Timings
Six months of noisy readings at one a second (15.5 million rows and 3.5 million listed cycles) loaded in 3 seconds, and memory peaked at 1.8 GB. Most keys then took under 2 ms, even with `--bin 0.01` and a threshold of 0, so you can hold them down. The keys below go through the whole list or the whole record. So their presses can pile up, and `q` or Ctrl-C waits its turn behind them.

| Record | Keys | Each press took up to |
|-|-|-|
| Those six months | `i` `o` `,` `.` `{` `}` | 0.15 s |
| Those six months | `<` `>` | 0.6 s |
| Those six months | `x` `u` | 2.1 s |
| Four million noisy rows | `x` `u` | 0.5 s, and memory peaked at 370 MB after one and 460 MB after a hundred |
| Four million rows, each a peak or a valley above the threshold | `x` `u` | 1.2 s for the first, and then 0.9 s |
| Half a million cycles, nested one inside the next | Any | 0.2 s |

Any key can pile up on a record as odd as the last, or on one with swings of hundreds of thousands of different hundredths of a degree.

## What's proved
Stet's compiler has proved the statements in this section for every input. The proofs cover what the program works out from the samples and the life table. Reading the files and options, which key does what, and getting the results onto the screen are only tested. It isn't proved that the program never crashes.

**Counting**
- Each cycle runs between two samples of the record at which the temperature stops rising or falling. Nothing between them is hotter or colder, and its swing is their difference.
- A full cycle is lifted out of a swing that it interrupts, which goes the other way and is at least as large. It closes at the first sample that's back at its start's temperature, or past it.
- A half cycle can't close. Either the temperature never gets back to its start's, or it goes further than everything before it, and so interrupts nothing.
- Each half cycle starts where the one before it ended, and goes the other way. So a pause never splits a swing into two halves.
- Any two cycles are apart in time, or else one is a full cycle that's inside the other and no larger. So none appears twice.
- The swings, with full cycles taken twice, add up to exactly all of the record's rising and falling.

**Wear and the list**
- The listed cycles are just those of the whole record that reach the noise threshold, wherever the window is. The total wear is worked out from those alone.
- A full cycle's wear is the life table's for its swing, and a half cycle's is half of that. A swing that's in the table has exactly its row's life. Any other swing's life comes from the rows on each side of it, or from the two at the nearer end of the table. That arithmetic is only tested.
- The extrapolated part of the total is added up from just the listed cycles whose swing is outside the life table, wherever the window is. Whether that earns a `~` is only tested.
- The list runs from the greatest wear to the least, and of cycles with equal wear the earlier is first.
- Each of the histogram's bins counts exactly the listed full and half cycles of its size. So does each total for the bins that are out of view. Together they count every listed cycle once. They fit the histogram's height, if that's three rows or more.

**The bins' width**
- With a chosen width, a swing's bin depends only on its size and that width. The selected swing's bin is in view. With no chosen width, every bin is in view.
- Selecting a cycle, changing the threshold, and setting readings aside or putting them back all keep the chosen width.
- The width makes no difference to the listed cycles, their order or the wear.

**Moving around**
- A jump puts the cursor on that end of the selected cycle, inside the window. Zooming to a cycle puts its first and last moments in the window.
- Panning moves the cursor the way that was asked, until it's at that end of the record, and doesn't zoom.
- Changing the threshold leaves the window alone, and keeps the selected cycle unless that's now noise.
- Lowering or raising the threshold goes to the next step in order of size, and stays put if there's none. The threshold that the program started with is a step for the whole run.

**Setting readings aside**
- `--spike` and `--skip` pick out just the spikes and the readings in a skipped stretch. No reading on a steady rise or fall, or on a flat peak, is a spike. Leaving the picked readings out of the record is only tested, and so is applying `--min` and `--max`.
- Setting a stretch aside by eye takes out just the readings in it, and changes no others. Each is counted once as set aside, and the count of missing readings stays.
- An `x` either sets one stretch aside and clears the mark, or is refused and changes nothing. Which stretch it takes, and when it's refused, are only tested.
- A `u` undoes the latest `x`, and gives back exactly the cycles and wear that you'd have without it.
- After an `x` or a `u`, the threshold stays, and so do the window and the cursor as far as the kept readings allow. The selected cycle stays if one with the same ends is listed, and otherwise the top is selected.

**The files**
- In a record that's accepted, the samples' times rise. In a life table that's accepted, no swing repeats, every life is at least one cycle, and no larger swing has a longer life.

## What's checked as it runs
- Each temperature, swing and time is in its range.
- A cycle's wear is a number from 0 to one whole life. The program would stop before it listed any other.

## What's only tested
Many of these tests compare the program with a model, which is a slow and plain version that's written separately.

**Counting and wear**
- A model checks which of two equally hot peaks, or equally cold valleys, a cycle gets, and that a flat one is at its first sample.
- A model of the standard ASTM E1049 checks the totals for each size of swing, and that the threshold acts like taking out the noise first.
- A model checks the log-log line between and beyond the table's rows. Tests also check that a larger swing never wears less, and that the wear adds up, in all and for each bin.
- The total has a `~` just when more than a tenth of it is extrapolated. That's tested against a model, and at exact ties.

**Files and options**
- Tests check that a file's separator is found, its numbers are read as they're written, a good file is accepted, and a bad one is refused with the right line. That includes the refusals for headings, for a cell that spans lines and for a thousands point, and that they show no wear.
- A model checks that the options together set aside the right readings of a file.
- Tests check which widths `--bin` accepts, that the histogram is given that width and the selected cycle, and which other bins are in view.

**Keys and the screen**
- A model checks which stretch an `x` takes and when it's refused, that the results match a file with blanks, and that the printed line sets the same readings aside.
- Tests check which key does what, how far a key pans or zooms, and which cycle `i`, `o`, `,`, `.`, `{` or `}` selects.
- All of the drawing is only tested, including the chart's marks and scales, the histogram's printed numbers and the lanes of the bars. The pictures on this page are compared with the program's.
- Tests check that keys which come quickly leave the same screen as slow ones, and that the list's columns don't depend on what it showed before.
- Scripts run the built program on a pseudo-terminal. They give it 90 days of samples whose cycles are known, bad readings among four million, a hundred million bins, and keys held down on six months of noise.
