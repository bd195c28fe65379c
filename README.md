# Temperature Cycle Explorer

A full-screen terminal program that breaks a long temperature record into nested heating and cooling cycles by rainflow counting. It estimates how much of a joint's life each cycle uses, and links each one to the moments that made it.

    stet build
    tmp/main examples/pack.csv examples/life.csv
    tmp/main examples/pack.csv examples/life.csv --column coolant --noise 2

The examples are made up. `--noise` is the smallest reversal that counts, which is 0.5 °C unless you say. The terminal has to be at least 72 by 18.

## The files
Both are CSV, separated by commas, semicolons, tabs or bars (`|`). A file's separator is the one with which the most of its first 20 rows have a time and a reading (which may be blank), or a swing and a life. So the headings and the other columns may hold any of the others.

A row of headings is optional. It can't change the order or the units below, but a file whose headings ask for others may be refused.

- **The record** has a time and then a temperature in °C. Times are seconds, or ISO 8601 with dashes as in `2026-03-01 14:30:00`, and have to rise. If there are several sensors, `--column` picks one by its heading.
- **The life table** has two or more rows of a swing in °C, from valley to peak, and the number of such cycles that a joint survives. Life is interpolated on log-log axes, and wear is added up by Miner's rule. A half cycle has half the wear.

### Files that would be misread
These are refused, with the file, the line and the cell at fault, and exit code 1. Capitals make no difference.
- A life table whose first heading has the word `cycles`, `life`, `N` or `Nf`, and whose second has none of them. The swing comes first.
- A life table with the word `amplitude`, `amplitudes` or `reversals` in either heading. It takes whole swings and whole cycles.
- A file in Fahrenheit, which isn't converted. That's when the heading of the record's column in use, or of the life table's swing, has `°F`, `degF`, `deg F`, `℉`, `(F)`, `[F]` or `Fahrenheit`, with no letter straight after it.
- A life that's written as one to three digits, a point and three digits, whatever the separator. For `160.000`, write `160000` or `160`. Swings and temperatures may have three places.

### Limits
- Only the headings above are noticed. A file with no headings, or with ones such as `temp_F`, `degrees F`, `time (ms)`, `2Nf` or `Half cycles`, is taken to be in the usual order, in °C, in seconds and in whole cycles. A first column of row numbers goes unnoticed too, and is read as the times.
- In either file, only a heading may span lines. Any other quoted cell that runs past the end of its line is refused, with the line on which it starts. A note of two lines can't be told from two ditto marks (`"`), which would hide the readings between them. Write a ditto mark as `""""`. A stray quote that opens in a heading still takes the lines up to the next quote for part of that heading.
- If no separator makes sense of any of the first 20 rows, as with decimal commas, the file is refused. The message may then quote a cell that was split in the wrong place.
- A log that spans a clock change needs its times written with their zone, as in `2026-10-25T02:30+01:00`. Without it, the hour that repeats is refused, and the hour that's skipped looks like a gap.
- A last line that's cut inside a number can't be detected: `45.6` cut to `4` is read as 4 °C.
- Nor can a decimal comma in every row of a record that's separated by commas and has no headings. The row `0,20,5` is read as 20 °C and a second sensor.

## Bad readings
A few bad readings can swamp the wear. Once they're set aside, the cycles, the histogram and the wear are those of the same file with them left blank. The top line counts them, and the chart has a `×` in each column that holds one. Your files are never changed.

    tmp/main examples/pack.csv examples/life.csv --min -40 --max 125 --spike 20 --skip 2026-01-10/2026-01-11

**By rule.** These work together, and none has a default. At least two readings have to be left.
- `--min DEGREES` and `--max DEGREES` set aside readings below or above them, even ones such as -9999 or 9.9e37 that would otherwise be refused. A reading at the limit stays.
- `--spike DEGREES` sets aside a reading that's more than that much above both its neighbours, or below both. Those are the nearest readings on each side that aren't missing or beyond the limits, whatever is skipped. One that lacks a neighbour stays. It misses two similar bad readings in a row, and it can take a real peak from a coarsely sampled record.
- `--skip FROM/TO` sets aside the readings in that stretch, with both ends. Write the times as in a record, and of this record's kind: seconds, dates with a zone or dates without one. A date alone means midnight at the start of that day, so `--skip 2026-01-10/2026-01-11` takes one day and not two. It may be repeated.

**By eye.** `x` sets aside the reading that the `Near` line shows. For a stretch, press `m` at one end, which marks its column with `◆`, and `x` at the other. `u` undoes each `x` in turn. When you quit, by `q` or Ctrl-C, the program prints a `--skip=FROM/TO` for each `x` that's in force. Add that line to the same command to set the same readings aside again.

## The histogram's bins
The bins' width is chosen so that they all fit the terminal. To compare sensors or runs, set it with `--bin DEGREES`, which takes a whole number of hundredths from 0.01 to 1000.

    tmp/main examples/pack.csv examples/life.csv --bin 5

The bins start at 0, and each includes its lower bound and not its upper one. The width stays when you resize the terminal, change the threshold or set readings aside. It never changes the cycles, their order or the wear.

If the bins don't all fit, those around the selected cycle's are shown. The rest are added up in a dim row on each side, so every listed cycle is still counted. `{` and `}` step through the bins that have cycles, and a taller terminal shows more at once.

```
Swing °C Full Half Wear
    < 30   81    1  13%
   30–35    4    0   8% █
   35–40    1    0   2% ▎
   40–45    2    0   8% ▌
   45–50    2    0  11% ▌
    ≥ 50    2    4  57%
```

Long bounds, or narrow bins with millions of cycles, can need a wider terminal. The bars give way first, and a row that's still too long ends in `…`.

## The screen

```
cell_joint · 2,017 samples over 14d 0h                      ░░███░░░░░░░░░░░░░░░
Wear 0.807% of life · 92 full + 5 half cycles · noise < 0.5°
  62.38°┤                                   │          ]⡆
        │                                ⢀⡀⣀⡀         ⢀⡇⢧
        │                           ⢰⢦⠏⠧⠟⠞⠙⠃⢳⡀⢠⣄⣤⣀⡀   ⢸ ⠈⣇
  35.34°┤                      ⣰⢦⣀⢠⠞⠋       │⠙⠋  ⠉⢧   ⢸  ⠘⡆
        │⡄                    ⡞⠁ ⠈⠛         │     ⠘⣆  ⡏   ⠹⡄
        │⠹⣄                  ⢸⠁             │      ⠈⠙⠲⠇    ⠹⢤⡀
   8.31°┤ ⠈⠉⠓⠒⠦⠤⠤⠤⠤⠤[⠤⠤⠤⠤⠤⠴⠒⠒⠋              │                ⠉⠙⠒⠒⠲⠤⠤⠤⢤⣀⣀⣀⣀⣀⣀⣀⣀⣀⣀
 cycles │           ▼━━━━━━━━━━━━━━52.45°━━━━━━━━━━━━━━▲┄┄┄┄┄┄┄┄┄┄┄┄       ▼━━━━
        │                       ▲━▼   ▲▼┄  ▲━━30.12°━━▼
        │                                   │▼━▲┄┄
        └────┴2026-01-07───────────────┴12:00─────────────────────┴2026-01-08───
Near 44.72° at 2026-01-07 14:10:00 · 1d 8h in view · zoom for 6 more
 #  Swing Cycle      Wear Starts                Swing °C Full Half Wear
 1 79.38° ▼ half   0.102% 2026-01-06 11:30:00┃      0–15   63    1   2% ████████
 2 79.26° ▲ half   0.101% 2026-01-12 03:20:00      15–30   18    0  11% ██▎
 3 71.59° ▼ half  0.0743% 2026-01-16 17:00:00      30–45    7    0  18% ▉
 4 70.01° ▲ half  0.0695% 2026-01-05 03:20:00      45–60    4    0  26% ▌
 5 52.45° ▲ full  0.0585% 2026-01-07 03:30:00      60–75    0    2  18% ▎
 6 51.98° ▼ full  0.0570% 2026-01-12 14:00:00      75–90    0    2  25% ▎
#5 Heats 52.45° and closes in 21h 20m · life 1,709 cycles
[ 9.93° at 2026-01-07 03:30:00   ] 62.38° at 2026-01-07 19:10:00
n p by wear  [ ] its ends  + - zoom  ← → pan  < > noise  ? help  q quit
```

Under the trace, each bar is a cycle from its valley ▼ to its peak ▲ or back, one lane below the cycle that it interrupts. Dots follow a full cycle until it closes, and a thin bar is a half cycle. Zooming in uncovers briefer and deeper ones. The list and the histogram always cover the whole record. `~` marks wear that's extrapolated beyond the life table. The total has one, as in `Wear ~101% of life`, when the listed cycles outside the table give more than a tenth of it.

| Key | What it does |
|-|-|
| `1` to `9` | Zoom to the cycle with that rank for wear |
| `n` `p` | Zoom to the next or the previous in the list |
| Up, Down, Page Up, Page Down, Home, End | Select a cycle in the list. Enter zooms to it |
| `[` `]` | Jump to the selected cycle's start or end |
| `i` `o` | Go in to its worst inner cycle, or out to the one that it interrupts |
| `,` `.` | Step to the previous or the next peak or valley, and select its cycle |
| `{` `}` | With `--bin`, select the worst cycle in the next lower or higher bin that has any |
| `+` `-` `0` | Zoom in on the cursor, out, or to the whole record |
| Left, Right, `h` `l` | Pan. With Shift, pan by half a screen |
| `<` `>` | Lower or raise the noise threshold. The one that `--noise` gave is always among the steps |
| `x` | Set aside the `Near` reading, and everything from there to the mark if there is one |
| `m` | Mark the `Near` reading, or clear the mark |
| `u` | Undo the latest `x` |
| `?` `q` | Help, and quit |

Keys that come quickly do just what they'd do slowly. The exception is `[`, `]`, `_` or a capital that arrives together with an Esc before it, since a terminal begins its own codes that way.

Six months of noisy readings at one a second (15.5 million rows and 3.5 million listed cycles) loaded in 3 seconds, and memory peaked at 1.8 GB. On that record most keys took under 2 ms, even with `--bin 0.01` and a threshold of 0, so you can hold them down. These go through the whole list or the whole record, so they can still pile up, and `q` or Ctrl-C waits its turn behind them:

| Key | Each press took up to |
|-|-|
| `i` `o` `,` `.` `{` `}` | 0.15 s |
| `<` `>` | 0.6 s |
| `x` `u` | 2.1 s |

Any key can pile up on a far odder record, with hundreds of thousands of cycles nested one inside the next, or with swings of that many different hundredths of a degree. With half a million nested cycles, a key took up to 0.2 s.

With four million noisy rows, an `x` or a `u` took 0.4 to 0.5 s. Memory peaked at 370 MB after one, and at 460 MB after a hundred. If every one of the rows is a peak or a valley above the threshold, the first took up to 1.2 s, and later ones up to 0.9 s.

## What's proved
The proofs cover what the program works out from the samples and the life table. Reading the files and options, which key does what, and getting the results onto the screen are only tested. It isn't proved that the program never crashes.

**Counting**
- Each cycle runs between two samples of the record at which the temperature stops rising or falling. Nothing between them is hotter or colder, and its swing is their difference.
- A full cycle is lifted out of a swing that it interrupts, which goes the other way and is at least as large. It closes at the first sample that's back at its start's temperature, or past it.
- A half cycle can't close. Either the temperature never gets back to its start's, or it goes further than everything before it, and so interrupts nothing.
- Each half cycle starts where the one before it ended, and goes the other way. So a pause never splits a swing into two halves.
- Any two cycles are apart in time, or else one is a full cycle that's inside the other and no larger. So none appears twice.
- The swings, with full cycles taken twice, add up to exactly all of the record's rising and falling.

**Wear and the list**
- The listed cycles are just those of the whole record that reach the noise threshold, wherever the window is. The total wear is worked out from those alone.
- A full cycle's wear is the life table's for its swing, and a half cycle's is half of that. A swing that's in the table has exactly its row's life. Any other swing's life comes from the rows on each side of it, or from the two at the nearer end of the table. That arithmetic is only tested.
- The extrapolated part of the total is added up from just the listed cycles whose swing is outside the life table, wherever the window is. Whether that earns a `~` is only tested.
- The list runs from the greatest wear to the least, and of cycles with equal wear the earlier is first.
- Each of the histogram's bins counts exactly the listed full and half cycles of its size. So does each total for the bins that are out of view. Together they count every listed cycle once. They fit the histogram's height, if that's three rows or more.

**The bins' width**
- With a chosen width, a swing's bin depends only on its size and that width. The selected swing's bin is in view. With no chosen width, every bin is in view.
- Selecting a cycle, changing the threshold, and setting readings aside or putting them back all keep the chosen width.
- The width makes no difference to the listed cycles, their order or the wear.

**Moving around**
- A jump puts the cursor on that end of the selected cycle, inside the window. Zooming to a cycle puts its first and last moments in the window.
- Panning moves the cursor the way that was asked, until it's at that end of the record, and doesn't zoom.
- Changing the threshold leaves the window alone, and keeps the selected cycle unless that's now noise.
- Lowering or raising the threshold goes to the next step in order of size, and stays put if there's none. The threshold that the program started with is a step for the whole run.

**Setting readings aside**
- `--spike` and `--skip` pick out just the spikes and the readings in a skipped stretch. No reading on a steady rise or fall, or on a flat peak, is a spike. Leaving the picked readings out of the record is only tested, and so is applying `--min` and `--max`.
- Setting a stretch aside by eye takes out just the readings in it, and changes no others. Each is counted once as set aside, and the count of missing readings stays.
- An `x` either sets one stretch aside and clears the mark, or is refused and changes nothing. Which stretch it takes, and when it's refused, are only tested.
- A `u` undoes the latest `x`, and gives back exactly the cycles and wear that you'd have without it.
- After an `x` or a `u`, the threshold stays, and so do the window and the cursor as far as the kept readings allow. The selected cycle stays if one with the same ends is listed, and otherwise the top is selected.

**The files**
- In a record that's accepted, the samples' times rise. In a life table that's accepted, no swing repeats, every life is at least one cycle, and no larger swing has a longer life.

## What's checked as it runs
- Each temperature, swing and time is in its range.
- A cycle's wear is a number from 0 to one whole life. The program would stop before it listed any other.

## What's only tested
- Which of two equally hot peaks, or equally cold valleys, a cycle gets, and that a flat one is at its first sample. That's compared with a slow model.
- That the totals for each size of swing are those of ASTM E1049, and that the threshold acts like taking out the noise first. Both are compared with a separate model of that standard.
- The log-log line between and beyond the table's rows, against a model, and that a larger swing never wears less. Adding up the wear, in all and for each bin.
- That a file's separator is found, its numbers are read as they're written, a good file is accepted, and a bad one is refused with the right line. That includes the refusals for headings, for a cell that spans lines and for a thousands point, and that they show no wear.
- That the total has a `~` just when more than a tenth of it is extrapolated, against a model and at exact ties.
- That the options together set aside the right readings of a file, against a model.
- Which stretch an `x` takes and when it's refused, that the results match a file with blanks, and that the printed line sets the same readings aside. Those are compared with a model too.
- Which widths `--bin` accepts, that the histogram is given that width and the selected cycle, and which other bins are in view.
- How far a key pans or zooms, and which cycle `i`, `o`, `,`, `.`, `{` or `}` selects.
- Everything about drawing, including the chart's marks and scales, the histogram's printed numbers and the lanes of the bars, and which key does what.
- That keys which come quickly leave the same screen as slow ones, and that the list's columns don't depend on what it showed before.
- The built program on a pseudo-terminal, with 90 days of samples whose cycles are known, with bad readings among four million, with a hundred million bins, and with keys held down on six months of noise.
