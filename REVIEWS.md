# Reviews

## 2027-01-07, at 5a6366b
**No bug found.** Everything below was run through the built program, on a pseudo-terminal.

### What I tried
- 500 generated records, full of ties and of swings on a bin's bound, each with some 75 random keys, singly and in bursts, and with resizes. A separate model agreed on the counts, the wear and its `~`, each histogram row and the highlight, the selection, the `Near` reading and the printed `--skip` line. That was with seven widths of `--bin`, and with none.
- Some 70 odd files: encodings, line endings, mixed separators, quotes, decimal commas, a repeated heading, a leap second, zones, and extreme times, temperatures and lives. Also odd spellings of `--bin`.
- Files that came through a link or a pipe, were swapped, or were emptied while in use, and signals after an `x`.
- 15.5 million rows with five million listed cycles, and half a million cycles nested one inside the next. The first loaded in under 5 s and peaked at 1.9 GB. A move took 0.3 to 1.2 s, a change of threshold up to 1.9 s, and an `x` or a `u` 2 to 3.6 s.

### For the owner to decide
None of these breaks a rule, but each could mislead a user. Rows are separated by ` / `. The short records use the life table `1,100000 / 100,10`.

1. **Should `2Nf` be refused, as `reversals` is?** It's the usual symbol for reversals to failure. The example's life table, with its lives doubled under `swing,2Nf`, shows 0.403% with no warning, where the wear is 0.807%.
2. **Should a quoted cell that spans lines be refused?** Ditto marks in a column of notes swallow rows. `t,T,note / 0,20,start / 1,30," / 2,90," / 3,40,end` is valid CSV with three readings, and shows 0.200% with nothing missing. Without the marks it shows 3.70%.
3. **Should more headings be refused?** The example in Fahrenheit shows ~4.65% under `Temp (degrees F)`, and under `cell (ºF)`, whose `º` only looks like a degree sign. A record with row numbers first, as in `,time,temp / 0,0,20 / 1,60,40 / 2,120,20`, has its times read as temperatures, and shows ~7.20% for a sensor named `time`.
4. **Is it enough to see a few bins at a time?** This is the open question in NOTES.md. With `--bin 5` at 80 by 24, `cell_joint` opens on 55° to 80° and `coolant` on 25° to 50°, so at first they have no row to compare. All 16 bins need a terminal of 57 rows. At 72 columns, `--bin 0.01` with five million cycles shows `…` for every share of the wear.
5. **Should the `--skip` line be printed after a signal too?** After SIGHUP or SIGTERM it isn't, so every `x` has to be done again.
6. **Should a date be rounded to the nearest microsecond, as seconds are?** NOTES.md says just "rounded", and a date is rounded down. `--skip 1/1` takes a reading at `0.9999999`, but a skip of 10:00:01 leaves one at `10:00:00.9999999`.

The gaps that you've already accepted act as documented: a week with no rows (the example falls to 0.405%, with nothing missing), a last line that's cut, a fault code of 9999, two bad readings in a row under `--spike`, and decimal commas with no headings. The last also covers times, so `2026-03-01 10:00:00,500,20` is read as 500 °C.

## 2027-01-08, at 89ce3b8
**Two bugs found.** Neither gives a wrong wear. I looked where the last review didn't, with the built program on a pseudo-terminal. Rows are separated by ` / `.

### Bugs
1. **Holding a key on a long, noisy record freezes the screen for a minute, and Ctrl-C has to wait too.**
   - Input: six months at one sample a second, with examples/life.csv and no options, at 80 by 24. Row `i` of 15,500,000 is `i` and `30 + 15 sin(i / 13751)`, plus uniform noise of ±0.75°, to two places. That lists 3.5 million cycles. Press `+`, hold Down or Right for 10 s at 30 keys a second, and then press `q` or Ctrl-C.
   - Right answer: the screen settles, or the program quits, within a few seconds of letting go. Holding a key is the usual way to scroll or pan, and SPEC.md is about months of readings. README.md allows up to 0.6 s for a key with millions of cycles, which each key meets, but it doesn't say that they pile up.
   - What it did: with Down, it drew just four frames, at 0.2, 2, 16 and 76 s, and quit 66 s after the `q`. With Right, it quit 71 s after the Ctrl-C. A hold of 3 s delayed Ctrl-C by 20 s. With `--noise 2`, which lists 182 cycles, the same record keeps up.
2. **A good comma-separated record is refused if a column that isn't in use has semicolons, depending on the headings.** This one is minor.
   - Input: `0,20,ok;on / 1,40,ok;on`, or `t,T,fan;pump;door;heater / 0,20,1;0;0;1 / 1,40,1;0;0;1`, with the life table `1,100000 / 100,10`.
   - Right answer: 0.200%, which the same rows show under `t,T,status` and `t,T,flags`. README.md says that headings are optional, and that only the ones it lists are noticed. Neither file is a record if it's split at its semicolons, so there's nothing to guess.
   - What it did: exit code 1, with `line 1: "0,20,ok" isn't a number of seconds or a time like 2026-03-01 14:30:00`. The second file is refused in the same way, at line 2.

### What else I tried
- 300 generated records, with uneven steps, all three kinds of time, shuffled life tables of two to seven rows, and `--min`, `--max`, `--spike` and `--skip` together. 39 were rightly refused for having fewer than two readings left. The others each got 60 random keys, including `i`, `o`, `,` and `.`. A separate model agreed on the wear, the list's rows, the selection, the trace and the ends of its scale, the axis's ticks, each `×`, the ends' marks, the bars' lanes and the count of hidden cycles.
- The mouse, a paste, Ctrl-Z with `fg` and `bg`, the list's keys after the list was empty or the help was open, terminals from 1 by 1 to 1000 by 300, `NO_COLOR`, and other values of `TERM`, the locale and the time zone.
- Control codes and wide characters in a heading, negative and repeated options, numbers with 17 digits, and flat or very steep life tables.
- A log of 4.7 GB with 49 sensors, which loaded in 13 s and peaked at 9 GB. Also a log that grew while it was read, a pipe that stalled for two minutes, and Ctrl-C during the load.

### For the owner to decide
1. **Should keys do nothing while the terminal is too small?** At 60 by 15, `]` `x` `>` set a reading aside and raise the threshold, while the screen shows only "Make the terminal at least 72 by 18".
2. **Should more headings of a life table be refused?** This adds to questions 1 and 3 above. The example's wear is 0.807%. With its lives doubled under `Swing,Half cycles`, it shows 0.403% with no warning. With its columns swapped under `Cycle count,Swing` or `Lifetime,Swing`, it shows ~31.7%.
3. **Should `<` and `>` stop at the threshold that `--noise` gave?** With `--noise 0.7`, `>` and then `<` give 0.5, and only a restart gets 0.7 back.
