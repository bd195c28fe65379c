# Reviews

## 2027-01-07, at 5a6366b
**No bug found.** Everything below was run through the built program, on a pseudo-terminal.

### What I tried
- 500 generated records, full of ties and of swings on a bin's bound, each with some 75 random keys, singly and in bursts, and with resizes. A separate model agreed on the counts, the wear and its `~`, each histogram row and the highlight, the selection, the `Near` reading and the printed `--skip` line. That was with seven widths of `--bin`, and with none.
- Some 70 odd files: encodings, line endings, mixed separators, quotes, decimal commas, a repeated heading, a leap second, zones, and extreme times, temperatures and lives. Also odd spellings of `--bin`.
- Files that came through a link or a pipe, were swapped, or were emptied while in use, and signals after an `x`.
- 15.5 million rows with five million listed cycles, and half a million cycles nested one inside the next. The first loaded in under 5 s and peaked at 1.9 GB. A move took 0.3 to 1.2 s, a change of threshold up to 1.9 s, and an `x` or a `u` 2 to 3.6 s.

### For the owner to decide
None of these breaks a rule, but each could mislead a user. Rows are separated by ` / `. The short records use the life table `1,100000 / 100,10`.

1. **Should `2Nf` be refused, as `reversals` is?** It's the usual symbol for reversals to failure. The example's life table, with its lives doubled under `swing,2Nf`, shows 0.403% with no warning, where the wear is 0.807%.
2. **Should a quoted cell that spans lines be refused?** Ditto marks in a column of notes swallow rows. `t,T,note / 0,20,start / 1,30," / 2,90," / 3,40,end` is valid CSV with three readings, and shows 0.200% with nothing missing. Without the marks it shows 3.70%.
3. **Should more headings be refused?** The example in Fahrenheit shows ~4.65% under `Temp (degrees F)`, and under `cell (ºF)`, whose `º` only looks like a degree sign. A record with row numbers first, as in `,time,temp / 0,0,20 / 1,60,40 / 2,120,20`, has its times read as temperatures, and shows ~7.20% for a sensor named `time`.
4. **Is it enough to see a few bins at a time?** This is the open question in NOTES.md. With `--bin 5` at 80 by 24, `cell_joint` opens on 55° to 80° and `coolant` on 25° to 50°, so at first they have no row to compare. All 16 bins need a terminal of 57 rows. At 72 columns, `--bin 0.01` with five million cycles shows `…` for every share of the wear.
5. **Should the `--skip` line be printed after a signal too?** After SIGHUP or SIGTERM it isn't, so every `x` has to be done again.
6. **Should a date be rounded to the nearest microsecond, as seconds are?** NOTES.md says just "rounded", and a date is rounded down. `--skip 1/1` takes a reading at `0.9999999`, but a skip of 10:00:01 leaves one at `10:00:00.9999999`.

The gaps that you've already accepted act as documented: a week with no rows (the example falls to 0.405%, with nothing missing), a last line that's cut, a fault code of 9999, two bad readings in a row under `--spike`, and decimal commas with no headings. The last also covers times, so `2026-03-01 10:00:00,500,20` is read as 500 °C.
