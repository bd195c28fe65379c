// Which files the program accepts, and how it refuses the others.
import ../main { launch }
import ../samples { one_rise, table_10_to_20 }

with main

test "a bad record is refused with its file and line" {
  expect launch("0,20 / 0,21")
    .is_refusal("pack.csv: line 2: this time isn't later than the one before it")
}

test "a bad life table is refused" {
  expect launch(joint: "10,500").is_refusal("life.csv: a life table needs at least two rows")
}

// Encodings

fn either_degree_sign() -> List<u8> { each<List<u8>>([0xb0], [0xc2, 0xb0]) }

test "a heading needn't be UTF-8" {
  expect launch(concat(["t,", [0xb0], "C\n0,20\n1,21\n"])).exit_code == 0
}

test "a sensor is chosen by its heading, however the file writes a degree sign" {
  (sign, note) = (either_degree_sign(), each<List<u8>>([], [0xb0], [0xc2, 0xb0]))
  run = launch(concat(["t,note,b ", sign, "C\n0,", note, ",20\n1,,27\n"]), "--column 'b °C'")
  expect run.exit_code == 0 and run.has_drawn(["b °C", "Heats 7.00°"])
}

test "a number with a byte that isn't UTF-8 is refused" {
  run = launch(concat(["0,20\n1,2", [u8(each(0x85, 0xa0, 0xb0, 0xb2))], "\n"]))
  expect run.exit_code == 1 and run.errors[0].starts_with("cycles: pack.csv: line 2: ")
}

// A life table's headings and numbers

test "a life table with its cycles first is refused" {
  (first, second) = each(("Cycles to failure", "dT"), ("N_f", "range"), ("cycles", "swing"))
  expect launch(joint: "{first},{second} / 1000,10 / 250,20")
    .is_refusal("life.csv: line 1: \"{first}\" names the life, but the swing comes first")
}

test "a life table of amplitudes or reversals is refused" {
  (headings, cell) = each(
    ("Amplitude (°C),cycles", "Amplitude (°C)"),
    ("swing,Reversals to failure", "Reversals to failure"),
  )
  expect launch(joint: "{headings} / {table_10_to_20}").is_refusal(
    "life.csv: line 1: \"{cell}\" names half swings or half cycles, "
      + "but the table takes whole swings, from valley to peak, and whole cycles"
  )
}

test "a life table's other headings don't change the wear" {
  headings = each("", "swing of the cycles,life / ", "cycle range (K),Nf / ", "range,count / ")
  expect launch(joint: headings + table_10_to_20).shows_wear("0.200%")
}

test "a life table's headings for half cycles go unnoticed, unless they say reversals" {
  headings = each("swing,2Nf", "Swing,Half cycles")
  expect launch(joint: "{headings} / {samples.table_1_to_100}").shows_wear("0.200%")
}

test "a life that may have a thousands point is refused, whatever the separator" {
  (joint, line, cell, plainly) = each(
    ("swing;cycles / 10;1.000 / 20;250", 2, "1.000", "1000 or 1"),
    ("10,1000 / 20,250.000", 2, "250.000", "250000 or 250"),
    ("10;160.000 / 20;26.000 / 40;3.800 / 60;1.150", 1, "160.000", "160000 or 160"),
    ("10\t1000 / 20\t15.625", 2, "15.625", "15625 or 15.6250"),
  )
  expect launch(joint: joint).is_refusal(
    "life.csv: line {line}: \"{cell}\" could be read in two ways, "
      + "with a thousands point or a decimal point. Write {plainly}"
  )
}

test "a time, a reading, a swing, or a life with a sign or an exponent may have three places" {
  record = each(one_rise, "0.000,20.000 / 1.000,40.000")
  joint = "10.000,1000.000 / 20.000,{each("2.500e2", "+250.000")}"
  expect launch(record, joint: joint).shows_wear("0.200%")
}

// Fahrenheit

fn with_a_room(sign: [u8]) -> List<u8> {
  concat(["time,cell ", sign, "C,room (", sign, "F)\n0,20,68\n1,40,104\n"])
}

test "a sensor in Fahrenheit is refused when it's chosen, however the file writes a degree sign" {
  expect launch(with_a_room(either_degree_sign()), "--column 'room (°F)'")
    .is_refusal(`pack.csv: line 1: "room (°F)" says Fahrenheit, but °C is needed`)
}

test "a sensor in Fahrenheit is ignored when another is in use" {
  expect launch(with_a_room("°")).shows_wear("0.200%")
}

test "a second column in Fahrenheit is refused" {
  cell = each("T_degF", "cell [f]")
  expect launch("time,{cell} / {one_rise}")
    .is_refusal("pack.csv: line 1: \"{cell}\" says Fahrenheit, but °C is needed")
}

test "a life table whose swing is in Fahrenheit is refused" {
  expect launch(joint: "swing [degF],cycles / {table_10_to_20}")
    .is_refusal(`life.csv: line 1: "swing [degF]" says Fahrenheit, but °C is needed`)
}

test "a heading that only has an F is taken to be in °C" {
  headings = each("time,Cell F", "time,90°front", "time (ms),temp_F", "t,Temp (degrees F)")
  expect launch("{headings} / {one_rise}").shows_wear("0.200%")
}

// Quotes and separators

const runs_past = "a quote runs past the end of this line"

test "ditto marks, or a note of two lines, are refused where the cell starts" {
  (rows, line) = each(
    (`t,T,note / 0,20,start / 1,30," / 2,90," / 3,40,end`, 3),
    (`0,20," / 1,90," / 2,40,end`, 1),
    (`t,T,note / 0,20,"two / lines" / 1,40,end`, 2),
  )
  expect launch(rows).is_refusal("pack.csv: line {line}: {runs_past}")
}

test "a life table's cell that spans lines is refused where it starts" {
  expect launch(joint: `swing,cycles / 10,"1000 / " / 20,250`)
    .is_refusal("life.csv: line 2: {runs_past}")
}

test "a heading may span lines, and a note may be a quoted ditto mark" {
  (rows, count, wear) = each(
    (`t,"T / (°C)" / 0,20 / 1,40`, 2, "0.200%"),
    (`t,T,note / 0,20,start / 1,30,"""" / 2,90,"""" / 3,40,end`, 4, "3.70%"),
  )
  run = launch(rows)
  expect run.has_drawn(["{count} samples"]) and run.shows_wear(wear)
}

test "a stray quote that opens in a heading takes the lines up to the next quote" {
  run = launch(`t,T," / 0,20,a / 1,90," / 2,30,b / 3,50,c`)
  expect run.has_drawn(["2 samples"]) and run.shows_wear("0.200%")
}

test "other separators may be in a column that isn't in use, or in a heading" {
  rows = each(
    "0,20,ok;on / 1,40,ok;on",
    "0,20,ok\ton / 1,40,ok\ton",
    `0,20,"ok;on" / 1,40,"ok;on"`,
    "t,T,fan;pump;door;heater / 0,20,1;0;0;1 / 1,40,1;0;0;1",
    "0;20;ok,on / 1;40;ok,on",
    "Time, s;Temp, C / 0;20 / 1;40",
  )
  run = launch(rows)
  expect run.has_drawn(["2 samples"]) and run.shows_wear("0.200%")
}

test "decimal commas aren't taken for separators" {
  (rows, line) =
    each(("0;20,5 / 1;40,5", 1), ("0,5;20,5 / 1,5;40,5", 1), ("t;T / 0,5;20,5 / 1,5;40,5", 2))
  run = launch(rows)
  expect run.exit_code == 1 and run.errors[0].starts_with("cycles: pack.csv: line {line}: ")
}
