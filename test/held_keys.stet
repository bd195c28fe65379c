// Sends ten seconds' worth of each held key at once, on six months of noisy readings that list 3.5
// million cycles.
import io
import random
import ./driver { Driver }

const rows = 15_500_000
const presses = 300
const time_to_catch_up = 3s

const up = "\x1b[A"
const down = "\x1b[B"
const right = "\x1b[C"
const left = "\x1b[D"
const page_up = "\x1b[5~"
const page_down = "\x1b[6~"

fn check_wait(start: MonotonicTime, task: Str) {
  wait = Clock.monotonic() - start
  if wait > time_to_catch_up { panic("it took {wait} to {task}") }
}

// The mark shows that the program has got to the end of the keys.
fn expect_soon(edit program: Driver, keys: Str, text: Str) {
  start = Clock.monotonic()
  program.expect_after("{keys}m", "◆ Marked")
  program.expect_after("m", "q quit")
  program.expect_after("", text)
  check_wait(start, "show {text}")
}

fn hold_each_key(edit program: Driver) {
  program.expect_after("+", "89d 16h in view")
  expect_soon(edit program, down.repeat(presses), "#301 ")
  expect_soon(edit program, up.repeat(presses), "#1 ")
  expect_soon(edit program, page_down.repeat(presses), "#1801 ")
  expect_soon(edit program, page_up.repeat(presses), "#1 ")
  expect_soon(edit program, right.repeat(presses), "at 179d 09:33:19 ·")
  expect_soon(edit program, left.repeat(presses), "at 0d 00:00:00 ·")
  expect_soon(edit program, "n".repeat(presses), "#301 ")
  expect_soon(edit program, "p".repeat(presses), "#1 ")
  expect_soon(edit program, "+".repeat(presses), "· 4s in view")
  expect_soon(edit program, "-".repeat(presses), "179d 9h in view")

  // This pans at every zoom.
  expect_soon(edit program, "+{right.repeat(12)}".repeat(presses / 13), "· 4s in view")
  program.expect_after("0+", "89d 16h in view")
}

fn main() {
  var noise = random.new(1)
  io.save_with("pack.csv", durable: false, add => {
    for second in 0..rows {
      value = 30.0 + 15.0 * (F64(second) / 13751.0).sin() + 1.5 * noise.float() - 0.75
      add("{second},{value.to_fixed(2)}\n".bytes)
    }
  })

  for (setup, keys, exit_code) in [
    (driver.Setup.plain, down.repeat(presses) + "q", 0),
    (driver.Setup.narrowest_bins, right.repeat(presses) + "\x03", 130),
  ] {
    var program = driver.start(setup)
    hold_each_key(edit program)
    start = Clock.monotonic()
    if program.quit(keys, exit_code) != "" { panic("it printed something") }
    check_wait(start, "quit")
  }
}
