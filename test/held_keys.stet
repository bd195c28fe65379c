// Sends ten seconds' worth of each held key at once, on noisy records with millions of cycles.
import io
import random
import ./driver { Driver }
import ./key_codes { ctrl_c, down, left, page_down, page_up, right, up }

const presses = 300
const time_to_catch_up = 3s

// The presses of a held key would have taken ten seconds to come.
const time_for_a_hold = 10s + time_to_catch_up

fn write_record(rows: Int) {
  var noise = random.new(1)
  io.save_with("pack.csv", durable: false, add => {
    for second in 0..rows {
      value = 30.0 + 15.0 * (F64(second) / 13751.0).sin() + 1.5 * noise.float() - 0.75
      add("{second},{value.to_fixed(2)}\n".bytes)
    }
  })
}

fn start_zoomed_in(setup: driver.Setup) -> Driver {
  var program = driver.start(setup)
  program.expect_after("", "in view")
  program.expect_after("+", "░█")
  program
}

fn check_wait(start: MonotonicTime, limit: Duration, task: Str) {
  wait = Clock.monotonic() - start
  if wait > limit { panic("it took {wait} to {task}") }
}

// The mark shows that the program has got to the end of the keys.
fn expect_soon(edit program: Driver, keys: Str, text: Str, limit: Duration = time_for_a_hold) {
  start = Clock.monotonic()
  program.expect_after("{keys}m", "◆ Marked")
  program.expect_after("m", "q quit")
  program.expect_after("", text)
  check_wait(start, limit, "show {text}")
}

fn quit_soon(edit program: Driver, keys: Str, exit_code: Int) {
  start = Clock.monotonic()
  printed = program.quit(keys, exit_code)
  if printed != "" { panic("it printed {printed}") }
  check_wait(start, time_for_a_hold, "quit")
}

fn hold_each_key(edit program: Driver) {
  expect_soon(edit program, down.repeat(presses), "#301 ")
  expect_soon(edit program, up.repeat(presses), "#1 ")
  expect_soon(edit program, page_down.repeat(presses), "#1501 ")
  expect_soon(edit program, page_up.repeat(presses), "#1 ")
  expect_soon(edit program, right.repeat(presses), "at 179d 09:33:19 ·")
  expect_soon(edit program, left.repeat(presses), "at 0d 00:00:00 ·")
  expect_soon(edit program, "n".repeat(presses), "#301 ")
  expect_soon(edit program, "p".repeat(presses), "#1 ")
  expect_soon(edit program, "+".repeat(presses), "· 4s in view")
  expect_soon(edit program, "-".repeat(presses), "179d 9h in view")

  // This pans at every zoom.
  expect_soon(edit program, "+{right.repeat(12)}".repeat(presses / 13), "· 4s in view")
}

fn main() {
  write_record(2_600_000)
  var month = start_zoomed_in(:plain)
  expect_soon(edit month, down.repeat(presses), "#301 ", time_to_catch_up)
  quit_soon(edit month, "q", 0)

  write_record(15_500_000)
  var plain = start_zoomed_in(:plain)
  hold_each_key(edit plain)
  quit_soon(edit plain, "0+{down.repeat(presses)}q", 0)

  var binned = start_zoomed_in(:narrowest_bins)
  expect_soon(edit binned, down.repeat(presses), "#301 ")
  quit_soon(edit binned, "{right.repeat(presses)}{ctrl_c}", 130)
}
