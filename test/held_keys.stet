// Sends ten seconds' worth of a held key at once, on a noisy record with many cycles.
import io
import random
import ./driver { Driver }

const rows = 2_600_000
const presses = 300
const time_to_catch_up = 3s

const down = "\x1b[B"

fn expect_soon(edit program: Driver, keys: Str, text: Str) {
  start = Clock.monotonic()
  program.expect_after(keys, text)
  wait = Clock.monotonic() - start
  if wait > time_to_catch_up { panic("it took {wait} to show {text}") }
}

fn main() {
  var noise = random.new(1)
  io.save_with("pack.csv", durable: false, add => {
    for second in 0..rows {
      value = 30.0 + 15.0 * (F64(second) / 13751.0).sin() + 1.5 * noise.float() - 0.75
      add("{second},{value.to_fixed(2)}\n".bytes)
    }
  })

  var program = driver.start()
  program.expect_after("+", "in view")
  expect_soon(edit program, down.repeat(presses), "#301 ")
  if program.quit() != "" { panic("it printed something") }
}
