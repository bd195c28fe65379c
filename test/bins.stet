// Steps through a hundred million bins: the narrowest width, and the largest possible swing.
import io
import ./driver

const wobbles = 1_000_000

fn main() {
  // One rise is interrupted by a cycle of 5°, and then by a million of 1°.
  io.save_with("pack.csv", durable: false, add => {
    add("-3,-273.15\n-2,15\n-1,10\n".bytes)
    for second in 0..2 * wobbles { add("{second},{21 - second % 2}\n".bytes) }
    add("{2 * wobbles},1000000\n".bytes)
  })

  var program = driver.start(:narrowest_bins)
  program.expect_after("", "1,000,001 full + 1 half cycles")
  program.expect_after("", "< 1000273.11 1,000,001")
  program.expect_after("", "1000273.15–1000273.16")
  program.expect_after(`{`, "5–5.01         1    0")
  program.expect_after(`{`, "1–1.01 1,000,000    0")
  program.expect_after("", "≥ 1.02         1    1")
  if program.quit() != "" { panic("it printed something") }
}
