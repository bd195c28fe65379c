// Explores 90 days of samples at one a second, whose cycles are known.
import io
import ./driver

const days = 90
const half_day = 43_200

// In thousandths of a degree. Each day rises by 43.2° until noon, and falls again. Every fourth
// second is 0.1° too low, which makes one small cycle each time.
fn temperature(second: Int) -> Int {
  ramp = half_day - (second % (2 * half_day) - half_day).abs()
  20_000 + ramp - (if second % 4 == 2 and ramp > 100 { 100 } else { 0 })
}

fn main() {
  io.save_with("pack.csv", durable: false, add => {
    for second in 0..=days * 2 * half_day {
      value = temperature(second)
      add("{second},{value / 1000}.{(value % 1000).zero_pad(3)}\n".bytes)
    }
  })

  // 90 swings up and down again use 90 × 43.2² millionths of the life.
  var program = driver.start()
  program.expect_after("", "7,776,001 samples over 90d 0h")
  program.expect_after("", "Wear 16.8% of life · 89 full + 2 half cycles")
  program.expect_after("2[", "Near 63.20° at 1d 12:00:00")
  program.expect_after("]", "Near 20.00° at 2d 00:00:00")

  // That's the 89, and on each of the 180 ramps, 10,800 dips but for the 25 at its foot.
  program.expect_after("<<<<", "1,939,589 full + 2 half cycles · noise < 0.05°")
  program.expect_after("", "1,939,500")  // the histogram's first bin

  // The dips are of 0.099°, far below the life table, and use 1.9% of the life between them.
  program.expect_after("", "Wear ~18.7% of life")
  if program.quit() != "" { panic("it printed something") }
}
