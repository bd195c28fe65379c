// Sets bad readings aside, by rule and by eye, in four million rows whose cycles are known.
import io
import ./driver

const days = 47
const half_day = 43_200

// Each day rises by 43.2° until noon, and falls again. It has one fault code. The record also has
// one spike, and two bad readings in a row that no rule finds.
fn reading(second: Int) -> Text {
  if second % (2 * half_day) == 1000 { return "-9999" }
  if second == 200_000 { return "85" }
  if second is 500_000 | 500_001 { return "120" }
  value = 20_000 + half_day - (second % (2 * half_day) - half_day).abs()
  "{value / 1000}.{(value % 1000).zero_pad(3)}"
}

fn main() {
  io.save_with("pack.csv", durable: false, add => {
    for second in 0..=days * 2 * half_day { add("{second},{reading(second)}\n".bytes) }
  })

  var program = driver.start(:rules)
  program.expect_after("", "4,060,753 samples over 47d 0h · 48 set aside")
  program.expect_after("1]", "Near 120.00° at 5d 18:53:20")
  program.expect_after("x", "Near 120.00° at 5d 18:53:21")

  // 47 swings up and down again use 47 × 43.2² millionths of the life.
  program.expect_after("x", "Wear 8.77% of life · 46 full + 2 half cycles")

  // Without the 43,201 readings of the first fall, counting carries on across the gap.
  program.expect_after("1[m]x", "· 43,251 set aside")
  program.expect_after("", "━43.19°━")
  program.expect_after("u", "· 50 set aside")

  printed = program.quit()
  if printed != "--skip=500000/500000 --skip=500001/500001" { panic("it printed {printed}") }
}
