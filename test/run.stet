// Reads the built program's help, and then starts it, types a few keys and quits.
import exec
import io
import ./driver

fn main() {
  built = Env.get("PROGRAM") else panic("PROGRAM isn't set")
  usage = exec.output("{built} --help", timeout: 60s)
  if not usage.contains("--bin DEGREES") { panic("--help printed {usage}") }

  io.save("pack.csv", "t,cell\n0,20\n60,60\n120,40\n180,50\n240,10\n")
  var program = driver.start()
  program.expect_after("", "1 full + 2 half cycles · noise < 0.5°")
  program.expect_after(">", "noise < 1°")
  program.expect_after("3]", "Near 50.00° at 0d 00:03:00")
  if program.quit() != "" { panic("it printed something") }
}
