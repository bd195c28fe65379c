test "a swing is rounded down, and a tiny one keeps its digits" {
  expect swing(9.999) == "9.99°" and swing(10) == "10.00°" and swing(0.004) == "0.004°"
}

test "wear has three figures, however small it is" {
  expect [0.0, 0.34251, 0.099996, 0.0000123, 4.5e-9, 123.456].map(share => percent(share))
    == ["0%", "34.3%", "10.0%", "0.00123%", "4.5e-7%", "12,346%"]
  expect figures(F64.infinity()) == "∞" and figures(2.5e12) == "2.5e12"
  expect figures(265_867_493.0) == "2.7e8"
}

test "a duration has two units" {
  expect [250_000, 59 * second, 61 * second, 3 * hour, 100 * day + 90 * minute].map(
    micros => duration(micros)
  ) == ["0.25s", "59s", "1m 1s", "3h 0m", "100d 1h"]
  expect duration(minute) == "1m 0s" and duration(day) == "1d 0h"
}

test "a time is written in the file's own terms" {
  expect moment(:local, day + 90 * minute + 500_000) == "1970-01-02 01:30:00.5"
  expect moment(:utc, -second) == "1969-12-31 23:59:59"
  expect moment(:elapsed, 3 * day + second) == "3d 00:00:01"
  expect moment(:elapsed, -second) == "-0d 00:00:01"
}

test "a tick says no more than its step needs" {
  expect tick(:local, day, hour) == "1970-01-02" and tick(:local, day + hour, hour) == "01:00"
  expect tick(:elapsed, 2 * day, day) == "2d" and tick(:elapsed, minute, second) == "00:01:00"
}
