fn rewritten(text: Str) -> Text? { "{try Skip.read(text)}" }

test "times are written as in a record" {
  expect rewritten("-1.50/2e1") == "-1.5/20" and rewritten(" 100 / 100 ") == "100/100"
  expect rewritten("2026-01-01/2026-01-02 10:30") == "2026-01-01T00:00:00/2026-01-02T10:30:00"
  expect rewritten("2026-03-01T10:00:00.25+01:00[Europe/Paris]/2026-03-01T09:30Z")
    == "2026-03-01T09:00:00.25Z/2026-03-01T09:30:00Z"
}

test "a stretch that's backwards, unreadable or of two kinds is refused" {
  text = each(
    "3/2",
    "3",
    "",
    "/",
    "3/",
    "/3",
    "1/2/3",
    "a/b",
    "0/2026-01-01",
    "2026-01-01/2026-01-02T00:00Z",
  )
  expect Skip.read(text) is none
}

fn reads_back(kind: clock.Clock, a: Time, b: Time) -> Bool {
  skip = Skip { clock: kind, stretch: Stretch { from: min(a, b), to: max(a, b) } }
  Skip.read("{skip}") == skip and "{skip}".bytes.all(byte => "0123456789-.:/TZ".has(byte))
}

test "any seconds read back exactly, and need no quotes" (a: Time, b: Time) {
  expect reads_back(:elapsed, a, b)
}

// A record's dates are in the years 0 to 9999.
type Dated = Time where -62_167_219_200_000_000 <= it < 253_402_300_800_000_000

test "any dates read back exactly, and need no quotes" (a: Dated, b: Dated) {
  expect reads_back(each(clock.Clock.local, :utc), a, b)
}

test "a record has no date outside the years 0 to 9999" {
  expect clock.parse(each("0000-01-01T00:00+00:01", "9999-12-31T24:00", "9999-12-31T23:59-00:01"))
    is none
}
