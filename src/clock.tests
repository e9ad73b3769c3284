import random

fn at(text: Str) -> Instant { parse_instant(text) else panic("not a timestamp") }

test "timestamps are read to the nanosecond, in any zone" {
  expect at("1970-01-01T00:00:01.000000002Z") == 1_000_000_002
  expect at("2027-01-06T10:00:00+01:00") == at("2027-01-06T09:00:00Z")
  expect parse_instant("2027-01-06T10:00:00") is none
  expect parse_instant("2027-02-30T10:00:00Z") is none
}

test "a leap second is the second after it, and digits past the nanosecond are dropped" {
  expect at("2016-12-31T23:59:60Z") == at("2017-01-01T00:00:00Z")
  expect at("1970-01-01T00:00:00.0000000019Z") == 1
}

test "a time outside the years 0 to 9999 in UTC is unreadable" {
  expect parse_instant(each("0000-01-01T00:00:00+01:00", "9999-12-31T23:59:59-01:00")) is none
}

test "a strict timestamp has only the offsets that RFC 3339 allows" {
  ending = each("T09:00:00Z", "t09:00:00z", " 10:00:00+01:00", "T03:30:00.0-05:30")
  expect parse_strict_instant("2027-01-06{ending}") == at("2027-01-06T09:00:00Z")
  expect parse_strict_instant("2027-01-06T10:00:00" + each("", "+01", "+0100", "-01", ".5-0100"))
    is none
}

test "a span has its start and not its end, and a missing side is open" {
  times: List<Instant> = [-1, 0, 1, 2, 3]
  expect times.filter(time => Span { since: 0, until: 2 }.has(time)) == [0, 1]
  expect times.filter(time => Span { since: 2 }.has(time)) == [2, 3]
  expect times.filter(time => Span { until: 0 }.has(time)) == [-1]
  expect times.all(time => Span {}.has(time))
}

test "a count is exact, and rounded down to a nanosecond" {
  expect parse_count("1799227800.5", :s) == at("2027-01-06T09:30:00.5Z")
  expect parse_count("1799229600.1230000009", :s) == at("2027-01-06T10:00:00.123Z")
  expect parse_count("1799229600.123000001", :s) == at("2027-01-06T10:00:00.123000001Z")
  expect parse_count(each("1799226000123", "1.799226000123e12", "17992260001230E-1"), :ms)
    == at("2027-01-06T09:00:00.123Z")
  expect parse_count("1799226000123456", :us) == at("2027-01-06T09:00:00.123456Z")
  expect parse_count("1799226000123456789.9", :ns) == at("2027-01-06T09:00:00.123456789Z")
  expect parse_count("0.{"0".repeat(5000)}1799226e+5010", :s) == at("2027-01-06T09:00:00Z")
  expect parse_count("1799226e{"0".repeat(30)}3", :s) == at("2027-01-06T09:00:00Z")
}

test "a count has to be in the years 1980 to 9999" {
  expect parse_count("315532800", :s) == at("1980-01-01T00:00:00Z")
  expect parse_count("253402300799.9999999999", :s) == at("9999-12-31T23:59:59.999999999Z")
  expect parse_count(each("315532799.9999999999", "253402300800", "-1799226000"), :s) is none

  huge = "9".repeat(50)
  expect parse_count(each("0", "-0", "0e{huge}", huge, "1e{huge}", "1e-{huge}"), each(Unit.all))
    is none
}

test "a count is a JSON number and nothing else" {
  expect parse_count(each("", "NaN", "2027-01-06T09:00:00Z", ".1799226e10"), :s) is none
  expect parse_count(each("+", "0", " ", "\u{feff}") + "1799226000", :s) is none
  expect parse_count("1799226000" + each(".", "e", " ", "\n", "s"), :s) is none
}

// Writes digits × 10^power, with its point anywhere and an exponent to make up for that.
fn respelled(edit rng: random.Rng, digits: Str, power: Int) -> Text {
  point = rng.below(digits.size)
  whole = if point == 0 { "0" } else { digits[..point] }
  "{whole}.{digits[point..]}{["e", "E"][rng.below(2)]}{power + digits.size - point}"
}

test "an instant is the same in each unit and spelling, and unreadable in a wrong unit" (
  seed: u32,
) {
  var rng = random.new(seed)
  seconds = 315_532_800 + rng.below([10, 2_000_000_000, 253_086_768_000][rng.below(3)])
  nanos = rng.below(1_000_000_000)
  finer = ["", "0", "5", "999"][rng.below(4)]
  fraction = nanos.zero_pad(9) + finer
  instant = at("{time.format(Moment.from_seconds(seconds))[..19]}.{fraction}Z")
  expect instant == i128(seconds) * 1_000_000_000 + nanos

  for (unit, places) in [(Unit.s, 0), (Unit.ms, 3), (Unit.us, 6), (Unit.ns, 9)] {
    plain = "{seconds}{fraction[..places]}.{fraction[places..]}".trim_suffix(".")
    for count in [plain, respelled(edit rng, "{seconds}{fraction}", places - fraction.size)] {
      expect parse_count(count, unit) == instant
      expect Unit.all.count(other => parse_count(count, other) is not none) == 1
    }
  }
}

test "an instant is written as it was read" {
  text = each("0000-01-01T00:00:00Z", "1969-12-31T23:59:59.5Z", "9999-12-31T23:59:59.999999999Z")
  expect instant_text(at(text)) == text
}

test "a window may end after the year 9999" {
  expect instant_text(at("9999-12-31T23:59:59Z") + 1_000_000_000) == "the end of the year 9999"
}

test "lengths of time" {
  expect length_of(90s) == 90_000_000_000
  expect length_of(-1s) is none
  expect length_text(90_000_000_000) == "1m30s"
  expect length_text(1_000_000_001) == "1.000001s"
}

test "the watermark passes a time only when the newest is beyond it plus the lateness" {
  var watermark = Watermark.new(5)
  expect not watermark.has_passed(-100)
  watermark.see(15)
  expect watermark.has_passed(9) and not watermark.has_passed(10)
  watermark.see(12)
  expect watermark.has_passed(9) and not watermark.has_passed(10)
}
