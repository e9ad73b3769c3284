fn at(text: Str) -> Instant { parse_instant(text) else panic("not a timestamp") }

test "timestamps are read to the nanosecond, in any zone" {
  expect at("1970-01-01T00:00:01.000000002Z") == 1_000_000_002
  expect at("2027-01-06T10:00:00+01:00") == at("2027-01-06T09:00:00Z")
  expect parse_instant("2027-01-06T10:00:00") is none
  expect parse_instant("2027-02-30T10:00:00Z") is none
}

test "a leap second is the second after it, and digits past the nanosecond are dropped" {
  expect at("2016-12-31T23:59:60Z") == at("2017-01-01T00:00:00Z")
  expect at("1970-01-01T00:00:00.0000000019Z") == 1
}

test "a time outside the years 0 to 9999 in UTC is unreadable" {
  expect parse_instant(each("0000-01-01T00:00:00+01:00", "9999-12-31T23:59:59-01:00")) is none
}

test "an instant is written as it was read" {
  text = each("0000-01-01T00:00:00Z", "1969-12-31T23:59:59.5Z", "9999-12-31T23:59:59.999999999Z")
  expect instant_text(at(text)) == text
}

test "a window may end after the year 9999" {
  expect instant_text(at("9999-12-31T23:59:59Z") + 1_000_000_000) == "the end of the year 9999"
}

test "spans" {
  expect span_of(90s) == 90_000_000_000
  expect span_of(-1s) is none
  expect span_text(90_000_000_000) == "1m30s"
  expect span_text(1_000_000_001) == "1.000001s"
}

test "the watermark passes a time only when the newest is beyond it plus the lateness" {
  var watermark = Watermark.new(5)
  expect not watermark.has_passed(-100)
  watermark.see(15)
  expect watermark.has_passed(9) and not watermark.has_passed(10)
  watermark.see(12)
  expect watermark.has_passed(9) and not watermark.has_passed(10)
}
