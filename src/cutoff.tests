fn cutoff_at(text: Str) -> Cutoff { Cutoff.read(text) else panic("it's a time") }

test "a start that's pasted in is read to the nanosecond" (instant: Instant) {
  cutoff = cutoff_at(Timestamp.from_nanos(instant).text())
  expect not cutoff.is_after(instant)
  if instant > 0 { expect cutoff.is_after(instant - 1) }
}

test "a cutoff may have trailing zeros, or an offset from UTC" {
  cutoff = cutoff_at(each("1970-01-01T00:00:01.500000000Z", "1970-01-01T01:00:01.500000000+01:00"))
  expect cutoff.is_after(1_499_999_999) and not cutoff.is_after(1_500_000_000)
}

test "a cutoff may be before or after every timestamp" {
  instant = each<Instant>(0, Int.max_value())
  expect not cutoff_at(each("0000-01-01T00:00:00Z", "1969-12-31T23:59:59.5Z")).is_after(instant)
  expect cutoff_at("9999-12-31T23:59:59.999999999Z").is_after(instant)
}

test "a cutoff needs a date that exists, a time and a zone, and has at most nine decimals" {
  text = each(
    "",
    "unknown",
    "2027-02-30T00:00:00Z",
    "2027-01-07",
    "2027-01-07T16:00:00",
    "2027-01-07T16:00:00.Z",
    "2027-01-07T16:00:00.0000000001Z",
  )
  expect Cutoff.read(text) is none
}
