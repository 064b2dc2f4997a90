test "a line gives its four fields" {
  expected = Sample { time: 1799316000000000001, state: :locked, offset_ns: -12, correction: 4.375 }
  expect parse("1799316000000000001 locked -12 4.375") == expected
  expect parse(" 1799316000000000001\tlocked  -12 +4.375\r") == expected
}

test "a line that isn't a sample says why" {
  expect parse(each("", "1 locked 0", "1 locked 0 0 0")) fails :bad_fields
  expect parse([0xff]) fails :bad_fields
  expect parse("{each("-1", "1.5", "9223372036854775808")} locked 0 0") fails :bad_time
  expect parse("1 LOCKED 0 0") fails :bad_state
  expect parse("1 locked 0.5 0") fails :bad_offset
  expect parse("1 locked 0 {each("nan", "0.0000001", "1000000000.000001")}") fails :bad_correction
}

test "any sample reads back as it was written" (sample: Sample) {
  line = "{sample.time} {sample.state.name} {sample.offset_ns} {sample.correction}"
  expect parse(line) == sample
}

test "a damaged line never causes a panic" (position: u8, byte: u8) {
  var line = copy "1799316000000000000 holdover -12 4210.375".bytes
  line[Int(position) % line.size] = byte
  _ = parse(line) catch _ { return }
}
