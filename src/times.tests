test "a time may have hours, minutes and a fraction" {
  expect parse_time("90") == 90_000
  expect parse_time("1.5") == 1500
  expect parse_time("90:00.05") == 5_400_050
  expect parse_time("01:02:03,004") == 3_723_004
  expect format_time(3_723_004) == "01:02:03.004"
}

test "anything else isn't a time" {
  text = each("", ".5", "1.", "1.0005", "1:60", "1::2", "1:2:3:4", "-1", "+1", " 1", "1.5,0", "1s")
  expect parse_time(text) is none
}

test "a time that's too large is refused" {
  expect parse_time("1000000000000000") == max_time
  text = each("1000000000000000.001", "9223372036854775807", "18446744073709551615:00:00")
  expect parse_time(text) is none
}

test "an offset may have one sign" {
  expect parse_offset("-1:00.5") == -60_500
  expect parse_offset("+2") == 2000 and parse_offset("2") == 2000
  expect parse_offset(each("--2", "++2", "+-2", "-")) is none
}

test "a printed time reads back" (time: Time) { expect parse_time(format_time(time)) == time }
