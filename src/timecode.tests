test "seconds and places on a timeline are read" {
  expect parse("2") == 2_000_000
  expect parse("0.05s") == 50_000
  expect parse("90") == parse("1:30")
  expect parse("1:02.5") == 62_500_000
  expect parse("1:00:02.125") == 3_602_125_000
  expect parse("100:00:00") == max_micros
}

test "anything else is refused" {
  expect parse(each("", "s", "-1", "+1", "1.", ".5", "1.2345", "1.-5", "2m", "1 ")) is none
  expect parse(each("1:5", "1:60", ":30", "1:00:00:00", "100:00:00.001")) is none
  expect parse("99999999999999999999") is none
}

test "a place that's shown reads back" (micros: Micros) {
  expect parse(place(micros)) == micros - micros % 1000
}

expect place(62_500_000) == "1:02.500"
expect length(1_250_000) == "1.25s"
expect length(1) == "0.001s"
