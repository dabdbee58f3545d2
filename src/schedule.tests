import ./fixtures { period }

test "a time reads back as it's printed" (time: ClockTime) {
  expect ClockTime.read("{time}") == time
}

expect ClockTime.read("6:30") == ClockTime { minute: 390 }
expect ClockTime.read("24:00") == ClockTime { minute: 0 }
expect describe(1440 + 390) == "day 2 06:30"

test "other text isn't a time" {
  expect ClockTime.read(each("", "9", ":30", "9:5", "24:01", "12:60", "-1:00", "09:00:00")) is none
}

test "a period covers its first minute and not the one at its end" {
  lesson = period("09:00", "10:00")
  expect [539, 540, 599, 600].map(minute => lesson.covers(minute)) == [false, true, true, false]
  expect lesson.covers(1440 + 540)
}

test "a period may cross midnight, or last all day" {
  night = period("23:00", "05:00")
  expect night.length() == 360
  expect night.covers(0) and night.covers(1380) and not night.covers(300)
  expect period("00:00", "24:00").length() == 1440
}
