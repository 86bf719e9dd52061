fn shown(text: Str) -> Text? { read_time(text).map(written => "{written.time}") }

expect shown("16:9") == "16:09:00"
expect shown(each("01:02:03", "1:2:3.456", "1:2:3,456")) == "1:02:03"
expect shown("2:03.5") == "0:02:03"
expect shown("9999:00") == "9999:00:00"
expect shown("100:75") == "101:15:00"

expect shown(each("9 pm", "9PM", "9 p", "9:00p", "9:00\u{202f}PM")) == "21:00:00"
expect shown("12:30 AM") == "0:30:00"
expect shown("12:30 PM") == "12:30:00"

test "what only resembles a time isn't one" {
  text = each("", "9", ":", "1::2", "1:2:3:4", "10000:1", "13 pm", "pm", "9 map", "1:2.x", "12A")
  expect shown(text) is none
}

test "a time is cut from the date before it" {
  evening = WrittenTime { time: Time { hours: 21, minutes: 30, seconds: 0 }, is_time_of_day: true }
  expect cut_last_time(each("1/8 21:30", "1/8, 9:30 PM", "1/8T21:30:00.0")) == ("1/8", evening)
  expect cut_last_time(each("21:30", "1/8/21:30", "1/8 21", "1/8T21:30Z")) is none
}
