test "times are read and written as H:MM:SS" {
  expect parse("1:02:03") == 3723 and parse("01:02:03") == 3723
  expect parse("24:10:00") == 87_000
  expect format(3723) == "1:02:03" and format(59) == "0:00:59" and format(360_000) == "100:00:00"
}

test "a time that isn't H:MM:SS or HH:MM:SS is refused" {
  for text in ["", "90", "1:30", "1:2:03", "1:02:3", "1:60:00", "1:00:60", "100:00:00"] {
    expect parse(text) is none
  }

  for text in [":00:00", "-1:00:00", "+1:00:00", "1:00:00:00", "1:00:00.5", "a:00:00"] {
    expect parse(text) is none
  }
}

test "a time reads back as it was written" (seconds: Seconds) {
  expect parse(format(seconds)) == seconds
}
