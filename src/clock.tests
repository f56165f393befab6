test "a time reads back as it's written" (written: ClockTime) {
  expect ClockTime.read("{written}") == written
}

test "a T and zero seconds are accepted, as spreadsheets write them" {
  expect ClockTime.read(each("1970-01-02 06:30", "1970-01-02T06:30:00"))
    == ClockTime { minute: 1830 }
}

test "anything but a whole minute of a real day is refused" {
  text = each("", "2027-01-04", "2027-02-30 06:00", "2027-01-04 25:00", "2027-01-04 06:00:30")
  expect ClockTime.read(text) is none
}
