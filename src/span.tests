expect parse_clock("9:05") == 545
expect parse_clock("23:59") == 1439
expect parse_clock(each("", "9", "9:5", "24:00", "10:60", "-1:00", "9.05", "09:00:00")) is none
expect both_readings("1:30") == (90, 810)
expect both_readings(each("01:30", "0:59", "7:00", "1:60", "1:3", ":30")) is none

test "a time reads back as it's written, on any date" (date: time.Date, clock: ClockTime) {
  expect parse_clock(clock_text(at(date, clock))) == clock
}

test "a day ends where the next begins" (date: time.Date) {
  next = date.plus_days(1) else return
  expect whole_day(date).end == whole_day(next).start
  expect not whole_day(date).overlaps(whole_day(next))
}
