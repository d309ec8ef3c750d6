import ./small_school { january, refusal, rotating_calendar, small_calendar, usual_bells }

test "each date has its own bells" {
  days = small_calendar().days
  expect days.get(january(11))?.periods.get("1")?.clock_text() == "09:00-10:00"
  expect days.get(january(13))?.periods.get("1")?.start == span.at(january(13), 9 * 60 + 30)
  expect not days.has(january(14))
}

test "bad bells are refused" {
  expect refusal(() => {
    _ = small_calendar(bells: "{usual_bells}\nshort,3,11:00,11:00")
  }) == `"end" should be after the start, not "11:00"`

  expect refusal(() => {
    _ = small_calendar(bells: "{usual_bells}\nshort,2,11:00,12:00")
  }) == "short has period 2 twice"
}

test "bad dates are refused" {
  expect refusal(() => {
    _ = small_calendar("{rotating_calendar}\n2027-01-11,B,short")
  }) == "2027-01-11 is listed twice"

  expect refusal(() => { _ = small_calendar("{rotating_calendar}\n2027-01-14,B,long") })
    == `"bells" should be a name from bells.csv, not "long"`
}
