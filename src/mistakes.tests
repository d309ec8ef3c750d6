import ./one_pupil { away, lesson, marked, with_entries }

fn doubted(class: [PupilDay]) -> List<Text> {
  doubted_registers(class, all_absent_registers(class)).map(lesson => lesson.period)
}

fn missed_second() -> PupilDay { marked([:present, :absent, :late]) }

fn away_all_day() -> PupilDay { marked([:absent, :absent, :absent]) }

test "a class marked absent between two lessons that it attended is doubted" {
  expect doubted([missed_second(), missed_second()]) == ["2"]
}

test "one pupil isn't a class, and one pupil marked in clears the register" {
  expect doubted([missed_second()]).is_empty()
  expect doubted([missed_second(), missed_second(), marked([:present, :late, :present])]).is_empty()
}

test "most of the class has to attend either side, leaving out those with notes" {
  expect doubted([missed_second(), missed_second(), away_all_day()]) == ["2"]
  expect doubted([missed_second(), missed_second(), away_all_day(), away_all_day()]).is_empty()
  ill = marked([:absent, :absent, :absent], [away(:note, 0, 1440)])
  expect doubted([missed_second(), missed_second(), ill, ill]) == ["2"]
}

test "pupils whom the office has logged are left out of the head counts" {
  gone = with_entries(away_all_day(), [(500, :home)])
  expect doubted([missed_second(), missed_second(), gone, gone]) == ["2"]
  unmarked = PupilDay { ..gone, marks: [] }
  expect doubted([missed_second(), missed_second(), unmarked, unmarked]) == ["2"]
}

test "a teacher who marks only the truants hasn't marked the whole class absent" {
  var unmarked = marked([:present, :present, :present])
  _ = unmarked.marks.remove(1)
  expect doubted([missed_second(), missed_second(), unmarked, unmarked]).is_empty()
  expect doubted([missed_second(), missed_second(), unmarked]) == ["2"]
}

test "a first lesson and a double lesson can be doubted, but a last lesson can't" {
  first = marked([:absent, :present])
  expect doubted([first, first]) == ["1"]
  double = marked([:present, :absent, :absent, :present])
  expect doubted([double, double]) == ["2", "3"]
  last = marked([:present, :absent])
  expect doubted([last, last]).is_empty()
}

test "a pupil marked in by another class was probably marked absent by mistake" {
  var pupil_day = marked([:present, :absent])
  pupil_day.marks.push(Mark { lesson: lesson(2, "Violin"), attendance: :present })
  expect explain(lesson(2), pupil_day, Set()) == :other_class
}

test "an absence in a free period is a mistake, unless there's no timetable at all" {
  pupil_day = missed_second()
  expect explain(lesson(2), pupil_day, Set()) is none
  expect explain(lesson(2), PupilDay { ..pupil_day, timetable: [lesson(1)] }, Set()) == :free_period
  expect explain(lesson(2), PupilDay { ..pupil_day, timetable: [] }, Set()) is none
}

test "a pupil due back during a lesson was probably late, if they attend the next" {
  dentist = [away(:note, 0, 570)]
  expect explain(lesson(1), marked([:absent, :present], dentist), Set()) == :came_back
  expect explain(lesson(1), marked([:absent, :absent, :present], dentist), Set()) is none
  expect explain(lesson(1), marked([:absent], dentist), Set()) is none

  // This pupil should have been there for the register.
  expect explain(lesson(1), marked([:absent, :present], [away(:note, 570, 600)]), Set()) is none
}

test "a pupil whom the office saw has been seen since, but didn't attend a lesson" {
  pupil_day = with_entries(marked([:absent, :absent], [away(:note, 0, 570)]), [(600, :signed_in)])
  expect explain(lesson(1), pupil_day, Set.of([lesson(1)])) == :whole_class
  expect explain(lesson(1), pupil_day, Set()) is none
  left = with_entries(marked([:present, :absent]), [(660, :home)])
  expect doubted([left, left]).is_empty()
}
