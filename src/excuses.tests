import ./small_school { january, refusal, small_roll }

fn notes(rows: Str) -> Excuses {
  var excuses = Excuses.new()
  excuses.add_notes("family,children,from,until,travel,reason\n{rows}", small_roll(), 15)
  excuses
}

fn trips(rows: Str) -> Excuses {
  var excuses = Excuses.new()
  excuses.add_trips("trip,pupils,from,until,travel\n{rows}", small_roll())
  excuses
}

fn covered_pupils(excuses: Excuses) -> List<Str> {
  ["P1", "P2", "P5"].filter(id => not excuses.on(id, january(11)).is_empty())
}

// When P1 may be away, in minutes since 11 January began.
fn reach(excuses: Excuses) -> (Int, Int) {
  cover = excuses.on("P1", january(11))[0]
  midnight = span.at(january(11), 0)
  (cover.leaves() - midnight, cover.returns() - midnight)
}

test "a note covers just the children that it names" {
  expect covered_pupils(notes("Okafor,Ben,2027-01-11,,,")) == ["P5"]
  expect covered_pupils(notes("Okafor,ben; P1,2027-01-11,,,")) == ["P1", "P5"]
  expect covered_pupils(notes("Okafor,All,2027-01-11,,,")) == ["P1", "P5"]
}

test "a note for a child called All doesn't cover the siblings" {
  loaded = roll.parse("pupil,name,family\nP1,All Day,Day\nP2,Bo Day,Day")
  expect named_children(loaded.family("Day"), ["All"]) fails BadRow { .. }
  expect named_children(loaded.family("Day"), ["All Day"]).map(child => child.id) == ["P1"]
}

test "travel is added to times of day, and not to whole dates" {
  expect reach(notes("Okafor,Ada,2027-01-11,11:00,,")) == (0, 675)
  expect reach(notes("Okafor,Ada,2027-01-11 10:00,11:00,30,")) == (570, 690)
  expect reach(notes("Okafor,Ada,2027-01-11 10:00,,0,")) == (600, 1440)
  expect reach(notes("Okafor,Ada,2027-01-11,2027-01-12,1440,")) == (0, 2880)
  expect reach(notes("Okafor,Ada,2027-01-10 23:00,2027-01-12 9:00,,")) == (-75, 1440 + 555)
  expect notes("Okafor,Ada,2027-01-11,,1440,").on("P1", january(each(10, 12))).is_empty()
}

test "a note may run to the ends of the calendar" {
  expect covered_pupils(notes("Lee,Cy,0000-01-01 0:00,9999-12-31,1440,")) == ["P2"]
}

test "a note that's entered twice counts once" {
  expect notes("Lee,Cy,2027-01-11,,,ill\nLee,all,2027-01-11,,,ill").on("P2", january(11)).size == 1
}

test "a trip covers those on its list, with no travel unless it's given" {
  expect covered_pupils(trips("Zoo,P1;P2,2027-01-11,,")) == ["P1", "P2"]
  expect reach(trips("Zoo,P1,2027-01-11 10:00,11:00,")) == (600, 660)
  expect reach(trips("Zoo,P1,2027-01-11 10:00,11:00,5")) == (595, 665)
  expect refusal(() => { _ = trips("Zoo,P9,2027-01-11,,") }) == "there's no pupil P9 in pupils.csv"
}

test "a note that could mean more than one thing is refused" {
  rows = """
    Okafor,,2027-01-11,,,
    Okafor,Cy,2027-01-11,,,
    Okafor,Ada,11:00,,,
    Okafor,Ada,2027-01-11,eleven,,
    Okafor,Ada,2027-01-11 11:00,11:00,,
    Okafor,Ada,2027-01-11,2027-01-10,,
    Okafor,Ada,2027-01-11,,-5,
    """
  expect refusal(() => { _ = notes(rows) }) == """
    "children" is blank
    this family has no child called Cy
    "from" should be like 2027-01-11 or 2027-01-11 14:30, not "11:00"
    "until" should be like 14:30, 2027-01-11 or 2027-01-11 14:30, not "eleven"
    "until" should be after "from", not "11:00"
    "until" should be after "from", not "2027-01-10"
    "travel" should be a number of minutes from 0 to 1440, not "-5"
    """
}
