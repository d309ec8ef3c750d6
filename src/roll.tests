const pupils = """
  pupil,name,family,phone
  P1,Zoë Ann Lee,Lee,0123
  P2,Sam Lee,Lee,
  P3,Sam Park,Lee,
  P4,Ada Okafor,Okafor,
  """

fn child(name: Str) -> Text { find_child(parse(pupils).family("Lee"), name).id }

test "a child is found by id, first name or full name" {
  expect child(each("P1", "ZOË", "zoë ann lee")) == "P1"
  expect child("Sam Park") == "P3"
}

test "a name that fits two siblings, or another family's child, is refused" {
  expect child(each("Sam", "Ada", "P4", "Lee")) fails BadRow { .. }
}

test "a first name ends at any kind of space" {
  space = each("\u{a0}", "\t", "\u{3000}")
  loaded = parse("pupil,name,family\nP1,Sam{space}Lee,Lee\nP2,Sam Park,Lee")
  expect find_child(loaded.family("Lee"), "Sam") fails BadRow { .. }
}

test "an unknown pupil or family is refused" {
  expect parse(pupils).pupil("P9") fails BadRow { message: "there's no pupil P9 in pupils.csv" }
  expect parse(pupils).family("Park") fails BadRow { .. }
}

test "an id can't be used twice" {
  expect parse(pupils + "\nP1,Al Day,Day,") fails sheet.BadSheet {
    problems: [sheet.Problem { line: 6, .. }],
    ..,
  }
}
