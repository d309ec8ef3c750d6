const pupils = """
  pupil,name,family,phone
  P1,Zoë Ann Lee,Lee,0123
  P2,Sam Lee,Lee,
  P3,Sam Park,Lee,
  P4,Ada Okafor,Okafor,
  """

fn child(name: Str) -> Text { find_child(parse(pupils).family("Lee"), name).id }

test "a child is found by id, first name or full name" {
  expect child(each("P1", "ZOË", "zoë ann lee")) == "P1"
  expect child("Sam Park") == "P3"
}

test "a name that fits two siblings, or another family's child, is refused" {
  expect child(each("Sam", "Ada", "P4", "Lee")) fails BadRow { .. }
}

type Letter = i | s | s_cedilla | e_diaeresis

// The ways to type a letter, in either case, and with any accent as a character of its own.
fn Letter.spellings(self) -> List<Str> {
  match self {
    :i => ["i", "ı", "I", "İ", "I\u{307}", "i\u{307}"]
    :s => ["s", "S"]
    :s_cedilla => ["ş", "Ş", "s\u{327}"]
    :e_diaeresis => ["ë", "Ë", "E\u{308}"]
  }
}

fn spelled(name: [Letter; 2], choices: [u8; 2]) -> Text {
  [0, 1]
    .map(at => {
      spellings = name[at].spellings()
      copy spellings[Int(choices[at]) % spellings.size]
    })
    .join("")
}

test "a name finds the one sibling who has its letters, however either is typed" (
  names: [[Letter; 2]; 2],
  choices: [[u8; 2]; 3],
) {
  (first, second) = (spelled(names[0], choices[0]), spelled(names[1], choices[1]))
  loaded = parse("pupil,name,family\nP1,{first} ÇELİK,Çelik\nP2,{second} Çelik,Çelik")
  given = spelled(names[0], choices[2]) + each("", " çelik", " ÇELIK")
  if names[0] == names[1] {
    expect find_child(loaded.family("Çelik"), given) fails BadRow { message }
      and message.contains("more than one child")
  } else {
    expect find_child(loaded.family("Çelik"), given).id == "P1"
  }
}

test "a first name ends at any kind of space" {
  space = each("\u{a0}", "\t", "\u{3000}")
  loaded = parse("pupil,name,family\nP1,Sam{space}Lee,Lee\nP2,Sam Park,Lee")
  expect find_child(loaded.family("Lee"), "Sam") fails BadRow { .. }
}

test "an unknown pupil or family is refused" {
  expect parse(pupils).pupil("P9") fails BadRow { message: "there's no pupil P9 in pupils.csv" }
  expect parse(pupils).family("Park") fails BadRow { .. }
}

test "an id can't be used twice" {
  expect parse(pupils + "\nP1,Al Day,Day,") fails sheet.BadSheet {
    problems: [sheet.Problem { line: 6, .. }],
    ..,
  }
}
