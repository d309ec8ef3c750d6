// The school's pupils and their families, from pupils.csv.
import unicode
import ./sheet { BadRow }

// Siblings have the same `family`.
pub data Pupil { id: Text, name: Text, family: Text, phone: Text? }

pub type Roll {
  pub readonly pupils: Map<Text, Pupil> = Map(),
  families: Map<Text, List<Pupil>> = Map(),
}

pub fn parse(text: Str) -> Roll {
  var roll = Roll {}
  sheet.each_row("pupils.csv", text, ["pupil", "name", "family"], row => {
    pupil = Pupil {
      id: row.text("pupil"),
      name: row.text("name"),
      family: row.text("family"),
      phone: row.optional("phone"),
    }

    if roll.pupils.has(pupil.id) { fail BadRow { message: "pupil {pupil.id} is listed twice" } }
    roll.families.get_or_insert(pupil.family, []).push(pupil)
    roll.pupils[pupil.id] = pupil
  })

  roll
}

pub fn Roll.pupil(self, id: Str) -> read Pupil {
  @pupils.get(id) else fail BadRow { message: "there's no pupil {id} in pupils.csv" }
}

pub fn Roll.family(self, family: Str) -> [Pupil] {
  @families.get(family) else fail BadRow { message: "there's no family {family} in pupils.csv" }
}

// A parent may give a child's id, full name or first name.
pub fn Pupil.answers_to(self, name: Str) -> Bool {
  key = unicode.name_key(name)
  @id == name
    or unicode.name_key(@name) == key
    or (unicode.words(@name).first() is some(first_name) and unicode.name_key(first_name) == key)
}

// Finds the child that a parent means. It never guesses between two.
pub fn find_child(siblings: [Pupil], name: Str) -> Pupil {
  claim if succeeds { siblings.has(result) }

  match siblings.filter(pupil => pupil.answers_to(name)) {
    [child] => child
    [] => fail BadRow { message: "this family has no child called {name}" }
    else => fail BadRow { message: "{name} could be more than one child, so give the pupil's id" }
  }
}
