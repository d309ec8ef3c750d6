// The school's pupils and their families, from pupils.csv.
import unicode
import ./sheet { BadRow }

// Siblings have the same `family`.
pub data Pupil { id: Text, name: Text, family: Text, phone: Text? }

pub type Roll {
  pub readonly pupils: Map<Text, Pupil> = Map(),
  families: Map<Text, List<Pupil>> = Map(),
}
  claim every id, pupil in @pupils { pupil.id == id }
  // A family has just the pupils who are listed as in it.
  claim every family, children in @families {
    every child in children { child.family == family and @pupils.get(child.id) == child }
  }
  claim every _, pupil in @pupils {
    @families.get(pupil.family) is some(children) and children.has(pupil)
  }

fn Roll.add(edit self, pupil: Pupil) {
  if @pupils.has(pupil.id) { fail BadRow { message: "pupil {pupil.id} is listed twice" } }
  @families.get_or_insert(pupil.family, []).push(pupil)
  @pupils[pupil.id] = pupil
}

pub fn parse(text: Str) -> Roll {
  var roll = Roll {}
  sheet.each_row("pupils.csv", text, ["pupil", "name", "family"], row => {
    roll.add(Pupil {
      id: row.text("pupil"),
      name: row.text("name"),
      family: row.text("family"),
      phone: row.optional("phone"),
    })
  })

  roll
}

pub fn Roll.pupil(self, id: Str) -> read Pupil {
  claim succeeds == @pupils.has(id)
  claim if succeeds { result.id == id }

  @pupils.get(id) else fail BadRow { message: "there's no pupil {id} in pupils.csv" }
}

pub fn Roll.family(self, family: Str) -> [Pupil] {
  claim if succeeds {
    every child in result { child.family == family and @pupils.get(child.id) == child }
  }

  claim every _, pupil in @pupils {
    if pupil.family == family { succeeds and result.has(pupil) }
  }

  @families.get(family) else fail BadRow { message: "there's no family {family} in pupils.csv" }
}

// Names have the same key in any case. Turkish pairs i with İ and ı with I, so those four count as
// one letter. The library's key for İ is an i followed by a combining dot.
fn name_key(name: Str) -> Text {
  unicode.name_key(name.replace("ı", "i")).replace("i\u{307}", "i")
}

// A parent may give a child's id, full name or first name.
pub spec fn goes_by(child: Pupil, name: Str) -> Bool {
  name == child.id
    or name_key(name) == name_key(child.name)
    or (unicode.words(child.name) is [first_name, ..] and name_key(name) == name_key(first_name))
}

pub fn Pupil.answers_to(self, name: Str) -> Bool {
  claim result == goes_by(self, name)

  key = name_key(name)
  @id == name
    or name_key(@name) == key
    or (unicode.words(@name).first() is some(first_name) and name_key(first_name) == key)
}

// Finds the child that a parent means. It never guesses between two.
pub fn find_child(siblings: [Pupil], name: Str) -> Pupil {
  claim succeeds == (siblings.count(child => goes_by(child, name)) == 1)
  claim if succeeds { siblings.has(result) and goes_by(result, name) }
  claim if succeeds {
    every child in siblings { child == result or not goes_by(child, name) }
  }

  match siblings.filter(pupil => pupil.answers_to(name)) {
    [child] => child
    [] => fail BadRow { message: "this family has no child called {name}" }
    else => fail BadRow { message: "{name} could be more than one child, so give the pupil's id" }
  }
}
