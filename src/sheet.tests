fn dates(text: Str) -> List<Text> {
  var found = List<Text>()
  each_row("a.csv", text, ["date", "who"], row => {
    found.push("{row.date("date")} {row.items("who").join("+")}")
  })

  found
}

fn problems(text: Str) -> List<Text> {
  _ = dates(text) catch e {
    return e.problems.map(problem => "{problem.line}: {problem.message}")
  }

  []
}

test "a spreadsheet's export is read, with its extra columns and blank rows" {
  expect dates("\u{feff}Who , Date,x\r\n\"Ada, Ben;\", 2027-01-11 ,\r\n,,\r\n")
    == ["2027-01-11 Ada+Ben"]
  expect dates("date;who\n2027-01-11;Ada\n") == ["2027-01-11 Ada"]
}

test "every bad row is reported, with its line" {
  expect problems("date,who\n11/01/27,Ada\n2027-01-11,Ada\n\n2027-01-11,\n2027-01-11,;\n") == [
    `2: "date" should be a date like 2027-01-11, not "11/01/27"`,
    `5: "who" is blank`,
    `6: "who" should be at least one name, not ";"`,
  ]
}

test "a missing column is reported once, and not for each row" {
  expect problems("date,whom\n2027-01-11,Ada\n") == [`1: there's no column called "who"`]
  expect problems("").size == 2
}

test "broken CSV is reported" {
  expect problems("date,who\n2027-01-11,\"Ada\n") == ["2: a quote isn't closed"]
}

test "a letter pasted into a cell doesn't change the file's separator" {
  letter = "fever; cough\nseen by the GP; resting\nback soon; we hope"
  expect dates("date,who,reason\n2027-01-11,Ada,\"{letter}\"\n") == ["2027-01-11 Ada"]
}

test "a row with a ditto mark is reported once, in order with the other bad rows" {
  expect problems("date,who\n2027-01-11,\n\",Ada\n\",Ben\n2027-01-11,\n")
    == [`2: "who" is blank`, "3: {ditto_message}", `5: "who" is blank`]
}

test "a quoted cell is a ditto mark only if it runs on, with just spaces before the file's separator" {
  fine = each(", x", " ", "x\ny", " x,\ny", ";\ny", "\t\ny", "\"\"\ny")
  expect problems("date,who,reason\n2027-01-11,Ada,\"{fine}\"\n").is_empty()
  bad = each("\ny", "  \r\ny", " , x\ny", "\n")
  expect problems("date,who,reason\n2027-01-11,Ada,\"{bad}\"\n") == ["2: {ditto_message}"]
}

test "a ditto mark in the header is reported, whatever the separator" {
  text = "date,who,\"\n2027-01-11,Ada,{each("ill", `"`)}\n".replace(",", each(",", ";"))
  expect problems(text).first() == "1: {ditto_message}"
}

table Symbol | text: Str {
  word       | "ill"
  comma      | ","
  semicolon  | ";"
  tab        | "\t"
  bar        | "|"
  quote      | "\""
}

test "whatever a cell holds, the file is split as it was written" (lines: [[Symbol; 3]; 5]) {
  cell = "x" + lines.map(line => line.map(symbol => symbol.text).join("")).join("\n") + "x"
  var writer = csv.Writer.for_programs(each(',', ';', '\t', '|'))
  writer.write_row(["who", "reason"])
  writer.write_row(["Ada", cell])
  var found = List<Text>()
  each_row("a.csv", writer.take_text(), ["who", "reason"], row => found.push(row.text("reason")))
  expect found == [cell]
}

// A cell as someone might type it.
table Typed        | text: Str {
  word             | "ill"
  blank            | ""
  empty_quotes     | `""`
  quoted_quote     | `""""`
  letter           | "\"ill\n\"\"\n\""
  ditto            | `"`
  ditto_and_spaces | `"  `
}

fn ditto_problems(text: Str) -> List<Int> {
  each_row("a.csv", text, ["who"], _ => {}) catch e {
    return e.problems
      .filter(problem => problem.message.contains("ditto marks"))
      .map(problem => problem.line)
  }

  []
}

// The first row is the header, whose last name may be a drawn cell. A ditto mark is the last quote
// in its row, since another would close it on the same line.
test "every row that's typed is read, unless a ditto mark is reported at its row's first line" (
  rows: [[Typed; 2]; 4],
  is_in_header: Bool,
) {
  (separator, line_end) = (each(",", ";", "\t", "|"), each("\n", "\r\n"))
  var text = "\u{feff}", first_ditto: Int? = none
  for at, drawn in rows {
    var cells = drawn.map(cell => copy cell.text)
    if at == 0 {
      cells = ["a", if is_in_header { drawn[1].text } else { "b" }]
    }

    if cells[0].trim() == `"` { cells[1] = "ill" }
    if cells.any(cell => cell.trim() == `"`) { first_ditto = first_ditto else text.count("\n") + 1 }
    cells.insert(1, if at == 0 { "who" } else { "P{at}" })
    text.add("{cells.join(separator)}\n".replace("\n", line_end))
  }

  expect ditto_problems(text).first() == first_ditto
  if first_ditto is none {
    var found = List<Text>()
    each_row("a.csv", text, ["who"], row => found.push(row.text("who")))
    expect found == ["P1", "P2", "P3"]
  }
}
