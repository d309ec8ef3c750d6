fn dates(text: Str) -> List<Text> {
  var found = List<Text>()
  each_row("a.csv", text, ["date", "who"], row => {
    found.push("{row.date("date")} {row.items("who").join("+")}")
  })

  found
}

fn problems(text: Str) -> List<Text> {
  _ = dates(text) catch e {
    return e.problems.map(problem => "{problem.line}: {problem.message}")
  }

  []
}

test "a spreadsheet's export is read, with its extra columns and blank rows" {
  expect dates("\u{feff}Who , Date,x\r\n\"Ada, Ben;\", 2027-01-11 ,\r\n,,\r\n")
    == ["2027-01-11 Ada+Ben"]
  expect dates("date;who\n2027-01-11;Ada\n") == ["2027-01-11 Ada"]
}

test "every bad row is reported, with its line" {
  expect problems("date,who\n11/01/27,Ada\n2027-01-11,Ada\n\n2027-01-11,\n2027-01-11,;\n") == [
    `2: "date" should be a date like 2027-01-11, not "11/01/27"`,
    `5: "who" is blank`,
    `6: "who" should be at least one name, not ";"`,
  ]
}

test "a missing column is reported once, and not for each row" {
  expect problems("date,whom\n2027-01-11,Ada\n") == [`1: there's no column called "who"`]
  expect problems("").size == 2
}

test "broken CSV is reported" {
  expect problems("date,who\n2027-01-11,\"Ada\n") == ["2: a quote isn't closed"]
}

test "a letter pasted into a cell doesn't change the file's separator" {
  letter = "fever; cough\nseen by the GP; resting\nback soon; we hope"
  expect dates("date,who,reason\n2027-01-11,Ada,\"{letter}\"\n") == ["2027-01-11 Ada"]
}

table Symbol | text: Str {
  word       | "ill"
  comma      | ","
  semicolon  | ";"
  tab        | "\t"
  bar        | "|"
  quote      | "\""
}

test "whatever a cell holds, the file is split as it was written" (lines: [[Symbol; 3]; 5]) {
  cell = "x" + lines.map(line => line.map(symbol => symbol.text).join("")).join("\n") + "x"
  var writer = csv.Writer.for_programs(each(',', ';', '\t', '|'))
  writer.write_row(["who", "reason"])
  writer.write_row(["Ada", cell])
  var found = List<Text>()
  each_row("a.csv", writer.take_text(), ["who", "reason"], row => found.push(row.text("reason")))
  expect found == [cell]
}
