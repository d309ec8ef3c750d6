// Picks out parts of what a command printed, for other tests.
import csv

// The lines under a title, without their indent.
pub fn section(output: Str, title: Str) -> List<Text> {
  found = output.split_text("\n\n").first_where(part => part.starts_with(title)) else return []
  found.lines()[1..].map(line => copy line.trim_prefix("  "))
}

// All of a report but its calls.
pub fn other_sections(output: Str) -> List<Str> {
  output.split_text("\n\n").filter(part => not part.starts_with("Calls home"))
}

// The rows that `marks` printed, without their names, notes and trips.
pub fn mark_lines(output: Str) -> List<Text> {
  csv.rows(output, ',')[1..].map(row => {
    has_reason = row[6] == "likely_mistake" or row[7].starts_with("office")
    reason = if has_reason { ": {row[7].cut(';').0}" } else { "" }
    "{row[..4].join(" ")} {row[5]} {row[6]}{reason}"
  })
}
