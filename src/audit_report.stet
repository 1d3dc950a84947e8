// Lays out an audit's findings.
import unicode
import ./audit { Cause, Finding }

// Returns a table of the causes that occur.
pub fn causes(findings: [Finding]) -> Text {
  var rows: List<List<Text>> = [["cause", "findings", "people"]]
  for cause in Cause.all {
    people = findings.filter(finding => finding.cause == cause).map(finding => copy finding.person)
    if people.is_empty() { continue }
    rows.push([cause.label, people.size.with_commas(), Set.of(people).size.with_commas()])
  }

  unicode.format_table(rows, [:left, :right, :right])
}
