// Lays out an audit's findings.
import unicode
import ./audit { Audit, Cause, Finding }
import ./notices { Notice }
import ./report { Inboxes, Topics }

// Returns the first `limit` findings of each cause, in the order that they came.
pub fn earliest(findings: [Finding], limit: Size) -> List<Finding> {
  var seen = List.filled(Cause.all.size, 0), shown = List<Finding>()
  for finding in findings {
    if seen[Int(finding.cause)] < limit { shown.push(finding) }
    seen[Int(finding.cause)] += 1
  }

  shown
}

// Returns a paragraph for each of the findings, which are in order of event.
pub fn paragraphs(findings: [Finding], audited: Audit) -> List<Text> {
  var topics = Topics.new(audited.outcomes)
  events = findings.map(finding => events_for(finding, edit topics))
  people = findings.map(finding => copy finding.person)
  inboxes = Inboxes.new(people, events.flat_map(shown => copy shown), audited.outcomes)
  List.filled_by(findings.size, at => paragraph(findings[at], events[at], audited, inboxes))
}

// A finding at a save or a drop is about no home, so it's shown with just that event.
fn events_for(finding: Finding, edit topics: Topics) -> List<Size> {
  match topics.outcomes[finding.at].step.action {
    :saved(_) | :dropped(_) => [finding.at]
    :listed(_, _) | :repriced(_, _, _) | :withdrawn(_, _) =>
      topics.events_for(finding.at, finding.person)
  }
}

fn paragraph(finding: Finding, events: [Size], audited: Audit, inboxes: Inboxes) -> Text {
  table = report.table_of(events, audited.outcomes, :log, at => {
    logged = if at < audited.start { "?" } else { cell(inboxes.from_source(finding.person, at)) }
    (logged, cell(inboxes.from_indexed(finding.person, at)))
  })

  number = audited.outcomes[finding.at].step.line.number
  "line {number}: {finding.person}, {finding.cause.label}\n{table}"
}

fn cell(sent: [Notice]) -> Text {
  if sent.is_empty() { return "-" }
  sent
    .sorted_by(notice => (notice.price, Int(notice.kind)))
    .map(notice => "{notice.kind.label} at {notice.price}")
    .join(", ")
}

// Returns a table of the causes that occur.
pub fn causes(findings: [Finding]) -> Text {
  var rows: List<List<Text>> = [["cause", "findings", "people"]]
  for cause in Cause.all {
    people = findings.filter(finding => finding.cause == cause).map(finding => copy finding.person)
    if people.is_empty() { continue }
    rows.push([cause.label, people.size.with_commas(), Set.of(people).size.with_commas()])
  }

  unicode.format_table(rows, [:left, :right, :right])
}
