// Lays out an audit's findings.
import unicode
import ./audit { Audit, Cause, Finding }
import ./comparison { Outcome }
import ./notices { Notice }
import ./report { Topics }

// Returns the first `limit` findings of each cause, in the order that they came.
pub fn earliest(findings: [Finding], limit: Size) -> List<Finding> {
  var seen = List.filled(Cause.all.size, 0), shown = List<Finding>()
  for finding in findings {
    if seen[Int(finding.cause)] < limit { shown.push(finding) }
    seen[Int(finding.cause)] += 1
  }

  shown
}

// Returns a paragraph for each of the findings, which are in order of event.
pub fn paragraphs(findings: [Finding], audited: Audit) -> List<Text> {
  outcomes = audited.outcomes
  cells = cells_for(Set.of(findings.map(finding => copy finding.person)), outcomes)
  var topics = Topics.new(outcomes)
  findings.map(finding => paragraph(finding, events_for(finding, edit topics), audited, cells))
}

// A finding at a save or a drop is about no home, so unlike a comparison's it's shown alone.
fn events_for(finding: Finding, edit topics: Topics) -> List<Size> {
  match topics.outcomes[finding.at].step.action {
    :saved(_) | :dropped(_) => [finding.at]
    :listed(_, _) | :repriced(_, _, _) | :withdrawn(_, _) =>
      topics.events_for(finding.at, finding.person)
  }
}

// What each side sent, by the event's position and the person. One event can have a notice for
// everybody, so looking through it again for each paragraph would be slow.
type Cells {
  log: Map<(Size, Text), List<Notice>> = Map(),
  indexed: Map<(Size, Text), List<Notice>> = Map(),
}

fn cells_for(people: Set<Text>, outcomes: [Outcome]) -> Cells {
  var cells = Cells {}
  for at, outcome in outcomes {
    for notice in outcome.split.agreed + outcome.split.missing {
      if people.has(notice.person) {
        cells.log.get_or_insert((at, notice.person), []).push(notice)
      }
    }

    for notice in outcome.split.agreed + outcome.split.extra {
      if people.has(notice.person) {
        cells.indexed.get_or_insert((at, notice.person), []).push(notice)
      }
    }
  }

  cells
}

fn paragraph(finding: Finding, events: [Size], audited: Audit, cells: Cells) -> Text {
  table = report.table_of(events, audited.outcomes, :log, at => {
    logged = if at < audited.start {
      "?"
    } else {
      cell(cells.log.get((at, finding.person)) else [])
    }

    (logged, cell(cells.indexed.get((at, finding.person)) else []))
  })

  number = audited.outcomes[finding.at].step.line.number
  "line {number}: {finding.person}, {finding.cause.label}\n{table}"
}

fn cell(sent: [Notice]) -> Text {
  if sent.is_empty() { return "-" }
  sent
    .sorted_by(notice => (notice.price, Int(notice.kind)))
    .map(notice => "{notice.kind.label} at {notice.price}")
    .join(", ")
}

// Returns a table of the causes that occur.
pub fn causes(findings: [Finding]) -> Text {
  var rows: List<List<Text>> = [["cause", "findings", "people"]]
  for cause in Cause.all {
    people = findings.filter(finding => finding.cause == cause).map(finding => copy finding.person)
    if people.is_empty() { continue }
    rows.push([cause.label, people.size.with_commas(), Set.of(people).size.with_commas()])
  }

  unicode.format_table(rows, [:left, :right, :right])
}
