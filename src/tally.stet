// Counts the notices of one comparison or many.
import unicode
import ./comparison { Outcome }
import ./notices { Kind }

type Counts { agreed: Size = 0, missing: Size = 0, extra: Size = 0 }

pub type Tally { events: Size, by_kind: List<Counts> }

pub fn Tally.new() -> Tally {
  Tally { events: 0, by_kind: List.filled(Kind.all.size, Counts {}) }
}

pub fn Tally.add(edit self, outcomes: [Outcome]) {
  @events += outcomes.size
  for outcome in outcomes {
    for notice in outcome.split.agreed { @by_kind[Int(notice.kind)].agreed += 1 }
    for notice in outcome.split.missing { @by_kind[Int(notice.kind)].missing += 1 }
    for notice in outcome.split.extra { @by_kind[Int(notice.kind)].extra += 1 }
  }
}

pub fn Tally.differences(self) -> Int { @by_kind.sum(counts => counts.missing + counts.extra) }

pub fn Tally.summary(self) -> Text {
  var rows: List<List<Text>> = [["", "older", "indexed", "missing", "extra"]]
  for kind in Kind.all {
    Counts { agreed, missing, extra } = @by_kind[Int(kind)]
    numbers = [agreed + missing, agreed + extra, missing, extra].map(n => n.with_commas())
    rows.push(["{kind.label}"] + numbers)
  }

  verdict = if @differences() == 0 {
    "The matchers agree"
  } else {
    "The matchers differ on {@differences().with_noun("notice")}"
  }

  table = unicode.format_table(rows, [:left, :right, :right, :right, :right])
  "{table}{verdict} over {@events.with_noun("event")}.\n"
}
