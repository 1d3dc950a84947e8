// Counts the notices of one comparison or many, or of an audit.
import unicode
import ./comparison { Outcome, Source, difference_count }
import ./notices { Kind, Notice }

// How many notices there are of each kind.
type Counts { by_kind: List<Size> = List.filled(Kind.all.size, 0) }
  claim @by_kind.size == Kind.all.size

fn Counts.of(self, kind: Kind) -> Size { @by_kind[Int(kind)] }

fn Counts.total(self) -> Int { @by_kind.sum() }

spec fn of_kind(sent: [Notice], kind: Kind) -> Int { sent.count(notice => notice.kind == kind) }

fn Counts.add(edit self, sent: [Notice]) {
  claim @total() == (old self).total() + sent.size
  claim every kind: Kind { @of(kind) == (old self).of(kind) + of_kind(sent, kind) }

  for notice in sent { @by_kind[Int(notice.kind)] += 1 }
}

pub type Tally { pub readonly events: Size, agreed: Counts, missing: Counts, extra: Counts }

pub fn Tally.new() -> Tally {
  claim result.events == 0 and result.differences() == 0
  claim every kind: Kind {
    result.agreed.of(kind) == 0 and result.missing.of(kind) == 0 and result.extra.of(kind) == 0
  }

  Tally { events: 0, agreed: Counts {}, missing: Counts {}, extra: Counts {} }
}

// True if the tally is the earlier one with these outcomes' notices added, each under its kind.
spec fn Tally.adds(self, earlier: Tally, outcomes: [Outcome]) -> Bool {
  every kind: Kind {
    @agreed.of(kind)
        == earlier.agreed.of(kind) + outcomes.sum(one => of_kind(one.split.agreed, kind))
      and @missing.of(kind)
        == earlier.missing.of(kind) + outcomes.sum(one => of_kind(one.split.missing, kind))
      and @extra.of(kind)
        == earlier.extra.of(kind) + outcomes.sum(one => of_kind(one.split.extra, kind))
  }
}

pub fn Tally.add(edit self, outcomes: [Outcome]) {
  claim @events == old @events + outcomes.size
  claim @differences() == (old self).differences() + difference_count(outcomes)
  claim @adds(old self, outcomes)

  @events += outcomes.size
  for at, outcome in outcomes {
    invariant @missing.by_kind.sum() + @extra.by_kind.sum()
      == (old @missing).by_kind.sum()
        + (old @extra).by_kind.sum()
        + difference_count(outcomes[..at])

    // Each notice so far has been counted once, under its kind.
    invariant @adds(old self, outcomes[..at])

    @agreed.add(outcome.split.agreed)
    @missing.add(outcome.split.missing)
    @extra.add(outcome.split.extra)
  }
}

pub fn Tally.differences(self) -> Int { @missing.total() + @extra.total() }

pub fn Tally.summary(self, source: Source) -> Text {
  // Nobody is told that two sides agree when no event was checked.
  proved require @events > 0

  var rows: List<List<Text>> = [["", source.name, "indexed", "missing", "extra"]]
  for kind in Kind.all {
    (agreed, missing, extra) = (@agreed.of(kind), @missing.of(kind), @extra.of(kind))
    numbers = [agreed + missing, agreed + extra, missing, extra].map(n => n.with_commas())
    rows.push(["{kind.label}"] + numbers)
  }

  verdict = if @differences() == 0 {
    "{source.agrees}"
  } else {
    "{source.differs} on {@differences().with_noun("notice")}"
  }

  table = unicode.format_table(rows, [:left, :right, :right, :right, :right])
  "{table}{verdict} over {@events.with_noun("event")}.\n"
}
