// Checks an audit against a slow model, which is written from README.md and NOTES.md. It builds on
// the model of the rules, and looks back over the whole log for each person at each event.
import ./history
import ./model { Amount, Model, Move, Person, Want }
import ./site_log
import ./timeline

const kinds: List<Text> = ["new home", "price cut", "relisting", "price rise"]

data Sent { line: Int, person: Person, kind: Text, price: Int }

// Something that the site gets wrong. Each u8 chooses a notice, an event or a kind.
type Slip =
  | skip(notice: u8)
  | repeat(notice: u8)
  | reword(notice: u8, kind: u8, price: Amount)
  | announce(event: u8, person: Person)
  | announce_withdrawals(person: Person, price: Amount)
  | make_up(event: u8, person: Person, kind: u8, price: Amount)

type Site { model: Model, indexed: List<Sent>, log: List<Sent>, from: Int }

fn Site.new(model: Model, from: Int) -> Site {
  var indexed = List<Sent>()
  for line, news in model.news_on {
    for person in news.heard_by {
      indexed.push(Sent { line, person, kind: news.kind, price: news.price })
    }
  }

  Site { model, indexed, log: indexed, from }
}

fn Site.slip(edit self, slip: Slip) {
  (notices, events) = (@log.size, @model.lines.size)
  match slip {
    :skip(notice) => if notices > 0 { @log.swap_remove(notice % notices) }
    :repeat(notice) => if notices > 0 { @log.push(@log[notice % notices]) }
    :reword(notice, kind, price) => if notices > 0 {
      @log[notice % notices] = Sent { ..@log[notice % notices], kind: kinds[kind % 4], price }
    }
    :announce(event, person) => if not @model.news_on.is_empty() {
      news = @model.news_on.entry_list()[event % @model.news_on.size]
      @log.push(Sent { line: news.key, person, kind: news.value.kind, price: news.value.price })
    }
    :announce_withdrawals(person, price) => for at, line in @model.lines {
      if line.starts_with("withdraw") {
        @log.push(Sent { line: at + 1, person, kind: "price cut", price })
      }
    }
    :make_up(event, person, kind, price) =>
      @log.push(Sent { line: event % events + 1, person, kind: kinds[kind % 4], price })
  }
}

fn sent_at(sent: [Sent], line: Int, person: Person) -> List<Sent> {
  sent.filter(one => one.line == line and one.person == person)
}

fn Site.owed(self, line: Int, person: Person) -> List<Sent> {
  news = @model.news_on.get(line) else return []
  told = @indexed.filter(one => one.line < @from) + @log.filter(one => @from <= one.line < line)
  is_told = told.any(one => {
    one.person == person
      and @model.house_on.get(one.line) == @model.house_on.get(line)
      and one.price <= news.price
  })

  if is_told or not news.wanted_by.has(person) { return [] }
  [Sent { line, person, kind: news.kind, price: news.price }]
}

// Returns none if there's no finding.
fn Site.cause(self, line: Int, person: Person) -> Text? {
  logged = sent_at(@log, line, person)
  if logged == sent_at(@indexed, line, person) { return none }
  if logged.size > 1 { return "duplicate" }
  if logged == @owed(line, person) { return "knock-on" }
  if logged.is_empty() { return "unsent" }
  if not @owed(line, person).is_empty() { return "misworded" }
  news = @model.news_on.get(line) else return "not news"
  if news.kind == "price rise" and not news.wanted_by.has(person) { return "not news" }
  if news.wanted_by.has(person) { "already told" } else { "no search" }
}

fn model_cell(sent: [Sent]) -> Text {
  var parts = List<Text>()
  for price in 0..=6 {
    for kind in kinds {
      for one in sent {
        if one.price == price and one.kind == kind { parts.push("{kind} at {price}") }
      }
    }
  }

  if parts.is_empty() { "-" } else { parts.join(", ") }
}

fn Site.is_shown(self, earlier: Int, line: Int, person: Person) -> Bool {
  house = @model.house_on.get(line) else return earlier == line
  search = @model.search_on.get(earlier) else return @model.house_on.get(earlier) == house
  search.person == person and search.area == house.area
}

fn Site.model_paragraph(self, line: Int, person: Person, cause: Str) -> Text {
  var text = "line {line}: {person.name}, {cause} line event log indexed"
  for earlier in 1..=line {
    if not @is_shown(earlier, line, person) { continue }
    logged = if earlier < @from { "?" } else { model_cell(sent_at(@log, earlier, person)) }
    indexed = model_cell(sent_at(@indexed, earlier, person))
    text.add(" {earlier} {@model.lines[earlier - 1]} {logged} {indexed}")
  }

  text
}

fn model_causes(found: [(Text, Person)]) -> Text {
  var text = "cause findings people"
  for cause in [
    "duplicate", "knock-on", "unsent", "misworded", "not news", "no search", "already told",
  ] {
    findings = found.count(one => one.0 == cause)
    people = Person.all.count(person => found.has((cause, person)))
    if findings > 0 { text.add(" {cause} {findings} {people}") }
  }

  text
}

fn squeezed(text: Str) -> Text { text.words().list().join(" ") }

test "an audit has the model's findings, events and causes" (
  first: [Want; 3],
  rounds: [[Move; 16]],
  slips: [[Slip; 4]],
  late: u8?,
  show: Amount?,
) {
  var model = Model {}
  for want in first { model.play(:want(want)) }
  for round in rounds {
    for move in round { model.play(move) }
  }

  var site = Site.new(model, from: (late else 0) % model.lines.size + 1)
  for some_slips in slips {
    for slip in some_slips { site.slip(slip) }
  }

  limit = show else 10_000
  var found = List<(Text, Person)>(), expected = List<Text>()
  for line in site.from..=model.lines.size {
    for person in Person.all {
      cause = site.cause(line, person) else continue
      if found.count(one => one.0 == cause) < limit {
        expected.push(site.model_paragraph(line, person, cause))
      }

      found.push((cause, person))
    }
  }

  steps = timeline.resolve(history.parse(model.lines.join("\n")))
  log = site.log.map(one => "line {one.line}: {one.person.name}, {one.kind} at {one.price}\n")
  audited = audit.run(steps, site_log.parse(log.join(""), steps), site.from - 1)
  expect paragraphs(earliest(audited.findings, limit), audited).map(squeezed) == expected
  expect squeezed(causes(audited.findings)) == model_causes(found)
}
