// Checks both matchers against a slow model, which is written from SPEC.md and NOTES.md. The model
// knows which house is which without matching addresses, and shares no code with either matcher.
import ./both_matchers
import ./history
import ./notices { Notice }

pub type Person = ann | bo
pub type Area = oak | ash
pub type Agent = first | second
pub type Amount = Int where 0 <= it <= 6

// Each agent spells an address in their own way.
pub table House | area: Area | first: Str          | second: Str {
  elm_in_oak    | :oak       | "1 Elm Street, Oak" | "1 ELM ST., OAK"
  elm_in_ash    | :ash       | "1 Elm Street, Ash" | "1 elm st,ash"
}

pub data Want { person: Person, area: Area, low: Amount, span: Amount? }

// `ask` lists a house, or reprices it if that agent has it listed.
pub type Move = want(Want) | drop_oldest | ask(House, Agent, Amount) | withdraw(House, Agent)

// A change that's news, with those whose searches fit it and those of them who hear. A rise only
// fits the ranges that it enters.
pub data News { kind: Text, price: Int, wanted_by: List<Person> = [], heard_by: List<Person> = [] }

pub data Model {
  lines: List<Text> = [],
  wants: List<(Int, Want)> = [],
  listed: Map<(House, Agent), Int> = Map(),
  same_prices: Map<House, List<Int>> = Map(),  // what was on offer just after its last new price
  told: List<(Person, House, Int)> = [],
  notices: List<Text> = [],

  // These are for the model of an audit. Each is by the number of a line.
  search_on: Map<Int, Want> = Map(),
  house_on: Map<Int, House> = Map(),
  news_on: Map<Int, News> = Map(),
}

pub fn Model.play(edit self, move: Move) {
  match move {
    :want(want) => {
      high = if want.span is some(span) { "{want.low + span}" } else { "" }
      @wants.push((@lines.size, want))
      @lines.push("save s{@lines.size} {want.person.name} {want.low}-{high} {want.area.name}")
      @search_on[@lines.size] = want
    }
    :drop_oldest => if not @wants.is_empty() {
      (id, want) = @wants.remove(0)
      @lines.push("drop s{id}")
      @search_on[@lines.size] = want
    }
    :ask(house, agent, price) => @ask(house, agent, price)
    :withdraw(house, agent) => if @listed.swap_remove((house, agent)) is not none {
      @lines.push("withdraw {house.name}-{agent.name}")
      @house_on[@lines.size] = house
    }
  }
}

fn Model.ask(edit self, house: House, agent: Agent, price: Int) {
  id = "{house.name}-{agent.name}"
  @house_on[@lines.size + 1] = house
  if @listed.put((house, agent), price) is some(before) {
    @lines.push("reprice {id} {price}")
    if price == before { return }
    if price < before { @announce(house, "price_cut", price) }
    if price > before { @announce(house, "price_rise", price, rose_from: before) }
  } else {
    @lines.push("list {id} {price} {if agent == :first { house.first } else { house.second }}")
    if @same_prices.get(house) is some(prices) and prices.has(price) { return }
    @announce(house, if @same_prices.has(house) { "relisting" } else { "new_home" }, price)
  }

  @same_prices[house] = Agent.all.filter_map(other => @listed.get((house, other)))
}

fn Model.announce(edit self, house: House, kind: Str, price: Int, rose_from: Int? = none) {
  var news = News { kind: kind.replace("_", " "), price }
  for person in Person.all {
    is_wanted = @wants.any(((_, want)) => {
      top = want.low + (want.span else price)
      if rose_from is some(before) and before >= want.low { return false }
      want.person == person and want.area == house.area and want.low <= price <= top
    })

    is_lowest = @told.all(told => told.0 != person or told.1 != house or price < told.2)
    if is_wanted { news.wanted_by.push(person) }
    if is_wanted and is_lowest {
      news.heard_by.push(person)
      @told.push((person, house, price))
      @notices.push("{@lines.size} {person.name} {kind} {price}")
    }
  }

  @news_on[@lines.size] = news
}

// Writes a matcher's notices as the model writes its own.
fn written(line: Int, sent: [Notice]) -> List<Text> {
  sent.map(notice => "{line} {notice.person} {notice.kind.name} {notice.price}")
}

test "both matchers send just what the model sends" (first: [Want], rounds: [[Move; 6]]) {
  var model = Model {}
  for want in first { model.play(:want(want)) }
  for round in rounds {
    for move in round { model.play(move) }
  }

  all_played = both_matchers.play(history.parse(model.lines.join("\n")))
  by_older = all_played.flat_map(played => written(played.step.line.number, played.older))
  by_indexed = all_played.flat_map(played => written(played.step.line.number, played.indexed))
  expect by_indexed.sorted() == model.notices.sorted()
  expect by_older.sorted() == model.notices.sorted()
}

// This is about the harm, so it takes only a history from the model, and none of its notices.
test "listing homes again at their own prices tells nobody" (rounds: [[Move; 6]], skipped: u8) {
  var model = Model {}
  for round in rounds {
    for move in round { model.play(move) }
  }

  // A newcomer would hear of any news. Some listings are withdrawn, and all are listed once more.
  var lines = model.lines + ["save new-oak cy - Oak", "save new-ash cy - Ash"]
  start = lines.size
  for at, (house, agent) in model.listed.keys() {
    if ((skipped >> at) & 1) == 0 { lines.push("withdraw {house.name}-{agent.name}") }
  }

  for (house, _), price in model.listed { lines.push("list L{lines.size} {price} {house.first}") }

  for played in both_matchers.play(history.parse(lines.join("\n")))[start..] {
    expect played.older.is_empty() and played.indexed.is_empty()
  }
}
