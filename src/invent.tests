import ./addresses { Addresses }
import ./history as format
import ./timeline

const town = World { events: 300, people: 12, areas: 3 }

test "an invented history is possible, and reads back from its text" (
  seed: Int,
  events: u8,
  people: Count,
  areas: Count,
) {
  lines = history(seed, World { events, people, areas })
  expect timeline.resolve(lines).size == events
  expect format.parse(lines.map(line => line.event.line()).join("\n")) == lines
}

test "the seed decides the history" {
  expect history(1, town) == history(1, town)
  expect history(1, town) != history(2, town)
}

test "the address matching joins each home's spellings, and no others" {
  var market = Market { world: town, rng: random.new(1) }
  var spellings = Set<Text>(), keys = Set<Text>()
  for home in 0..60 {
    market.homes.push(Home { area: home % 2, last_asked: 0 })
    for _ in 0..10 {
      spelling = market.spell_address(home)
      spellings.add(spelling)
      keys.add(Addresses.home(spelling).key)
    }

    expect keys.size == home + 1
  }

  expect spellings.size > 200
}
