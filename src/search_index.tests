import sorted { SortedMap }
import ./addresses { Home }

fn search(id: Str, area: Str, low: Price, high: Price) -> Search {
  Search { id, person: id, area, low, high }
}

fn listed(area: Str, price: Price) -> Offer {
  Offer { home: Home { key: "1 elm st", area }, kind: :new_home, price }
}

fn rise(from: Price, to: Price) -> Offer {
  Offer { ..listed("oak", to), kind: :price_rise, rose_from: from }
}

// Returns an index of every range that starts below 20 and ends below 40, and its searches.
fn small_ranges() -> (Index, List<Search>) {
  var index = Index.new(), searches = List<Search>()
  for low in 0..20 {
    for high in low..40 { searches.push(search("{low}-{high}", "oak", low, high)) }
  }

  for saved in searches { index.add(saved) }
  (index, searches)
}

test "every small range is found at just the prices inside it" {
  (index, searches) = small_ranges()
  for price in 0..45 {
    expected = searches.filter(saved => saved.low <= price <= saved.high).map(saved => saved.person)
    expect index.hunters(listed("oak", price)).sorted() == expected.sorted()
    expect index.hunters(listed("elm", price)) == []
  }
}

test "a rise finds just the small ranges that it enters" {
  (index, searches) = small_ranges()
  for price in 0..45 {
    for from in 0..price {
      expected = searches.filter(saved => from < saved.low <= price <= saved.high)
      expect index.hunters(rise(from, price)).sorted()
        == expected.map(saved => saved.person).sorted()
    }
  }
}

test "ranges reach the highest price" {
  top = Int.max_value()
  var index = Index.new()
  index.add(search("all", "oak", 0, top))
  index.add(search("upper", "oak", 1 << 62, top))
  index.add(search("top", "oak", top, top))
  expect index.hunters(listed("oak", 0)) == ["all"]
  expect index.hunters(listed("oak", top - 1)).sorted() == ["all", "upper"]
  expect index.hunters(listed("oak", top)).sorted() == ["all", "top", "upper"]
  expect index.hunters(rise(0, top)).sorted() == ["top", "upper"]
  expect index.hunters(rise(top - 1, top)) == ["top"]
}

test "a search that's removed leaves its twin" {
  var index = Index.new()
  first = search("ann", "oak", 1, 9)
  index.add(first)
  index.add(Search { ..first, id: "twin" })
  index.remove(first)
  expect index.hunters(listed("oak", 5)) == ["ann"]
}

// Each width costs time at every offer, so this counts the lookups, which a clock is too rough for.
fn hunters_by_one_lookup_a_shelf(index: Index, offer: Offer) -> List<Text> {
  tested claim SortedMap.iter.calls.size <= index.shelves.size

  index.hunters(offer)
}

test "a rise of 1 takes one lookup on each shelf" {
  var index = Index.new()
  for power in 0..20 {
    index.add(search("{power}", "oak", 100_000, 100_000 + (1 << power)))
  }

  expect hunters_by_one_lookup_a_shelf(index, rise(100_000, 100_001)) == []
  expect hunters_by_one_lookup_a_shelf(index, rise(99_999, 100_000)).size == 20
}

test "a price that's below every width takes one lookup on each shelf" {
  var index = Index.new()
  for power in 20..60 {
    index.add(search("{power}", "oak", 100_000, 100_000 + (1 << power)))
  }

  expect hunters_by_one_lookup_a_shelf(index, listed("oak", 99_999)) == []
  expect hunters_by_one_lookup_a_shelf(index, listed("oak", 100_000)).size == 40
}
