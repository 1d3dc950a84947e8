// Keeps searches in order of a price, so that those within a range of prices can be read alone.
import sorted { SortedMap }
import ./history { Price }
import ./news { Offer }
import ./timeline { Search }

pub type PriceOrder { by_price: SortedMap<Int, Set<Search>> }
  claim @by_price.is_valid()

pub spec fn PriceOrder.holds(self, price: Price, search: Search) -> Bool {
  @by_price.get(price) is some(searches) and searches.has(search)
}

pub fn PriceOrder.new() -> PriceOrder {
  claim every price: Price, search: Search { not result.holds(price, search) }

  PriceOrder { by_price: SortedMap.new() }
}

pub fn PriceOrder.add(edit self, price: Price, search: Search) {
  claim every at: Price, other: Search {
    @holds(at, other) == ((at == price and other == search) or (old self).holds(at, other))
  }

  @by_price.get_or_insert(price, Set()).add(search)
}

pub fn PriceOrder.remove(edit self, price: Price, search: Search) {
  claim every at: Price, other: Search {
    @holds(at, other) == ((at != price or other != search) and (old self).holds(at, other))
  }

  edit searches = @by_price.get(price) else return
  searches.swap_remove(search)

  // An empty set would still be visited.
  if searches.is_empty() { _ = @by_price.remove(price) }
}

// The searches that an order has at the prices `from` to `to`, with both included. It has none if
// `to` is below `from`.
pub data Run { order: read PriceOrder, from: Price, to: Int }

pub fn PriceOrder.between(self, from: Price, to: Int) -> Run { Run { order: self, from, to } }

spec fn Run.holds(self, price: Price, search: Search) -> Bool {
  @from <= price <= @to and @order.holds(price, search)
}

// Returns the owner of each of its searches that the offer reaches.
pub fn Run.owners(self, offer: Offer) -> List<Text> {
  claim every price: Price, search: Search {
    if @holds(price, search) and offer.reaches(search) { result.has(search.person) }
  }

  claim every person in result {
    any price: Price, search: Search {
      @holds(price, search) and offer.reaches(search) and search.person == person
    }
  }

  var people = List<Text>()
  for entry in @order.by_price.iter().at_least(@from).at_most(@to) {
    invariant every rest in _rest.entries() {
      @from <= rest.key <= @to and identical(@order.by_price.value_of(rest.key), some(rest.value))
    }

    invariant every price: Price, search: Search {
      if @holds(price, search) and offer.reaches(search) {
        people.has(search.person) or any rest in _rest.entries() { rest.key == price }
      }
    }

    invariant every person in people {
      any price: Price, search: Search {
        @holds(price, search) and offer.reaches(search) and search.person == person
      }
    }

    spec before = people
    for search in entry.value {
      invariant every person in before { people.has(person) }
      invariant every other: Search {
        if entry.value.has(other) and offer.reaches(other) and not _rest.has(other) {
          people.has(other.person)
        }
      }

      if offer.reaches(search) { people.push(search.person) }
    }
  }

  people
}

// True if it has no more searches than the other run has. It only counts as far as the smaller
// number.
pub fn Run.is_no_longer_than(self, other: Run) -> Bool {
  // This is the usual case for a small rise, so it's answered without a lookup.
  if @to < @from { return true }

  var others = other.order.by_price.iter().at_least(other.from).at_most(other.to), lead = 0
  for entry in @order.by_price.iter().at_least(@from).at_most(@to) {
    lead += entry.value.size
    while lead > 0 { lead -= (others.next() else return false).value.size }
  }

  true
}
