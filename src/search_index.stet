// Finds the saved searches that a home fits, without looking at the rest.
//
// Each search is on one shelf. For each power of two, an area's prices are cut into bands of that
// width, and a search goes in the band where its range starts, at the first width that covers its
// range. It then can't reach past the next band, so a price needs two shelves for each width.
import ./history { Price }
import ./timeline { Search }

type Width = Int where it >= 1
data Shelf { area: Text, width: Width, band: Int }

pub type Index { shelves: Map<Shelf, Set<Search>> = Map(), widths: Set<Width> = Set() }
  claim every shelf, searches in @shelves {
    @widths.has(shelf.width) and every search in searches { shelf_for(search) == shelf }
  }

pub spec fn fits(search: Search, area: Str, price: Price) -> Bool {
  search.area == area and search.low <= price <= search.high
}

pub spec fn Index.holds(self, search: Search) -> Bool {
  @shelves.get(shelf_for(search)) is some(searches) and searches.has(search)
}

pub fn Index.new() -> Index {
  claim every search: Search { not result.holds(search) }

  Index {}
}

pub fn Index.add(edit self, search: Search) {
  claim every other: Search {
    @holds(other) == (other == search or (old self).holds(other))
  }

  shelf = shelf_for(search)
  @widths.add(shelf.width)
  @shelves.get_or_insert(shelf, Set()).add(search)
}

pub fn Index.remove(edit self, search: Search) {
  claim every other: Search {
    @holds(other) == (other != search and (old self).holds(other))
  }

  if edit @shelves.get(shelf_for(search)) is some(searches) { searches.swap_remove(search) }
}

// True if the home fits one of this person's searches.
pub spec fn Index.wants(self, person: Text, area: Str, price: Price) -> Bool {
  any search: Search {
    @holds(search) and search.person == person and fits(search, area, price)
  }
}

// Returns the owner of each search that fits, so a person can be there more than once.
pub fn Index.hunters(self, area: Str, price: Price) -> List<Text> {
  claim every search: Search {
    if @holds(search) and fits(search, area, price) { result.has(search.person) }
  }

  claim every person in result { @wants(person, area, price) }

  var people = List<Text>()
  for width in @widths {
    invariant every person in people { @wants(person, area, price) }
    invariant every search: Search {
      if @holds(search) and fits(search, area, price) and not _rest.has(shelf_for(search).width) {
        people.has(search.person)
      }
    }

    band = price / width
    people.append(@hunters_on(Shelf { area, width, band: band - 1 }, price))
    people.append(@hunters_on(Shelf { area, width, band }, price))
  }

  people
}

fn Index.hunters_on(self, shelf: Shelf, price: Price) -> List<Text> {
  claim every search: Search {
    if @holds(search) and shelf_for(search) == shelf and fits(search, shelf.area, price) {
      result.has(search.person)
    }
  }

  claim every person in result { @wants(person, shelf.area, price) }

  searches = @shelves.get(shelf) else return []
  var people = List<Text>()
  for search in searches {
    invariant every done in searches {
      if not _rest.has(done) and fits(done, shelf.area, price) { people.has(done.person) }
    }

    if search.low <= price <= search.high { people.push(search.person) }
  }

  people
}

fn shelf_for(search: Search) -> Shelf {
  width = width_for(search.high - search.low)
  Shelf { area: search.area, width, band: search.low / width }
}

fn width_for(span: Price) -> Width {
  claim result >= span

  bits = span.bit_width()
  if bits < 63 { 1 << bits } else { Int.max_value() }
}
