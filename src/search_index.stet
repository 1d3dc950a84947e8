// Finds the saved searches that a home fits, without looking at the rest.
//
// For each power of two, prices are cut into bands of that width. A search is shelved at the first
// width where it starts in one band and ends in the next. A price then fits just the searches that
// start in its band and not above it, and those that end in its band and not below it.
import ./history { Price }
import ./news { Offer }
import ./price_order { PriceOrder }
import ./timeline { Search }

type Width = Int where it >= 1
type End = bottom | top

// A shelf has its searches in order of this end of their ranges. So each search is on two,
// except that one for a single price is only on a bottom shelf, of width 1.
data Shelf { area: Text, width: Width, end: End }

pub type Index { shelves: Map<Shelf, PriceOrder> = Map(), widths: Set<Width> = Set() }
  claim every shelf: Shelf, price: Price, search: Search {
    @is_shelved(shelf, price, search)
      == (@holds(search)
        and shelf == shelf_for(search, shelf.end)
        and has_end(search, shelf.end, price))
  }

  claim every search: Search {
    if @holds(search) { @widths.has(width_for(search)) }
  }

spec fn fits(search: Search, offer: Offer) -> Bool {
  search.area == offer.home.area
    and search.low <= offer.price <= search.high
    and if offer.rose_from is some(before) { before < search.low }
}

spec fn Index.is_shelved(self, shelf: Shelf, price: Price, search: Search) -> Bool {
  @shelves.get(shelf) is some(searches) and searches.holds(price, search)
}

pub spec fn Index.holds(self, search: Search) -> Bool {
  @is_shelved(shelf_for(search, :bottom), search.low, search)
}

pub fn Index.new() -> Index {
  claim every search: Search { not result.holds(search) }

  Index {}
}

pub fn Index.add(edit self, search: Search) {
  claim every other: Search {
    @holds(other) == (other == search or (old self).holds(other))
  }

  @widths.add(width_for(search))
  @shelves.get_or_insert(shelf_for(search, :bottom), PriceOrder.new()).add(search.low, search)
  if search.low < search.high {
    @shelves.get_or_insert(shelf_for(search, :top), PriceOrder.new()).add(search.high, search)
  }
}

pub fn Index.remove(edit self, search: Search) {
  claim every other: Search {
    @holds(other) == (other != search and (old self).holds(other))
  }

  if edit @shelves.get(shelf_for(search, :bottom)) is some(shelf) {
    shelf.remove(search.low, search)
  }

  if edit @shelves.get(shelf_for(search, :top)) is some(shelf) { shelf.remove(search.high, search) }
}

spec fn Index.wants(self, person: Text, offer: Offer) -> Bool {
  any search: Search {
    @holds(search) and search.person == person and fits(search, offer)
  }
}

// Returns the owner of each search in the home's area that the offer reaches, so a person can be
// there more than once.
pub fn Index.hunters(self, offer: Offer) -> List<Text> {
  claim every search: Search {
    if @holds(search) and fits(search, offer) { result.has(search.person) }
  }

  claim every person in result { @wants(person, offer) }

  var people = List<Text>()
  for width in @widths {
    invariant every search: Search {
      if @holds(search) and fits(search, offer) and not _rest.has(width_for(search)) {
        people.has(search.person)
      }
    }

    people.append(@hunters_at(width, offer))
  }

  people
}

fn Index.hunters_at(self, width: Width, offer: Offer) -> List<Text> {
  claim every search: Search {
    if @holds(search) and width_for(search) == width and fits(search, offer) {
      result.has(search.person)
    }
  }

  claim every person in result { @wants(person, offer) }

  (area, price) = (offer.home.area, offer.price)
  band_start = price / width * width
  band_end = band_start + (width - 1)
  min_low = if offer.rose_from is some(before) { before + 1 } else { 0 }
  bottoms = @shelves.get(Shelf { area, width, end: :bottom }) else return []
  if min_low >= band_start { return bottoms.owners(min_low, price, offer) }

  // The searches that start in the band before can be found by either end. If only some of them
  // start high enough, either shelf can have many that aren't wanted, so the shorter run is read.
  tops = @shelves.get(Shelf { area, width, end: :top })
    else return bottoms.owners(band_start, price, offer)
  if min_low > band_start - width
      and bottoms.has_no_more((min_low, band_start - 1), tops, (price, band_end)) {
    return bottoms.owners(min_low, price, offer)
  }

  bottoms.owners(band_start, price, offer) + tops.owners(price, band_end, offer)
}

spec fn has_end(search: Search, end: End, price: Price) -> Bool {
  match end {
    :bottom => price == search.low
    :top => price == search.high and search.low < search.high
  }
}

fn shelf_for(search: Search, end: End) -> Shelf {
  Shelf { area: search.area, width: width_for(search), end }
}

fn width_for(search: Search) -> Width {
  claim search.high / result == search.low / result + 1
    or (result == 1 and search.low == search.high)

  var width: Width = 1
  while search.high / width - search.low / width > 1 { width *= 2 }
  width
}
