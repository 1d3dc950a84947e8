// Finds the saved searches that a home fits, without looking at the rest.
//
// For each power of two, prices are cut into bands of that width. A search is shelved at the first
// width where it starts in one band and ends in the next. A price then fits just the searches that
// start in its band and not above it, and those that end in its band and not below it.
import sorted { SortedMap }
import ./history { Price }
import ./news { Offer }
import ./price_order { PriceOrder }
import ./timeline { Search }

type Width = Int where it >= 1

// There's a shelf for each area and width.
data Label { area: Text, width: Width }

// A shelf has its searches in order of each end of their ranges. One for a single price is only
// among the bottoms, at width 1.
type Shelf { bottoms: PriceOrder = PriceOrder.new(), tops: PriceOrder = PriceOrder.new() }

pub type Index { shelves: Map<Label, Shelf> = Map(), widths: Set<Width> = Set() }
  claim every label: Label, price: Price, search: Search {
    @has_bottom(label, price, search)
      == (@holds(search) and label == label_for(search) and price == search.low)
  }

  claim every label: Label, price: Price, search: Search {
    @has_top(label, price, search)
      == (@holds(search) and label == label_for(search) and search.low < price == search.high)
  }

  claim every search: Search {
    if @holds(search) { @widths.has(width_for(search)) }
  }

spec fn fits(search: Search, offer: Offer) -> Bool {
  search.area == offer.home.area
    and search.low <= offer.price <= search.high
    and if offer.rose_from is some(before) { before < search.low }
}

spec fn Index.has_bottom(self, label: Label, price: Price, search: Search) -> Bool {
  @shelves.get(label) is some(shelf) and shelf.bottoms.holds(price, search)
}

spec fn Index.has_top(self, label: Label, price: Price, search: Search) -> Bool {
  @shelves.get(label) is some(shelf) and shelf.tops.holds(price, search)
}

pub spec fn Index.holds(self, search: Search) -> Bool {
  @has_bottom(label_for(search), search.low, search)
}

pub fn Index.new() -> Index {
  claim every search: Search { not result.holds(search) }

  Index {}
}

pub fn Index.add(edit self, search: Search) {
  claim every other: Search {
    @holds(other) == (other == search or (old self).holds(other))
  }

  @widths.add(width_for(search))
  edit shelf = @shelves.get_or_insert(label_for(search), Shelf {})
  shelf.bottoms.add(search.low, search)
  if search.low < search.high { shelf.tops.add(search.high, search) }
}

pub fn Index.remove(edit self, search: Search) {
  claim every other: Search {
    @holds(other) == (other != search and (old self).holds(other))
  }

  edit shelf = @shelves.get(label_for(search)) else return
  shelf.bottoms.remove(search.low, search)
  shelf.tops.remove(search.high, search)
}

spec fn Index.wants(self, person: Text, offer: Offer) -> Bool {
  any search: Search {
    @holds(search) and search.person == person and fits(search, offer)
  }
}

// Returns the owner of each search in the home's area that the offer reaches, so a person can be
// there more than once.
pub fn Index.hunters(self, offer: Offer) -> List<Text> {
  claim every search: Search {
    if @holds(search) and fits(search, offer) { result.has(search.person) }
  }

  claim every person in result { @wants(person, offer) }

  var people = List<Text>()
  for width in @widths {
    invariant every search: Search {
      if @holds(search) and fits(search, offer) and not _rest.has(width_for(search)) {
        people.has(search.person)
      }
    }

    people.append(@hunters_at(width, offer))
  }

  people
}

// True if any range that the offer reaches has to start in the same band as its price.
spec fn reaches_one_band(offer: Offer, width: Width) -> Bool {
  lowest_start = if offer.rose_from is some(before) { before + 1 } else { 0 }
  lowest_start >= offer.price / width * width
}

fn Index.hunters_at(self, width: Width, offer: Offer) -> List<Text> {
  claim every search: Search {
    if @holds(search) and width_for(search) == width and fits(search, offer) {
      result.has(search.person)
    }
  }

  claim every person in result { @wants(person, offer) }

  // Every offer pays for this at every width, so a needless lookup slows a whole history.
  claim SortedMap.iter.calls.size <= if reaches_one_band(offer, width) { 1 } else { 4 }

  shelf = @shelves.get(Label { area: offer.home.area, width }) else return []
  band_start = offer.price / width * width
  starting_here = shelf.bottoms.between(band_start, offer.price)
  ending_here = shelf.tops.between(offer.price, band_start + (width - 1))

  // If a rise began in this band or the one before, those two runs can have many ranges that it
  // doesn't enter. The ones that it does can also be found by the bottoms that it passed, but so
  // can many that it jumps over. So the way that has fewer searches to read is taken.
  if offer.rose_from is some(before)
      and before >= band_start - width
      and shelf.bottoms.between(before + 1, band_start - 1).is_no_longer_than(ending_here) {
    return shelf.bottoms.between(before + 1, offer.price).owners(offer)
  }

  // No range ends in the first band, since there's none before it to start in.
  if band_start == 0 { return starting_here.owners(offer) }

  starting_here.owners(offer) + ending_here.owners(offer)
}

fn label_for(search: Search) -> Label { Label { area: search.area, width: width_for(search) } }

fn width_for(search: Search) -> Width {
  claim search.high / result == search.low / result + 1
    or (result == 1 and search.low == search.high)

  var width: Width = 1
  while search.high / width - search.low / width > 1 { width *= 2 }
  width
}
