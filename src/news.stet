// Decides whether a change is news at all, and then to whom.
import ./addresses { Home }
import ./asking { Asking }
import ./history { Price }
import ./notices { Kind, Notice, goes_to, is_one_each }
import ./timeline { Action, Search }

// A change that's news to those whose searches it reaches, if they haven't been told as good a
// price. A rise has `rose_from`, which is the listing's price before it.
pub data Offer { home: Home, kind: Kind, price: Price, rose_from: Price? = none }
  where (kind == :price_rise) == (rose_from is not none)

pub fn Offer.is_rise(self) -> Bool { @rose_from is not none }

// True if the price is in the search's range. A rise has to enter that range from below.
pub fn Offer.reaches(self, search: Search) -> Bool {
  if @rose_from is some(before) {
    before < search.low <= @price <= search.high
  } else {
    search.low <= @price <= search.high
  }
}

pub type Change = offer(Offer) | same_price | unchanged | no_price

// `homes` has each home that has ever been listed, by its key.
pub fn classify(action: Action, homes: Map<Text, Asking>) -> Change {
  match action {
    :listed(home, price) => {
      asking = homes.get(home.key) else return :offer(Offer { home, kind: :new_home, price })
      if asking.has(price) { :same_price } else { :offer(Offer { home, kind: :relisting, price }) }
    }
    :repriced(home, from, to) => if to < from {
      :offer(Offer { home, kind: :price_cut, price: to })
    } else if to > from {
      :offer(Offer { home, kind: :price_rise, price: to, rose_from: from })
    } else {
      :unchanged
    }
    :saved(_) | :dropped(_) | :withdrawn(_, _) => :no_price
  }
}

pub fn beats(price: Price, lowest_told: Price?) -> Bool {
  if lowest_told is some(lowest) { price < lowest } else { true }
}

// Makes the notices for an offer, and records them in the lowest price that each person has been
// told for the home. A person who is there twice hears once, since a price doesn't beat itself.
pub fn tell(edit lowest_told: Map<Text, Price>, people: [Text], offer: Offer) -> List<Notice> {
  claim is_one_each(result)
  claim every notice in result { notice.kind == offer.kind and notice.price == offer.price }
  claim every person: Text {
    goes_to(result, person)
      == (people.has(person) and beats(offer.price, (old lowest_told).get(person)))
  }

  claim every person: Text {
    lowest_told.get(person)
      == if goes_to(result, person) { offer.price } else { (old lowest_told).get(person) }
  }

  var sent = List<Notice>()
  for person in people {
    invariant every other: Text {
      lowest_told.get(other)
        == if goes_to(sent, other) { offer.price } else { (old lowest_told).get(other) }
    }

    if beats(offer.price, lowest_told.get(person)) {
      lowest_told[person] = offer.price
      sent.push(Notice { person, kind: offer.kind, price: offer.price })
    }
  }

  sent
}
