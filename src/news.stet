// Decides whether a change is news at all, and then to whom.
import ./addresses { Home }
import ./asking { Asking }
import ./history { Price }
import ./notices { Kind, Notice, goes_to, is_one_each }
import ./timeline { Action }

// A change that's news to those who want the home and haven't been told as good a price. Only
// searches that start at `min_low` or above count, so a rise reaches just the ranges that it
// enters.
pub data Offer { home: Home, kind: Kind, price: Price, min_low: Price = 0 }

pub type Change = offer(Offer) | same_price | unchanged | no_price

// `homes` has each home that has ever been listed, by its key.
pub fn classify(action: Action, homes: Map<Text, Asking>) -> Change {
  match action {
    :listed(home, price) => {
      asking = homes.get(home.key) else return :offer(Offer { home, kind: :new_home, price })
      if asking.has(price) { :same_price } else { :offer(Offer { home, kind: :relisting, price }) }
    }
    :repriced(home, from, to) => if to < from {
      :offer(Offer { home, kind: :price_cut, price: to })
    } else if to > from {
      :offer(Offer { home, kind: :price_rise, price: to, min_low: from + 1 })
    } else {
      :unchanged
    }
    :saved(_) | :dropped(_) | :withdrawn(_, _) => :no_price
  }
}

pub fn beats(price: Price, lowest_told: Price?) -> Bool {
  if lowest_told is some(lowest) { price < lowest } else { true }
}

// Makes the notices for an offer, and records them in the lowest price that each person has been
// told for the home. A person who is there twice hears once, since a price doesn't beat itself.
pub fn tell(edit lowest_told: Map<Text, Price>, people: [Text], offer: Offer) -> List<Notice> {
  claim is_one_each(result)
  claim every notice in result { notice.kind == offer.kind and notice.price == offer.price }
  claim every person: Text {
    goes_to(result, person)
      == (people.has(person) and beats(offer.price, (old lowest_told).get(person)))
  }

  claim every person: Text {
    lowest_told.get(person)
      == if goes_to(result, person) { offer.price } else { (old lowest_told).get(person) }
  }

  var sent = List<Notice>()
  for person in people {
    invariant every other: Text {
      lowest_told.get(other)
        == if goes_to(sent, other) { offer.price } else { (old lowest_told).get(other) }
    }

    if beats(offer.price, lowest_told.get(person)) {
      lowest_told[person] = offer.price
      sent.push(Notice { person, kind: offer.kind, price: offer.price })
    }
  }

  sent
}
