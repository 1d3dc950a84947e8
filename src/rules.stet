// Who hears what, said only in terms of a history's events. The matcher is proved to follow this,
// so it shares no code with it. `past` is all that has happened so far, oldest first.
import ./addresses { Home }
import ./history { Price }
import ./notices { Kind, Notice }
import ./timeline { Action, Search }

// The price that an action asks for this home, if it asks one.
pub spec fn asks(action: Action, home_key: Text) -> Price? {
  match action {
    :listed(home, price) | :repriced(home, _, price) => if home.key == home_key {
      price
    } else {
      none
    }
    :saved(_) | :dropped(_) | :withdrawn(_, _) => none
  }
}

pub spec fn is_known(past: [Action], home_key: Text) -> Bool {
  last = past.last() else return false
  (last is :listed(home, _) | :repriced(home, _, _) | :withdrawn(home, _) and home.key == home_key)
    or is_known(past[..past.size - 1], home_key)
}

// How many listings of the home are open at this price.
pub spec fn open_at(past: [Action], home_key: Text, price: Price) -> Int {
  last = past.last() else return 0
  opens = asks(last, home_key) == price
  closes = last is :repriced(home, from, _) | :withdrawn(home, from)
    and (home.key, from) == (home_key, price)
  open_at(past[..past.size - 1], home_key, price)
    + (if opens { 1 } else { 0 })
    - (if closes { 1 } else { 0 })
}

// True if a listing of the home was withdrawn at this price, and the home has had no new price
// since.
pub spec fn was_withdrawn_at(past: [Action], home_key: Text, price: Price) -> Bool {
  last = past.last() else return false
  earlier = past[..past.size - 1]
  match last {
    :withdrawn(home, asked) if home.key == home_key and asked == price => true
    :repriced(home, from, to) if home.key == home_key and from != to => false
    :listed(home, asked)
      if home.key == home_key
        and open_at(earlier, home_key, asked) <= 0
        and not was_withdrawn_at(earlier, home_key, asked) => false
    else => was_withdrawn_at(earlier, home_key, price)
  }
}

// True if listing the home at this price would be a relisting at the same price.
pub spec fn is_same_price(past: [Action], home_key: Text, price: Price) -> Bool {
  open_at(past, home_key, price) > 0 or was_withdrawn_at(past, home_key, price)
}

pub spec fn is_saved(past: [Action], search: Search) -> Bool {
  last = past.last() else return false
  last == :saved(search) or (last != :dropped(search) and is_saved(past[..past.size - 1], search))
}

// What a notice of the action would be called. It's none if the action is news to nobody.
pub spec fn news_kind(past: [Action], action: Action) -> Kind? {
  match action {
    :listed(home, price) => if is_same_price(past, home.key, price) {
      none
    } else if is_known(past, home.key) {
      :relisting
    } else {
      :new_home
    }
    :repriced(_, from, to) => if to < from {
      :price_cut
    } else if to > from {
      :price_rise
    } else {
      none
    }
    :saved(_) | :dropped(_) | :withdrawn(_, _) => none
  }
}

pub spec fn wants(past: [Action], person: Text, home: Home, price: Price) -> Bool {
  any search: Search {
    is_saved(past, search)
      and search.person == person
      and search.area == home.area
      and search.low <= price <= search.high
  }
}

// True if the new price is inside one of this person's ranges, and the old one was below it.
pub spec fn enters(past: [Action], person: Text, home: Home, from: Price, to: Price) -> Bool {
  any search: Search {
    is_saved(past, search)
      and search.person == person
      and search.area == home.area
      and from < search.low <= to <= search.high
  }
}

// True if this person has a search that the action's price fits. A rise has to enter its range.
pub spec fn reaches(past: [Action], action: Action, person: Text) -> Bool {
  match action {
    :repriced(home, from, to) if to > from => enters(past, person, home, from, to)
    :listed(home, price) | :repriced(home, _, price) => wants(past, person, home, price)
    :saved(_) | :dropped(_) | :withdrawn(_, _) => false
  }
}

// The lowest price of any news about the home that has reached one of this person's searches.
// `news_is_due` shows that it's the lowest that they've been told.
pub spec fn lowest_told(past: [Action], person: Text, home_key: Text) -> Price? {
  last = past.last() else return none
  earlier = past[..past.size - 1]
  lowest = lowest_told(earlier, person, home_key)
  if last is :listed(home, price) | :repriced(home, _, price)
      and home.key == home_key
      and news_kind(earlier, last) is not none
      and reaches(earlier, last, person) {
    min(price, lowest else price)
  } else {
    lowest
  }
}

pub spec fn is_due(past: [Action], action: Action, notice: Notice) -> Bool {
  action is :listed(home, price) | :repriced(home, _, price)
    and notice.price == price
    and news_kind(past, action) == notice.kind
    and reaches(past, action, notice.person)
    and if lowest_told(past, notice.person, home.key) is some(lowest) {
      price < lowest
    } else {
      true
    }
}

// True if this notice is due at this position of the history, and is about this home.
pub spec fn was_told(past: [Action], at: Int, home_key: Text, notice: Notice) -> Bool {
  0 <= at < past.size
    and asks(past[at], home_key) is not none
    and is_due(past[..at], past[at], notice)
}

// No price that a person was told is below `lowest_told`, and they were told that one.
pub proof fn lowest_is_lowest(past: [Action], person: Text, home_key: Text) {
  claim every at: Int, notice: Notice {
    if was_told(past, at, home_key, notice) and notice.person == person {
      lowest_told(past, person, home_key) is some(lowest) and lowest <= notice.price
    }
  }

  claim if lowest_told(past, person, home_key) is some(price) {
    any at: Int, kind: Kind { was_told(past, at, home_key, Notice { person, kind, price }) }
  }

  if past.size > 0 { lowest_is_lowest(past[..past.size - 1], person, home_key) }
}

// The harm of pestering: over a whole history, each notice that a person gets about a home is at a
// lower price than every earlier one.
pub proof fn prices_only_fall(
  past: [Action],
  at: Int,
  home_key: Text,
  first: Notice,
  action: Action,
  next: Notice,
) {
  require was_told(past, at, home_key, first), first.person == next.person
  require is_due(past, action, next), asks(action, home_key) is not none
  claim next.price < first.price

  lowest_is_lowest(past, first.person, home_key)
}

// The harm of silence: someone whose search a piece of news reaches hears it, unless they've
// already been told as good a price for that home.
pub proof fn news_is_due(past: [Action], action: Action, home: Home, notice: Notice) {
  require action is :listed(offered, price) | :repriced(offered, _, price)
    and offered == home
    and price == notice.price
  require news_kind(past, action) == notice.kind, reaches(past, action, notice.person)
  claim is_due(past, action, notice) or any at: Int, earlier: Notice {
    was_told(past, at, home.key, earlier)
      and earlier.person == notice.person
      and earlier.price <= notice.price
  }

  lowest_is_lowest(past, notice.person, home.key)
}

// The harm of noise: whatever the event, nobody hears about a home that fits none of their
// searches. Nor do they hear of a rise if each of their ranges started at or below the old price,
// or doesn't have the new one.
pub proof fn only_what_fits_is_due(past: [Action], action: Action, notice: Notice) {
  require is_due(past, action, notice)
  claim action is :listed(home, price) | :repriced(home, _, price)
    and wants(past, notice.person, home, price)
  claim if action is :repriced(home, from, to) and to >= from {
    not every search: Search {
      if is_saved(past, search) and search.person == notice.person and search.area == home.area {
        search.low <= from or to < search.low or to > search.high
      }
    }
  }
}

// The harm of bumping: whatever came before, a home that's withdrawn and listed again at that price
// is news to nobody, so long as no price is asked for it in between.
pub proof fn bumping_is_silent(past: [Action], at: Int, home: Home, price: Price) {
  require 0 <= at < past.size, past[at] == :withdrawn(home, price)
  require every later in at + 1..past.size { asks(past[later], home.key) is none }
  claim was_withdrawn_at(past, home.key, price)
  claim every notice: Notice { not is_due(past, :listed(home, price), notice) }

  if at < past.size - 1 { bumping_is_silent(past[..past.size - 1], at, home, price) }
}
