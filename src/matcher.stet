// The indexed matcher, which replaces the older one.
import ./addresses { Home }
import ./history { Price }
import ./news { Change }
import ./notices { Notice, goes_to, is_one_each }
import ./rules { asks }
import ./search_index { Index }
import ./timeline { Action, Search }

// Both maps are by the home's key, and the inner one is by person. Nothing is ever removed from
// them, or a home that's withdrawn and relisted would be news again.
pub type Matcher {
  index: Index,
  last_asked: Map<Text, Price>,
  lowest_told: Map<Text, Map<Text, Price>>,
  pub readonly past: ProofOnly<List<Action>>,
}
  // It remembers just what has happened.
  claim every search: Search { @index.holds(search) == rules.is_saved(@past, search) }
  claim every key: Text { @last_asked.get(key) == rules.last_asked(@past, key) }
  claim every person: Text, key: Text {
    @told(person, key) == rules.lowest_told(@past, person, key)
  }

spec fn Matcher.told(self, person: Text, home_key: Text) -> Price? {
  (try @lowest_told.get(home_key)).get(person)
}

// The rules, in SPEC.md's terms. This shares nothing with the code in news.stet that it checks.
spec fn Matcher.should_hear(self, person: Text, action: Action) -> Bool {
  match action {
    :listed(home, price) => @last_asked.get(home.key) != price and @would_care(person, home, price)
    :repriced(home, from, to) => to < from and @would_care(person, home, to)
    :saved(_) | :dropped(_) | :withdrawn(_) => false
  }
}

spec fn Matcher.would_care(self, person: Text, home: Home, price: Price) -> Bool {
  @index.wants(person, home.area, price)
    and if @told(person, home.key) is some(lowest) { price < lowest } else { true }
}

pub fn Matcher.new() -> Matcher {
  claim result.past.is_empty()
  claim result.last_asked.is_empty() and result.lowest_told.is_empty()
  claim every search: Search { not result.index.holds(search) }

  Matcher { index: Index.new(), last_asked: Map(), lowest_told: Map(), past: proof_only([]) }
}

// Says what the action would be, if it were the next one.
pub fn Matcher.classify(self, action: Action) -> Change {
  claim describes(result, @past, action)

  news.classify(action, @last_asked)
}

pub spec fn describes(change: Change, past: [Action], action: Action) -> Bool {
  match change {
    :offer(offer) => action is :listed(home, price) | :repriced(home, _, price)
      and (offer.home, offer.price) == (home, price)
      and rules.news_kind(past, action) == offer.kind
    :same_price => action is :listed(home, price) and rules.last_asked(past, home.key) == price
    :not_a_cut => action is :repriced(_, from, to) and to >= from
    :no_price => action is :saved(_) | :dropped(_) | :withdrawn(_)
  }
}

pub fn Matcher.apply(edit self, action: Action) -> List<Notice> {
  // It sends each notice that's due after all that it has been given, once, and no other.
  claim @past == old @past + [action]
  claim every notice: Notice {
    result.count_of(notice) == if rules.is_due(old @past, action, notice) { 1 } else { 0 }
  }

  // Just the people who should hear do, once each, and they hear the price that's asked.
  claim is_one_each(result)
  claim every person: Text {
    goes_to(result, person) == (old self).should_hear(person, action)
  }

  claim if action is :listed(_, price) | :repriced(_, _, price) {
    every notice in result { notice.price == price }
  }

  // The harms: nobody is pestered with a relisting at the same price, or with a price that's no
  // better than one that they have, and nobody's lowest price is ever lost.
  claim if action is :listed(home, price) and (old @last_asked).get(home.key) == price {
    result.is_empty()
  }

  claim every person: Text, key: Text {
    if (old self).told(person, key) is some(before) {
      @told(person, key) is some(after)
        and after <= before
        and if goes_to(result, person) and asks(action, key) is some(price) { price < before }
    }
  }

  // What it remembers is just what has happened, so those rules hold over a whole history.
  claim every person: Text, key: Text {
    @told(person, key)
      == if goes_to(result, person) and asks(action, key) is some(price) {
        price
      } else {
        (old self).told(person, key)
      }
  }

  claim every key: Text {
    @last_asked.get(key) == (asks(action, key) else (old @last_asked).get(key))
  }

  claim every search: Search {
    @index.holds(search)
      == (action == :saved(search) or (action != :dropped(search) and (old @index).holds(search)))
  }

  change = @classify(action)
  @past = proof_only(@past + [action])
  match action {
    :saved(search) => @index.add(search)
    :dropped(search) => @index.remove(search)
    :listed(home, price) | :repriced(home, _, price) => @last_asked[home.key] = price
    :withdrawn(_) => {}
  }

  :offer(offer) = change else return []
  people = @index.hunters(offer.home.area, offer.price)

  // The index and the rules agree on who wants the home.
  prove every person: Text {
    people.has(person) == rules.wants(old @past, person, offer.home, offer.price)
  }

  edit told = @lowest_told.get_or_insert(offer.home.key, Map())
  news.tell(edit told, people, offer)
}
