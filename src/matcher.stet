// The indexed matcher, which replaces the older one.
import ./asking { Asking }
import ./history { Price }
import ./news { Change, Offer }
import ./notices { Notice, is_one_each }
import ./rules
import ./search_index { Index }
import ./timeline { Action, Search }

// Both maps are by the home's key, and the inner one is by person. Nothing is ever removed from
// them, or a home that's withdrawn and relisted would be news again.
pub type Matcher {
  index: Index,
  homes: Map<Text, Asking>,
  lowest_told: Map<Text, Map<Text, Price>>,
  pub readonly past: ProofOnly<List<Action>>,
}
  // It remembers just what has happened.
  claim every search: Search { @index.holds(search) == rules.is_saved(@past, search) }
  claim every key: Text { @homes.has(key) == rules.is_known(@past, key) }
  claim every key: Text, price: Price {
    (@homes.get(key)?.open_at(price) else 0) == rules.open_at(@past, key, price)
  }

  claim every key: Text, price: Price {
    (@homes.get(key)?.was_withdrawn_at(price) else false)
      == rules.was_withdrawn_at(@past, key, price)
  }

  claim every person: Text, key: Text {
    @told(person, key) == rules.lowest_told(@past, person, key)
  }

spec fn Matcher.told(self, person: Text, home_key: Text) -> Price? {
  (try @lowest_told.get(home_key)).get(person)
}

pub fn Matcher.new() -> Matcher {
  claim result.past.is_empty()
  claim result.homes.is_empty() and result.lowest_told.is_empty()
  claim every search: Search { not result.index.holds(search) }

  Matcher { index: Index.new(), homes: Map(), lowest_told: Map(), past: proof_only([]) }
}

// Says what the action would be, if it were the next one.
pub fn Matcher.classify(self, action: Action) -> Change {
  claim describes(result, @past, action)

  news.classify(action, @homes)
}

// Returns the people who have a search that the offer reaches, whatever they've been told.
pub fn Matcher.hunters(self, offer: Offer) -> Set<Text> {
  claim every person: Text {
    result.has(person)
      == if offer.rose_from is some(before) {
        rules.enters(@past, person, offer.home, before, offer.price)
      } else {
        rules.wants(@past, person, offer.home, offer.price)
      }
  }

  Set.of(@index.hunters(offer))
}

pub spec fn describes(change: Change, past: [Action], action: Action) -> Bool {
  match change {
    :offer(offer) => action is :listed(home, price) | :repriced(home, _, price)
      and (offer.home, offer.price) == (home, price)
      and rules.news_kind(past, action) == offer.kind
      and offer.rose_from
        == if action is :repriced(_, from, to) and to > from { from } else { none }
    :same_price => action is :listed(home, price) and rules.is_same_price(past, home.key, price)
    :unchanged => action is :repriced(_, from, to) and to == from
    :no_price => action is :saved(_) | :dropped(_) | :withdrawn(_, _)
  }
}

pub fn Matcher.apply(edit self, action: Action) -> List<Notice> {
  // This says exactly what's sent: each notice that's due after all that it has been given, once,
  // and no other. To change who hears what, edit `rules.is_due`.
  claim @past == old @past + [action]
  claim every notice: Notice {
    result.count_of(notice) == if rules.is_due(old @past, action, notice) { 1 } else { 0 }
  }

  // These two follow from that. They stay to state two of SPEC.md's rules plainly, so that an edit
  // to `is_due` can't break them unseen. `rules.prices_only_fall` does the same for the third.
  claim is_one_each(result)
  claim if action is :listed(home, price) and rules.is_same_price(old @past, home.key, price) {
    result.is_empty()
  }

  change = @classify(action)
  @past = proof_only(@past + [action])
  match action {
    :saved(search) => @index.add(search)
    :dropped(search) => @index.remove(search)
    :listed(home, price) => @homes.get_or_insert(home.key, Asking.new()).list(price)
    :repriced(home, from, to) => @homes.get_or_insert(home.key, Asking.new()).reprice(from, to)
    :withdrawn(home, price) => @homes.get_or_insert(home.key, Asking.new()).withdraw(price)
  }

  :offer(offer) = change else return []
  people = @index.hunters(offer)

  // The index and the rules agree on who wants the home.
  prove every person: Text {
    people.has(person) == rules.reaches(old @past, action, person)
  }

  edit told = @lowest_told.get_or_insert(offer.home.key, Map())
  news.tell(edit told, people, offer)
}
