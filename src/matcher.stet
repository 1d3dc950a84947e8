// The indexed matcher, which replaces the older one.
import ./history { Price }
import ./news { Change }
import ./notices { Notice }
import ./search_index { Index }
import ./timeline { Action }

// Both maps are by the home's key, and the inner one is by person. Nothing is ever removed from
// them, or a home that's withdrawn and relisted would be news again.
pub type Matcher {
  index: Index,
  last_asked: Map<Text, Price>,
  lowest_told: Map<Text, Map<Text, Price>>,
}

pub fn Matcher.new() -> Matcher {
  Matcher { index: Index.new(), last_asked: Map(), lowest_told: Map() }
}

// Says what the action would be, if it were the next one.
pub fn Matcher.classify(self, action: Action) -> Change { news.classify(action, @last_asked) }

pub fn Matcher.apply(edit self, action: Action) -> List<Notice> {
  change = @classify(action)
  match action {
    :saved(search) => @index.add(search)
    :dropped(search) => @index.remove(search)
    :listed(home, price) | :repriced(home, _, price) => @last_asked[home.key] = price
    :withdrawn(_) => {}
  }

  :offer(offer) = change else return []
  people = @index.hunters(offer.home.area, offer.price)
  edit told = @lowest_told.get_or_insert(offer.home.key, Map())
  news.tell(edit told, people, offer)
}
