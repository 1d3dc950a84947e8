// What an audit has to find, said only in terms of a history and its log. The audit is proved to
// follow this, so it shares no code with it.
import ./audit { Cause }
import ./history { Price }
import ./notices { Notice }
import ./rules
import ./timeline { Action }

// `log` has the notices that were logged at each action. It's audited from position `start` on.
pub spec data Site { actions: List<Action>, log: List<List<Notice>>, start: Int }

pub spec fn Site.is_due(self, at: Int, notice: Notice) -> Bool {
  0 <= at < @actions.size and rules.is_due(@actions[..at], @actions[at], notice)
}

// How many times the site sent this notice at an event, as far as the audit is concerned.
pub spec fn Site.times_sent(self, at: Int, notice: Notice) -> Int {
  if at < @start {
    return if @is_due(at, notice) { 1 } else { 0 }
  }

  if @log.get(at) is some(logged) { logged.count_of(notice) } else { 0 }
}

// True if this person's notices at an event aren't just those that are due.
pub spec fn Site.differs(self, at: Int, person: Text) -> Bool {
  any notice: Notice {
    notice.person == person and @times_sent(at, notice) != if @is_due(at, notice) { 1 } else { 0 }
  }
}

// The key of the event's home, if it has one.
pub spec fn Site.home(self, at: Int) -> Text? {
  match try @actions.get(at) {
    :listed(home, _) | :repriced(home, _, _) | :withdrawn(home, _) => home.key
    :saved(_) | :dropped(_) => none
  }
}

// True if the site told this person this price for the home, or a lower one, before position `end`.
pub spec fn Site.has_told(self, end: Int, person: Text, home_key: Text, price: Price) -> Bool {
  if end <= 0 { return false }
  @has_told(end - 1, person, home_key, price)
    or (@home(end - 1) == home_key and any notice: Notice {
      @times_sent(end - 1, notice) > 0 and notice.person == person and notice.price <= price
    })
}

pub spec fn Site.is_news(self, at: Int, person: Text) -> Bool {
  action = @actions.get(at) else return false
  if action is :repriced(home, from, to) and to > from {
    return rules.enters(@actions[..at], person, home, from, to)
  }

  rules.news_kind(@actions[..at], action) is not none
}

pub spec fn Site.is_wanted(self, at: Int, person: Text) -> Bool {
  @actions.get(at) is some(action) and rules.reaches(@actions[..at], action, person)
}

pub spec fn Site.owed(self, at: Int, person: Text) -> Notice? {
  action = try @actions.get(at)
  :listed(home, price) | :repriced(home, _, price) = action else return none
  kind = try rules.news_kind(@actions[..at], action)
  if not @is_wanted(at, person) or @has_told(at, person, home.key, price) { return none }
  Notice { person, kind, price }
}

pub spec fn Site.logged(self, at: Int, person: Text) -> [Notice] {
  if @log.get(at) is some(logged) { logged.filter(notice => notice.person == person) } else { [] }
}

pub spec fn Site.cause(self, at: Int, person: Text) -> Cause {
  if @logged(at, person).size > 1 { return :duplicate }
  if @logged(at, person).first() == @owed(at, person) { return :knock_on }
  if @logged(at, person).is_empty() { return :unsent }
  if @owed(at, person) is not none { return :misworded }
  if not @is_news(at, person) { return :not_news }
  if not @is_wanted(at, person) { return :no_search }
  :already_told
}

// True if this person's notices differed at an earlier event of this one's home.
pub spec fn Site.has_differed(self, at: Int, person: Text) -> Bool {
  @home(at) is some(key)
    and any earlier in 0..at { @home(earlier) == key and @differs(earlier, person) }
}

// Until a person's notices about a home first differ, they've been told just what the rules say.
proof fn told_is_lowest(site: Site, end: Int, person: Text, home_key: Text, price: Price) {
  require 0 <= end <= site.actions.size
  require every at in 0..end { not (site.home(at) == home_key and site.differs(at, person)) }
  claim site.has_told(end, person, home_key, price)
    == (rules.lowest_told(site.actions[..end], person, home_key) is some(lowest)
      and lowest <= price)

  if end == 0 { return }
  told_is_lowest(site, end - 1, person, home_key, price)

  (past, action) = (site.actions[..end - 1], site.actions[end - 1])
  if action is :listed(home, asked) | :repriced(home, _, asked)
      and home.key == home_key
      and rules.news_kind(past, action) is some(kind) {
    notice = Notice { person, kind, price: asked }
    prove (site.times_sent(end - 1, notice) > 0) == rules.is_due(past, action, notice)
  }
}

// The harm of an excuse: a knock-on always follows an earlier difference for that person and home.
pub proof fn knock_on_has_a_source(site: Site, at: Int, person: Text) {
  require 0 <= at < site.actions.size == site.log.size
  require site.differs(at, person), site.cause(at, person) == :knock_on
  claim site.has_differed(at, person)

  if site.actions[at] is :listed(home, price) | :repriced(home, _, price)
      and not site.has_differed(at, person) {
    told_is_lowest(site, at, person, home.key, price)
  }
}
