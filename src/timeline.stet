// Works out which search or home each event of a history is about.
import glue
import ./addresses { Addresses, Home }
import ./history { Event, Line, Price }
import ./line_format { BadLine }

// `area` is the area's key. A range with no top has the highest price that there is.
pub data Search { id: Text, person: Text, area: Text, low: Price, high: Price } where low <= high

pub type Action =
  | saved(Search)
  | dropped(Search)
  | listed(home: Home, price: Price)
  | repriced(home: Home, from: Price, to: Price)
  | withdrawn(home: Home, price: Price)

pub data Step { line: Line, action: Action }

// Fails at the first event that couldn't have happened, such as a new price for no listing.
pub fn resolve(take lines: List<Line>) -> List<Step> {
  spec given = old lines

  // Each event gets the search, the home and the previous price that the history gives its id.
  claim if succeeds { is_possible(given) and result.size == given.size }
  claim if succeeds {
    every at, step in result {
      step.line == given[at] and means(result[..at], step.line.event, step.action)
    }
  }

  claim if succeeds {
    every step in result { is_looked_up(step) }
  }

  // A good history is never refused, and a bad one is refused at its first bad line.
  claim if fails bad {
    any at in 0..given.size {
      given[at].number == bad.number
        and is_possible(given[..at])
        and (not can_follow(given[..at], given[at].event) or is_unreadable(given[at].event))
    }
  }

  var open = Open {}, steps = List<Step>()
  for done, line in take lines {
    invariant steps.size == done
    invariant is_possible(given[..done])
    invariant every id: Text { open.searches.get(id) == open_search(steps, id) }
    invariant every id: Text { open.listings.get(id) == open_listing(steps, id) }
    invariant every id: Text { open.searches.has(id) == is_saved(given[..done], id) }
    invariant every id: Text { open.listings.has(id) == is_listed(given[..done], id) }
    invariant every at, step in steps {
      step.line == given[at] and means(steps[..at], step.line.event, step.action)
    }

    invariant every step in steps { is_looked_up(step) }

    action = open.apply(line.event) catch e {
      problem = match e {
        Impossible(impossible) => impossible.problem
        glue.LibraryError(error) => "{error.message}"
      }

      fail BadLine { file: :history, number: line.number, problem }
    }

    steps.push(Step { line, action })
  }

  steps
}

// The searches and listings that are open, by id. An id can be used again once it's closed.
type Open { searches: Map<Text, Search> = Map(), listings: Map<Text, Listing> = Map() }
type Listing { home: Home, price: Price }
type Impossible { problem: Text }

fn Open.apply(edit self, event: Event) -> Action {
  match event {
    :save(saved) => {
      if @searches.has(saved.id) { fail Impossible { problem: "{saved.id} is already saved" } }
      search = Search {
        id: saved.id,
        person: saved.person,
        area: Addresses.area(saved.area),
        low: saved.low,
        high: saved.high else Int.max_value(),
      }

      @searches[saved.id] = search
      :saved(search)
    }
    :drop(id) =>
      :dropped(@searches.swap_remove(id) else fail Impossible { problem: "{id} isn't saved" })
    :list(new) => {
      if @listings.has(new.id) { fail Impossible { problem: "{new.id} is already listed" } }
      home = Addresses.home(new.address)
      @listings[new.id] = Listing { home, price: new.price }
      :listed(home, new.price)
    }
    :reprice(id, price) => {
      edit listing = @listings.get(id) else fail Impossible { problem: "{id} isn't listed" }
      from = replace(edit listing.price, price)
      :repriced(listing.home, from, price)
    }
    :withdraw(id) => {
      listing = @listings.swap_remove(id) else fail Impossible { problem: "{id} isn't listed" }
      :withdrawn(listing.home, listing.price)
    }
  }
}

// The rest is for the claims on `resolve`. It looks back over the history, and keeps no maps.

// The search that's open under an id, after these steps.
spec fn open_search(steps: [Step], id: Text) -> Search? {
  last = steps.last() else return none
  if last.line.event is :save(saved) and saved.id == id and last.action is :saved(search) {
    return search
  }

  if last.line.event is :drop(dropped) and dropped == id { return none }
  open_search(steps[..steps.size - 1], id)
}

// The listing that's open under an id, with the home that it was listed for and its latest price.
spec fn open_listing(steps: [Step], id: Text) -> Listing? {
  last = steps.last() else return none
  before = open_listing(steps[..steps.size - 1], id)
  match last.line.event {
    :list(new) if new.id == id => if last.action is :listed(home, _) {
      Listing { home, price: new.price }
    } else {
      none
    }
    :reprice(repriced, price) if repriced == id => Listing { home: (try before).home, price }
    :withdraw(withdrawn) if withdrawn == id => none
    else => before
  }
}

// True if the action is what the event means, after these steps.
spec fn means(before: [Step], event: Event, action: Action) -> Bool {
  match event {
    :save(saved) => action is :saved(search)
      and (search.id, search.person, search.low) == (saved.id, saved.person, saved.low)
      and search.high == (saved.high else Int.max_value())
    :drop(id) => action is :dropped(search) and open_search(before, id) == search
    :list(new) => action is :listed(_, price) and price == new.price
    :reprice(id, price) => open_listing(before, id) is some(listing)
      and action == :repriced(listing.home, listing.price, price)
    :withdraw(id) => open_listing(before, id) is some(listing)
      and action == :withdrawn(listing.home, listing.price)
  }
}

// True if a step's home or area is what the address matching made of its event's own text.
spec fn is_looked_up(step: Step) -> Bool {
  match (step.line.event, step.action) {
    (:list(new), :listed(home, _)) => any Addresses.home(address) returned found {
      address == new.address and found == home
    }
    (:save(saved), :saved(search)) => any Addresses.area(name) returned area {
      name == saved.area and area == search.area
    }
    else => true
  }
}

spec fn is_unreadable(event: Event) -> Bool {
  match event {
    :list(new) => Addresses.home(new.address) failed _
    :save(saved) => Addresses.area(saved.area) failed _
    :drop(_) | :reprice(_, _) | :withdraw(_) => false
  }
}

spec fn is_saved(lines: [Line], id: Text) -> Bool {
  last = lines.last() else return false
  match last.event {
    :save(saved) if saved.id == id => true
    :drop(dropped) if dropped == id => false
    else => is_saved(lines[..lines.size - 1], id)
  }
}

spec fn is_listed(lines: [Line], id: Text) -> Bool {
  last = lines.last() else return false
  match last.event {
    :list(new) if new.id == id => true
    :withdraw(withdrawn) if withdrawn == id => false
    else => is_listed(lines[..lines.size - 1], id)
  }
}

spec fn can_follow(before: [Line], event: Event) -> Bool {
  match event {
    :save(saved) => not is_saved(before, saved.id)
    :drop(id) => is_saved(before, id)
    :list(new) => not is_listed(before, new.id)
    :reprice(id, _) | :withdraw(id) => is_listed(before, id)
  }
}

spec fn is_possible(lines: [Line]) -> Bool {
  every at, line in lines { can_follow(lines[..at], line.event) }
}
