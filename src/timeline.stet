// Works out which search or home each event of a history is about.
import glue
import ./addresses { Addresses, Home }
import ./history { BadLine, Event, Line, Price }

// `area` is the area's key. A range with no top has the highest price that there is.
pub data Search { id: Text, person: Text, area: Text, low: Price, high: Price } where low <= high

pub type Action =
  | saved(Search)
  | dropped(Search)
  | listed(home: Home, price: Price)
  | repriced(home: Home, from: Price, to: Price)
  | withdrawn(Home)

pub data Step { line: Line, action: Action }

// Fails at the first event that couldn't have happened, such as a new price for no listing.
pub fn resolve(take lines: List<Line>) -> List<Step> {
  var open = Open {}, steps = List<Step>()
  for line in take lines {
    action = open.apply(line.event) catch e {
      problem = match e {
        Impossible(impossible) => impossible.problem
        glue.LibraryError(error) => "{error.message}"
      }

      fail BadLine { number: line.number, problem }
    }

    steps.push(Step { line, action })
  }

  steps
}

// The searches and listings that are open, by id. An id can be used again once it's closed.
type Open { searches: Map<Text, Search> = Map(), listings: Map<Text, Listing> = Map() }
type Listing { home: Home, price: Price }
type Impossible { problem: Text }

fn Open.apply(edit self, event: Event) -> Action {
  match event {
    :save(saved) => {
      if @searches.has(saved.id) { fail Impossible { problem: "{saved.id} is already saved" } }
      search = Search {
        id: saved.id,
        person: saved.person,
        area: Addresses.area(saved.area),
        low: saved.low,
        high: saved.high else Int.max_value(),
      }

      @searches[saved.id] = search
      :saved(search)
    }
    :drop(id) =>
      :dropped(@searches.swap_remove(id) else fail Impossible { problem: "{id} isn't saved" })
    :list(new) => {
      if @listings.has(new.id) { fail Impossible { problem: "{new.id} is already listed" } }
      home = Addresses.home(new.address)
      @listings[new.id] = Listing { home, price: new.price }
      :listed(home, new.price)
    }
    :reprice(id, price) => {
      edit listing = @listings.get(id) else fail Impossible { problem: "{id} isn't listed" }
      from = replace(edit listing.price, price)
      :repriced(listing.home, from, price)
    }
    :withdraw(id) => {
      listing = @listings.swap_remove(id) else fail Impossible { problem: "{id} isn't listed" }
      :withdrawn(listing.home)
    }
  }
}
