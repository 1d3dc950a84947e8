// Invents listing histories that are full of the cases where two matchers could disagree.
import random { Rng }
import ./history { Event, Line, NewListing, Price, SavedSearch }

pub type Count = Int where it >= 1
pub data World { events: Size, people: Count, areas: Count }

// The same seed and world always give the same history.
pub fn history(seed: Int, world: World) -> List<Line> {
  var market = Market { world, rng: random.new(seed) }, lines = List<Line>()
  while lines.size < world.events {
    event = market.try_event() else continue
    lines.push(Line { number: lines.size + 1, event })
  }

  lines
}

// Prices move in large steps, so that they often tie with each other and with the ends of ranges.
const price_step = 10_000

const names: List<Text> = ["ann", "bo", "cy", "dee", "eli", "fay", "gus", "hal", "ivy", "jo", "kit"]
const area_names: List<Text> = ["Oakfield", "St Albans", "King's Heath", "Millbrook", "Westcliff"]

// Each street has a long and a short spelling.
const streets: List<(Text, Text)> = [
  ("Elm Street", "Elm St."),
  ("Elm Road", "Elm Rd"),
  ("Saint Mary's Avenue", "St Marys Ave"),
  ("Mill Lane", "Mill Ln"),
]

type Market {
  world: World,
  rng: Rng,
  homes: List<Home> = [],
  withdrawn: List<Size> = [],  // positions in `homes`
  listings: List<Listing> = [],
  searches: List<Text> = [],
  ids_used: Size = 0,
}

// A home's position in `homes` gives its flat, number and street.
type Home { area: Int, last_asked: Price }
type Listing { id: Text, home: Size, price: Price }

// Returns none if the event that was drawn can't happen yet.
fn Market.try_event(edit self) -> Event? {
  match @rng.below(100) {
    0..=19 => @save()
    20..=24 => :drop(@searches.swap_remove(try @pick(@searches.size)))
    25..=35 => @list_new_home()
    36..=47 => @relist(@withdrawn.swap_remove(try @pick(@withdrawn.size)))
    48..=49 => @relist(try @pick(@homes.size))  // Often a second agent, beside the first.
    50..=83 => @reprice(try @pick(@listings.size))
    else => @withdraw(try @pick(@listings.size))
  }
}

fn Market.save(edit self) -> Event {
  id = @new_id("s")
  @searches.push(id)
  person = numbered(names, @rng.below(@world.people), "")
  area = @spell_area(@rng.below(@world.areas))
  bottom = @rng.between(10, 40) * price_step
  top = bottom + @rng.below(16) * price_step
  low = if @rng.chance(0.15) { 0 } else { bottom }
  high: Price? = if @rng.chance(0.1) { none } else { top }
  :save(SavedSearch { id, person, area, low, high })
}

fn Market.list_new_home(edit self) -> Event {
  price = @rng.between(15, 50) * price_step
  @homes.push(Home { area: @rng.below(@world.areas), last_asked: price })
  @list(@homes.size - 1, price)
}

fn Market.relist(edit self, home: Size) -> Event {
  asked = @homes[home].last_asked
  @list(home, if @rng.chance(0.5) { asked } else { @move_price(asked) })
}

fn Market.list(edit self, home: Size, price: Price) -> Event {
  id = @new_id("L")
  @homes[home].last_asked = price
  @listings.push(Listing { id, home, price })
  :list(NewListing { id, price, address: @spell_address(home) })
}

fn Market.reprice(edit self, at: Size) -> Event {
  price = @move_price(@listings[at].price)
  edit listing = @listings[at]
  listing.price = price
  @homes[listing.home].last_asked = price
  :reprice(listing.id, price)
}

fn Market.withdraw(edit self, at: Size) -> Event {
  listing = @listings.swap_remove(at)
  @withdrawn.push(listing.home)
  :withdraw(listing.id)
}

// Most moves are cuts, but there are enough rises that a later cut often isn't the lowest price.
fn Market.move_price(edit self, price: Price) -> Price {
  moved = price + @rng.between(-4, 3) * price_step
  if moved > 0 { moved } else { price + price_step }
}

fn Market.pick(edit self, size: Size) -> Size? {
  if size == 0 { none } else { @rng.below(size) }
}

fn Market.new_id(edit self, prefix: Str) -> Text {
  @ids_used += 1
  "{prefix}{@ids_used}"
}

// Each number is a house and two flats, so that different homes have addresses that are alike.
fn Market.spell_address(edit self, home: Size) -> Text {
  (flat, building) = (home % 3, home / 3)
  (long, short) = streets[building % streets.size]
  street = "{building / streets.size + 1} {if @rng.chance(0.5) { long } else { short }}"
  with_flat = match @rng.below(3) {
    _ if flat == 0 => street
    0 => "Flat {flat}, {street}"
    1 => "Apt. {flat} {street}"
    else => "{street}, Flat {flat}"
  }

  "{with_flat}, {@spell_area(@homes[home].area)}"
}

fn Market.spell_area(edit self, area: Int) -> Text {
  name = numbered(area_names, area, " ")
  if @rng.chance(0.2) { name.upper_ascii() } else { name }
}

// Goes through the names, and then through them again with 2, 3 and so on after each.
fn numbered(choices: [Text], index: Int, separator: Str) -> Text {
  (round, name) = (index / choices.size, choices[index % choices.size])
  if round == 0 { name } else { "{name}{separator}{round + 1}" }
}
