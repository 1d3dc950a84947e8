// A listing history as it's written: one event on each line, oldest first.
import unicode
import ./line_format { Malformed, parse_price }

pub type Price = Int where it >= 0

// A search as its owner typed it. Both ends of its price range are included.
pub data SavedSearch { id: Text, person: Text, area: Text, low: Price, high: Price? }
  where low <= (high else low)

pub data NewListing { id: Text, price: Price, address: Text }

pub type Event =
  | save(SavedSearch)
  | drop(search: Text)
  | list(NewListing)
  | reprice(listing: Text, price: Price)
  | withdraw(listing: Text)

pub data Line { number: Int, event: Event }

// Returns the event as a line of a history.
pub fn Event.line(self) -> Text {
  match self {
    :save(search) => {
      high = if search.high is some(price) { "{price}" } else { "" }
      "save {search.id} {search.person} {search.low}-{high} {search.area}"
    }
    :drop(id) => "drop {id}"
    :list(listing) => "list {listing.id} {listing.price} {listing.address}"
    :reprice(id, price) => "reprice {id} {price}"
    :withdraw(id) => "withdraw {id}"
  }
}

pub fn parse(contents: [u8]) -> List<Line> {
  var lines = List<Line>()
  line_format.each_line(:history, contents, (number, text) => {
    lines.push(Line { number, event: parse_event(text) })
  })

  lines
}

fn parse_event(line: Str) -> Event {
  words = line.words().list()
  match words {
    ["save", id, person, range, _, ..] => {
      (low, high) = parse_range(range)
      area = words[4..].join(" ")
      refuse_comment(area)
      if high is none { refuse_stray_top(range, area) }
      :save(SavedSearch { id, person, area, low, high })
    }
    ["drop", id] => :drop(id)
    ["list", id, price, _, ..] => {
      listing = NewListing { id, price: parse_price(price), address: words[3..].join(" ") }
      if listing.address.cut_last(',') is (_, some(area)) { refuse_comment(area) }
      :list(listing)
    }
    ["reprice", id, price] => :reprice(id, parse_price(price))
    ["withdraw", id] => :withdraw(id)
    else => fail Malformed { problem: "expected {expected_form(words[0])}" }
  }
}

table expected_form(verb: Str) -> Str {
  "save"     => "save SEARCH PERSON LOW-HIGH AREA"
  "drop"     => "drop SEARCH"
  "list"     => "list LISTING PRICE ADDRESS"
  "reprice"  => "reprice LISTING PRICE"
  "withdraw" => "withdraw LISTING"
  else       => "save, drop, list, reprice or withdraw"
}

// Either end of a range may be left out.
fn parse_range(word: Str) -> (Price, Price?) {
  (from, some(to)) = word.cut('-')
    else fail Malformed { problem: "{word} isn't a price range, such as 200000-250000" }
  low = if from.is_empty() { 0 } else { parse_price(from) }
  if to.is_empty() { return (low, none) }

  high = parse_price(to)
  if high < low {
    fail Malformed { problem: "the range {word} ends below its start" }
  }

  (low, high)
}

// An area takes the rest of its line, so a comment there would become part of its name.
fn refuse_comment(area: Str) {
  if area.has('#') {
    fail Malformed { problem: "an area can't have a #: put a comment on a line of its own" }
  }
}

// A space after a range's hyphen would make its top price the first word of the area.
fn refuse_stray_top(range: Str, area: Str) {
  words = unicode.words(area)
  if words is [top, _, ..] and top.bytes.all(byte => byte.is_digit()) {
    advice = "write {range}{top}, or {words.join("-")} if that's the area"
    fail Malformed { problem: "the range {range} {top} has a space in it: {advice}" }
  }
}
