// A listing history as it's written: one event on each line, oldest first.
import unicode

pub type Price = Int where it >= 0

// A search as its owner typed it. Both ends of its price range are included.
pub data SavedSearch { id: Text, person: Text, area: Text, low: Price, high: Price? }
  where low <= (high else low)

pub data NewListing { id: Text, price: Price, address: Text }

pub type Event =
  | save(SavedSearch)
  | drop(search: Text)
  | list(NewListing)
  | reprice(listing: Text, price: Price)
  | withdraw(listing: Text)

pub data Line { number: Int, event: Event }
pub data BadLine { number: Int, problem: Text }

// Returns the event as a line of a history.
pub fn Event.line(self) -> Text {
  match self {
    :save(search) => {
      high = if search.high is some(price) { "{price}" } else { "" }
      "save {search.id} {search.person} {search.low}-{high} {search.area}"
    }
    :drop(id) => "drop {id}"
    :list(listing) => "list {listing.id} {listing.price} {listing.address}"
    :reprice(id, price) => "reprice {id} {price}"
    :withdraw(id) => "withdraw {id}"
  }
}

// Blank lines and comments are skipped, but they count in the line numbers.
pub fn parse(file: [u8]) -> List<Line> {
  var lines = List<Line>()
  for index, line in (file.strip_prefix("\u{feff}") else file).lines() {
    number = index + 1
    {
      if text_of(line) is some(text) { lines.push(Line { number, event: parse_event(text) }) }
    } catch e {
      fail BadLine { number, problem: e.problem }
    }
  }

  lines
}

pub data Malformed { problem: Text }

// Reads a line of a history or a log, up to any carriage return. Returns none if it's blank, or
// begins with #.
pub fn text_of(line: [u8]) -> Str? {
  whole = line.utf8() else fail Malformed { problem: "this isn't UTF-8 text" }
  (text, after_return) = whole.cut('\r')

  // This comes before comments are skipped, since one could hide the rest of the file.
  if after_return is some(rest) and not rest.is_blank() {
    fail Malformed { problem: "text follows a carriage return: end each line with a line feed" }
  }

  if text.is_blank() or text.trim_start().starts_with("#") { none } else { text }
}

fn parse_event(line: Str) -> Event {
  words = line.words().list()
  match words {
    ["save", id, person, range, _, ..] => {
      (low, high) = parse_range(range)
      area = words[4..].join(" ")
      refuse_comment(area)
      if high is none { refuse_stray_top(range, area) }
      :save(SavedSearch { id, person, area, low, high })
    }
    ["drop", id] => :drop(id)
    ["list", id, price, _, ..] => {
      listing = NewListing { id, price: parse_price(price), address: words[3..].join(" ") }
      if listing.address.cut_last(',') is (_, some(area)) { refuse_comment(area) }
      :list(listing)
    }
    ["reprice", id, price] => :reprice(id, parse_price(price))
    ["withdraw", id] => :withdraw(id)
    else => fail Malformed { problem: "expected {expected_form(words[0])}" }
  }
}

table expected_form(verb: Str) -> Str {
  "save"     => "save SEARCH PERSON LOW-HIGH AREA"
  "drop"     => "drop SEARCH"
  "list"     => "list LISTING PRICE ADDRESS"
  "reprice"  => "reprice LISTING PRICE"
  "withdraw" => "withdraw LISTING"
  else       => "save, drop, list, reprice or withdraw"
}

pub fn parse_price(word: Str) -> Price {
  if word.is_empty() or not word.bytes.all(byte => byte.is_digit()) {
    fail Malformed { problem: "{word} isn't a price: write digits alone, as in 250000" }
  }

  word.parse_digits(10)
    else fail Malformed { problem: "{word} is too large: the highest price is {Int.max_value()}" }
}

// Either end of a range may be left out.
fn parse_range(word: Str) -> (Price, Price?) {
  (from, some(to)) = word.cut('-')
    else fail Malformed { problem: "{word} isn't a price range, such as 200000-250000" }
  low = if from.is_empty() { 0 } else { parse_price(from) }
  if to.is_empty() { return (low, none) }

  high = parse_price(to)
  if high < low {
    fail Malformed { problem: "the range {word} ends below its start" }
  }

  (low, high)
}

// An area takes the rest of its line, so a comment there would become part of its name.
fn refuse_comment(area: Str) {
  if area.has('#') {
    fail Malformed { problem: "an area can't have a #: put a comment on a line of its own" }
  }
}

// A space after a range's hyphen would make its top price the first word of the area.
fn refuse_stray_top(range: Str, area: Str) {
  words = unicode.words(area)
  if words is [top, _, ..] and top.bytes.all(byte => byte.is_digit()) {
    advice = "write {range}{top}, or {words.join("-")} if that's the area"
    fail Malformed { problem: "the range {range} {top} has a space in it: {advice}" }
  }
}
