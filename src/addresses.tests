import unicode

test "spellings of one address name the same home" {
  spelling = each(
    "FLAT 2 14 ST MARYS RD, ST ALBANS",
    "Apt. 2, 14 Saint Mary’s Rd., Saint Albans",
    "14 St Mary's Road, Apartment 2,st-albans",
  )
  expect Addresses.home(spelling) == Addresses.home("Flat 2, 14 St. Mary's Road, St Albans")
}

test "neighbors are different homes" {
  addresses = [
    "14 Elm Street, Oakfield",
    "14a Elm Street, Oakfield",
    "14 Elm Road, Oakfield",
    "14 Elm Street, Oakfield Park",
    "14 Elm, Street Oakfield",
    "Flat 1, 14 Elm Street, Oakfield",
    "Flat 11, 4 Elm Street, Oakfield",
    "Flat 14, 1 Elm Street, Oakfield",
    "1-14 Elm Street, Oakfield",
    "14 Ölm Street, Oakfield",
    "14 Älm Street, Oakfield",
  ]
  expect Set.of(addresses.map(address => Addresses.home(address).key)).size == addresses.size
}

// Each row has the ways to write one word. No word of one row may be taken for another row's.
const synonyms: List<List<Text>> = [
  ["Street", "Saint", "St"],
  ["Road", "Rd"],
  ["Avenue", "Ave"],
  ["Lane", "Ln"],
  ["Drive", "Dr"],
  ["Close", "Cl"],
  ["Court", "Ct"],
  ["Crescent", "Cres"],
  ["Gardens", "Gdns"],
  ["Place", "Pl"],
  ["Square", "Sq"],
  ["Terrace", "Ter"],
  ["Flat", "Apartment", "Apt", "Unit"],
  // These have no short form.
  ["Way"],
  ["Grove"],
  ["Hill"],
  ["Park"],
  ["Row"],
  ["Mews"],
  ["Walk"],
  ["Stream"],
]

fn is_same_home(one: Str, other: Str) -> Bool { Addresses.home(one) == Addresses.home(other) }

test "the limits that README.md gives, both ways" {
  expect is_same_home("Flat 2/1, 14 Elm St, Oak", "Flat 2, 1-14 Elm St, Oak")
  expect is_same_home("Rear Flat, 2 Elm Ct, Oak", "Flat 2, Elm Ct (Rear), Oak")
  expect not is_same_home("14 Elm St #12, Oak", "Flat 12, 14 Elm St, Oak")
  expect not is_same_home("1 Café Row, Oak", each("1 Cafe Row, Oak", "1 Cafe\u{301} Row, Oak"))
}

test "a word is taken for its own short form, and for no other word" {
  ones = each(synonyms)
  for others in synonyms {
    for one in ones {
      for other in others {
        expect is_same_home("14 Elm {one}, Oak", "14 Elm {other}, Oak") == (ones == others)
        expect (Addresses.area("Oak {one}") == Addresses.area("Oak {other}")) == (ones == others)
      }
    }
  }
}

test "a flat's number may come first or last" {
  (word, number) = (each("Flat", "Apt.", "Unit"), each("2", "12", "B", "2b", "B2", "101"))
  street = each("14 Elm St", "Rosebank", "14 Salt Flat Road")
  expect is_same_home("{word} {number}, {street}, Oak", "{street}, {word} {number}, Oak")
}

test "so may a number in several parts, or a letter of any alphabet" {
  flat = each("Flat 2/1", "Flat 2-B", "Flat B 2", "Unit 3, Flat 2", "Flat Б", "Flat É")
  expect is_same_home("{flat}, 14 Elm St, Oak", "14 Elm St, {flat}, Oak")
}

test "so may a flat that has a name" {
  flat = each("Flat GF", "Flat Two", "Flat No. 2", "Garden Flat")
  expect is_same_home("{flat}, 14 Elm St, Oak", "14 Elm St, {flat}, Oak")
}

// Every run of one to `most` of these words.
fn phrases(words: [Str], most: Int) -> List<Text> {
  if most == 0 { return [] }
  starts = [copy ""] + phrases(words, most - 1)
  starts.flat_map(start => words.map(word => "{start} {word}"))
}

test "whatever a flat and its street are called, the flat may come first or last" {
  words = ["apt", "2", "gf", "elm"]
  for flat in phrases(words, 3).filter(phrase => phrase.contains("apt")) {
    for street in phrases(words, 3) {
      expect is_same_home("{flat}, {street}, Oak", "{street}, {flat}, Oak")
    }
  }
}

// Returns an address's standard spelling.
fn key_of(address: Str) -> Text { Addresses.home(address).key }

test "words only move if there's a flat, and then they keep their order round a ring" {
  expect key_of("Flat B, 14 Elm St, Oak") == "14 elm st flat b, oak"
  expect key_of("14 Elm St, Flat B, Oak") == "14 elm st flat b, oak"
  expect key_of("14 Flat Road, Oak") == "14 flat rd, oak"
  expect key_of("14 Salt Flat Mews, Oak") == "14 salt flat mews, oak"
  expect key_of("14 Elm St, Block B, Oak") == "14 elm st block b, oak"
  expect key_of("Block B, 14 Elm St, Oak") == "block b 14 elm st, oak"
  expect key_of("14 Elm St, Garden Flat, Oak") == "14 elm st garden flat, oak"
  expect key_of("Route 66, Flat 2/1, Oak") == "1 route 66 flat 2, oak"
  expect key_of("14 Elm St, Flat GF, Oak") == "14 elm st flat gf, oak"
  expect key_of("Flat 2, Oak") == "2 flat, oak"
}

test "a street's key is the least of its rotations if it has a flat, and otherwise itself" {
  for street in phrases(["flat", "2", "st"], 8) {
    words = street.words().list()
    starts = if words.has("flat") { words.size } else { 1 }
    rotations = List.filled_by(starts, at => (words[at..] + words[..at]).join(" "))
    expect key_of("{street}, Oak") == "{rotations.sorted()[0]}, oak"
  }
}

test "a mark is part of its word, and other punctuation parts words" {
  expect key_of("14 O\u{308}lm St, Oak") == "14 o\u{308}lm st, oak"
  expect key_of("14-A (Rear) O'Neil’s\u{a0}Yard, Oak") == "14 a rear oneils yard, oak"
}

test "a name in capitals is the same name" {
  (name, capitals) = each(("Βόλος", "ΒΌΛΟΣ"), ("Kadıköy", "KADIKÖY"), ("Gießen", "GIESSEN"))
  expect is_same_home("1 {name}, {name}", "1 {capitals}, {capitals}")
}

// Go's tables may be older than Stet's, and then a new letter isn't a letter to it.
fn is_known_letter(letter: Char) -> Bool {
  _ = Addresses.area("{letter}") catch glue.LibraryError(_) { return false }
  true
}

test "every letter is the same as its capital and its small form" {
  for code in 0..0x20000 {
    letter = Char.of(u32(code)) else continue
    for other in [unicode.upper_char(letter), unicode.lower_char(letter)] {
      if other != letter and is_known_letter(letter) and is_known_letter(other) {
        expect Addresses.area("{letter}") == Addresses.area("{other}")
      }
    }
  }
}

fn matches_its_upper_case(name: Str) -> Bool {
  capitals = unicode.upper(name)
  Addresses.area(name) == Addresses.area(capitals)
    and is_same_home("{name}, {name}", "{capitals}, {capitals}")
}

// Returns each character that upper case changes.
fn small_letters() -> List<Char> {
  var letters = List<Char>()
  for code in 0..=0x10ffff {
    letter = Char.of(u32(code)) else continue
    if unicode.upper("{letter}") != "{letter}" { letters.push(letter) }
  }

  letters
}

test "a name matches its upper case, whichever character is in it" {
  expect small_letters().filter(letter => not matches_its_upper_case("a{letter}b")) == []
}

test "any name matches its upper case" (picks: [u8], rest: Text) {
  // Generated text hardly ever has odd capitals beside short forms, flats and punctuation.
  parts = " |-|’|s|at|reet|ß|ẞ|ı|İ|ς|ŉ|և|ﬂ|ﬆ|ᾷ|ᾼ|\u{301}|\u{345}|\u{390}".split('|').list()
  name = picks.map(pick => parts[pick % parts.size]).join("")
  expect matches_its_upper_case("1 {name}{rest.replace(",", " ")}")
}

test "a small letter never matches itself without its accents" {
  for letter in small_letters() {
    if unicode.nfd("{letter}").char_list() is [bare, _, ..] {
      expect Addresses.area("{letter}") != Addresses.area("{bare}")
    }
  }
}

test "a search's area is spelled as a home's is" {
  expect Addresses.area("SAINT  Albans") == Addresses.home("1 Flat Road, St. Albans").area
}

test "an address needs a street and an area" {
  expect Addresses.home(
    each("14 Elm Street", "14 Elm Street, ?", ", Oakfield")
  ) fails glue.LibraryError { .. }
  expect Addresses.area(each("--", "Oakfield, Leeds")) fails glue.LibraryError { .. }
}

test "a home's key is an address of that home" (street: Text, area: Text) {
  home = Addresses.home("{street}, {area}") catch _ { return }
  expect Addresses.home(home.key) == home
}

// Generated text hardly ever has a flat in it.
test "so is the key of any few words" {
  var streets: List<Text> = [""]
  for _ in 0..6 {
    streets = streets.flat_map(start => ["apt", "2", "b", "elm"].map(word => "{start} {word}"))
    for street in streets {
      key = key_of("{street}, Oak")
      expect key_of(key) == key and key.words().count() == street.words().count() + 1
    }
  }
}
