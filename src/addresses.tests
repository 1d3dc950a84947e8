test "spellings of one address name the same home" {
  spelling = each(
    "FLAT 2 14 ST MARYS RD, ST ALBANS",
    "Apt. 2, 14 Saint Mary’s Rd., Saint Albans",
    "14 St Mary's Road, Apartment 2,st-albans",
  )
  expect Addresses.home(spelling) == Addresses.home("Flat 2, 14 St. Mary's Road, St Albans")
}

test "neighbors are different homes" {
  addresses = [
    "14 Elm Street, Oakfield",
    "14a Elm Street, Oakfield",
    "14 Elm Road, Oakfield",
    "14 Elm Street, Oakfield Park",
    "14 Elm, Street Oakfield",
    "Flat 1, 14 Elm Street, Oakfield",
    "Flat 11, 4 Elm Street, Oakfield",
    "Flat 14, 1 Elm Street, Oakfield",
    "1-14 Elm Street, Oakfield",
    "14 Ölm Street, Oakfield",
    "14 Älm Street, Oakfield",
  ]
  expect Set.of(addresses.map(address => Addresses.home(address).key)).size == addresses.size
}

test "a search's area is spelled as a home's is" {
  expect Addresses.area("SAINT  Albans") == Addresses.home("1 Flat Road, St. Albans").area
}

test "an address needs a street and an area" {
  expect Addresses.home(
    each("14 Elm Street", "14 Elm Street, ?", ", Oakfield")
  ) fails glue.LibraryError { .. }
  expect Addresses.area(each("--", "Oakfield, Leeds")) fails glue.LibraryError { .. }
}

test "a home's key is an address of that home" (street: Text, area: Text) {
  home = Addresses.home("{street}, {area}") catch _ { return }
  expect Addresses.home(home.key) == home
}
